import test_tabs { open_tab }
import ../rules/sample { sample_book }
import ./elsewhere { save_book }
import ./reading { centered, trial_pack }

with test_tabs

test "finding a dog centers it without adding it" {
  tab = open_tab("/")
  tab.type("Find a dog", "zz")
  expect tab.is_visible("No dog has that name.")
  tab.type("Find a dog", "MILA")
  tab.press("enter")
  expect centered(tab) == ["Milanesa"] and trial_pack(tab) == ["Tango", "Luna"]
}

test "a change can be undone and redone, by button or by key" {
  tab = open_tab("/")
  tab.click("Follow Frida")
  tab.press("ctrl+z")
  expect trial_pack(tab) == ["Tango", "Luna"] and tab.is_disabled("Undo")
  tab.click("Redo")
  expect trial_pack(tab) == ["Tango", "Luna", "Frida"] and tab.is_disabled("Redo")
}

test "two tabs share the book, and neither undoes the other's work" {
  first = open_tab("/")
  second = open_tab("/")
  first.click("Follow Frida")
  second.click("Follow Rocco")
  expect trial_pack(first) == ["Tango", "Luna", "Frida", "Rocco"] and first.is_disabled("Undo")
}

test "a change that this tab hasn't heard of yet is respected, and isn't undone" {
  tab = open_tab("/")
  var theirs = sample_book()
  theirs.join_trial([theirs.dog_named("Pampa") else panic("no Pampa")])
  save_book(tab, theirs, is_heard: false)
  name = each("Canela", "Milanesa")
  tab.click("Follow {name}")
  if name == "Canela" {
    tab.click("Undo")
  } else {
    expect tab.is_visible("Those dogs can't walk together.")
  }

  expect trial_pack(tab) == ["Tango", "Luna", "Pampa"]
}

test "neither Undo nor Redo erases a change that this tab hasn't heard of yet" {
  tab = open_tab("/")
  tab.click("Follow Frida")
  press = each("Undo", "Redo", "Follow Canela")
  if press == "Redo" { tab.click("Undo") }
  var theirs = sample_book()
  theirs.join_trial([theirs.dog_named("Pampa") else panic("no Pampa")])
  save_book(tab, theirs, is_heard: false)
  tab.click(press)
  if press == "Follow Canela" { tab.click("Undo") }
  expect trial_pack(tab) == ["Tango", "Luna", "Pampa"] and tab.is_disabled("Undo")
}
