import test_tabs { open_tab }
import ./doing { open_after }
import ./reading { centered, summary, trial_pack }

with test_tabs

test "finding a dog centers it without adding it" {
  tab = open_tab("/")
  tab.type("Find a dog", "zz")
  expect tab.is_visible("No dog has that name.")
  tab.type("Find a dog", "MILA")
  tab.press("enter")
  expect centered(tab) == ["Milanesa"] and trial_pack(tab) == ["Tango", "Luna"]
}

test "a change can be undone and redone, by button or by key" {
  tab = open_tab("/")
  tab.click("Follow Frida")
  tab.press("ctrl+z")
  expect trial_pack(tab) == ["Tango", "Luna"] and tab.is_disabled("Undo")
  tab.click("Redo")
  expect trial_pack(tab) == ["Tango", "Luna", "Frida"] and tab.is_disabled("Redo")
}

test "Undo reaches back 200 changes, and no further" {
  set_time_limit(10m)
  tab = open_after(["Rounds"])
  for _ in 0..201 { tab.click("Mora comes") }
  for _ in 0..200 {
    expect not tab.is_disabled("Undo")
    tab.click("Undo")
  }

  expect tab.is_disabled("Undo")
  expect tab.is_checked("Mora comes") and summary(tab) == "15 dogs in 4 walks."
}
