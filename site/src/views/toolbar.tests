import test_tabs { open_tab }
import ./reading { centered, trial_pack }

with test_tabs

test "finding a dog centers it without adding it" {
  tab = open_tab("/")
  tab.type("Find a dog", "zz")
  expect tab.is_visible("No dog has that name.")
  tab.type("Find a dog", "MILA")
  tab.press("enter")
  expect centered(tab) == ["Milanesa"] and trial_pack(tab) == ["Tango", "Luna"]
}

test "a change can be undone and redone, by button or by key" {
  tab = open_tab("/")
  tab.click("Follow Frida")
  tab.press("ctrl+z")
  expect trial_pack(tab) == ["Tango", "Luna"] and tab.is_disabled("Undo")
  tab.click("Redo")
  expect trial_pack(tab) == ["Tango", "Luna", "Frida"] and tab.is_disabled("Redo")
}
