// A press that comes straight after typing the limit counts for what it was aimed at.
import test_tabs { BrowserTab, open_blank_tab }
import ./reading { messages, round_walks, summary }

with test_tabs

const limit_field = "Most dogs on a walk"

fn open_rounds(width: Int, height: Int, is_finger: Bool) -> BrowserTab {
  tab = open_blank_tab()
  if is_finger { tab.add_touch_screen() }
  tab.resize(width, height)
  tab.set_reduced_motion(true)  // This moves the test to a real browser.
  tab.visit("/")
  tab.click("Rounds")
  tab
}

fn press(tab: BrowserTab, target: Str, is_finger: Bool) {
  if is_finger { tab.tap(target) } else { tab.click(target) }
}

fn is_walking(tab: BrowserTab, name: Str) -> Bool {
  round_walks(tab).any(walk => walk.contains(name))
}

test "the limit is taken, and then the tick or the mark, each as a step for Undo" {
  set_time_limit(3m)
  ((width, height), is_finger) = (each((390, 844), (1280, 900)), each(false, true))
  tab = open_rounds(width, height, is_finger)
  tab.type(limit_field, "4")
  press(tab, "Alfajor comes", is_finger)
  expect summary(tab) == "13 dogs in 4 walks." and not is_walking(tab, "Alfajor")
  tab.click("Undo")
  expect summary(tab) == "14 dogs in 4 walks."
  tab.click("Undo")
  expect summary(tab) == "14 dogs in 3 walks."
  tab.type(limit_field, "4")
  press(tab, "Borges is away", is_finger)
  expect summary(tab) == "13 dogs in 4 walks." and not is_walking(tab, "Borges")
}

test "a limit that's refused doesn't take the press with it" {
  set_time_limit(3m)
  ((width, height), is_finger) = (each((390, 844), (1280, 900)), each(false, true))
  tab = open_rounds(width, height, is_finger)
  tab.type(limit_field, "21")
  press(tab, "Alfajor comes", is_finger)
  expect messages(tab) == ["The most dogs on a walk has to be a whole number from 1 to 20."]
  expect summary(tab) == "13 dogs in 3 walks." and tab.value(limit_field) == "8"
}
