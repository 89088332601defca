// A press that comes straight after typing the limit counts for what it was aimed at.
import random
import test_tabs { BrowserTab, css, open_blank_tab, wait }
import ./doing { click_all, open_after, type_limit }
import ./elsewhere { save_book }
import ./reading { messages, round_walks, saved_book, summary, trial_pack }

with test_tabs

const limit_field = "Most dogs on a walk"

fn open_rounds(width: Int, height: Int, is_finger: Bool, browser: Str = "tab") -> BrowserTab {
  tab = open_blank_tab(browser: browser)
  if is_finger { tab.add_touch_screen() }
  tab.resize(width, height)
  tab.set_reduced_motion(true)  // This moves the test to a real browser.
  tab.visit("/")
  tab.click("Rounds")
  tab
}

fn press(tab: BrowserTab, target: Str, is_finger: Bool) {
  if is_finger { tab.tap(target) } else { tab.click(target) }
}

fn is_walking(tab: BrowserTab, name: Str) -> Bool {
  round_walks(tab).any(walk => walk.contains(name))
}

test "the limit is taken, and then the tick or the mark, each as a step for Undo" {
  set_time_limit(3m)
  ((width, height), is_finger) = (each((390, 844), (1280, 900)), each(false, true))
  tab = open_rounds(width, height, is_finger)
  tab.type(limit_field, "4")
  press(tab, "Alfajor comes", is_finger)
  expect summary(tab) == "13 dogs in 4 walks." and not is_walking(tab, "Alfajor")
  tab.click("Undo")
  expect summary(tab) == "14 dogs in 4 walks."
  tab.click("Undo")
  expect summary(tab) == "14 dogs in 3 walks."
  tab.type(limit_field, "4")
  press(tab, "Borges is away", is_finger)
  expect summary(tab) == "13 dogs in 4 walks." and not is_walking(tab, "Borges")
}

test "a limit that's refused doesn't take the press with it" {
  set_time_limit(3m)
  ((width, height), is_finger) = (each((390, 844), (1280, 900)), each(false, true))
  tab = open_rounds(width, height, is_finger)
  tab.type(limit_field, "21")
  press(tab, "Alfajor comes", is_finger)
  expect messages(tab) == ["The most dogs on a walk has to be a whole number from 1 to 20."]
  expect summary(tab) == "13 dogs in 3 walks." and tab.value(limit_field) == "8"
}

test "a Try does nothing if the limit that was just typed has changed its walk" {
  tab = open_rounds(1280, 900, false)
  tab.type(limit_field, "4")
  tab.click("Try walk 1")
  expect summary(tab) == "14 dogs in 4 walks."
  tab.click("Build a pack")
  expect trial_pack(tab) == ["Tango", "Luna"]
}

test "a Try counts for its own walk, if the limit that was just typed has left that whole" {
  tab = open_rounds(1280, 900, false)
  tab.type(limit_field, "4")
  tab.click("Try walk 3")
  expect trial_pack(tab) == ["Borges", "Canela", "Truco", "Lobo"]
  expect saved_book(tab).week.limit == 4
}

const targets: List<Text> = [
  "Alfajor comes", "Truco comes", "Chispa is away", "Tick all of Parque Centenario", "Tuesday",
  "Work it out again", "Move Borges", "Center Pipa", "Start your own book", "Friendships", "Undo",
]

test "any press after typing a limit does just what it does after Enter" {
  set_time_limit(10m)
  (number, is_finger) = (each(0..targets.size), each(false, true))
  var rng = random.new(u32(2 * number + if is_finger { 1 } else { 0 }))
  (width, height) = [(390, 844), (1280, 900), (1280, 1300)][rng.below(3)]
  (typed, is_full) = (["1", "2", "4", "20", "0"][rng.below(5)], rng.below(3) == 0)

  var screens = List<Text>()
  for browser in ["Enter", "No Enter"] {
    tab = open_rounds(width, height, is_finger, browser: browser)
    click_all(tab, ["Pampa comes", "Move Frida", "A walk of its own"])
    wait(1s)
    tab.set_storage_full(is_full)
    if browser == "Enter" { type_limit(tab, typed) } else { tab.type(limit_field, typed) }
    press(tab, targets[number], is_finger)
    wait(1s)
    screens.push(tab.screen())
  }

  expect screens[0] == screens[1]
}

test "a press that slides off its control still takes the limit" {
  tab = open_rounds(1280, 900, false)
  tab.type(limit_field, "4")
  tab.hover("Alfajor comes")
  tab.pointer_down()
  tab.point_at(css("h1"), 5.0, 5.0)
  tab.pointer_up()
  expect summary(tab) == "14 dogs in 4 walks."
  type_limit(tab, "8")
  expect summary(tab) == "14 dogs in 3 walks."
}

test "a press is refused along with the limit, if that finds a book that this tab hasn't shown" {
  tab = open_after(["Rounds", "Pampa comes"])
  tab.type(limit_field, "4")
  var theirs = saved_book(tab).with_edition(each(0, 7))
  theirs.set_ticks(:sunday, theirs.newcomers(), true)
  save_book(tab, theirs, is_heard: false)
  target = each("Alfajor comes", "Borges is away", "Tick all of Parque Centenario")
  tab.click(target)
  expect saved_book(tab) == theirs and messages(tab).size == 1 and tab.value(limit_field) == "8"

  // The tab has caught up, so the next press counts.
  tab.click(target)
  expect saved_book(tab) != theirs
}
