import test_tabs { BrowserTab, css, open_blank_tab, open_tab, wait }
import ./rules/book { Book }
import ./rules/dog { Dog }
import ./rules/harmony
import ./views/doing { click_all, open_after }
import ./views/elsewhere { save_book }
import ./views/reading { chosen, members_of, palermo, plan_walks, round_walks, summary, trial_pack }

with test_tabs

fn open_phone() -> BrowserTab {
  tab = open_blank_tab()
  tab.add_touch_screen()
  tab.resize(360, 740)
  tab.set_reduced_motion(true)
  tab.visit("/")
  tab
}

test "every tab fits a phone, and no button covers a dog" {
  tab = open_phone()
  for mode in Mode.all {
    tab.tap(mode.label)
    expect not tab.overflows_horizontally(css("html"))
    expect not tab.overflows_horizontally(css("[role=tablist]"))
    for button in ["Zoom in", "Show all", "Whole web"] {
      box = tab.bounding_box(button)
      expect not tab.bounding_boxes(css(".knot")).any(knot => knot.overlaps(box))
    }
  }
}

fn is_above(tab: BrowserTab, upper: Str, lower: Str) -> Bool {
  box = tab.bounding_box(css(upper))
  box.y + box.height <= tab.bounding_box(css(lower)).y
}

test "on a phone, Rounds opens at its walks, which come before the ticks and the web" {
  tab = open_phone()
  tab.tap("Try Parque Lezama")
  expect is_above(tab, ".stage", ".trial") and tab.bounding_box(css("h1")).y < 0.0
  tab.tap("Rounds")
  expect is_above(tab, ".round", ".attendance") and is_above(tab, ".round", ".stage")
  expect tab.bounding_boxes(css(".walk")).all(walk => 0.0 < walk.y and walk.y + walk.height < 740.0)
}

test "on a phone, a dog is moved by two taps, from a list that fits the screen" {
  tab = open_phone()
  for step in ["Rounds", "Move Frida", "A walk of its own", "Move Canela"] { tab.tap(step) }
  list = tab.bounding_box(css("[role=menu]"))
  expect 0.0 <= list.x and list.x + list.width <= 360.0
  expect 0.0 <= list.y and list.y + list.height <= 740.0
  tab.tap("Walk 4")
  expect tab.texts(css(".walk:last-child b")) == ["Frida", "Canela"]
  expect not tab.overflows_horizontally(css("html"))
}

test "on a phone, the warning about an unreadable book comes before the web in every tab" {
  tab = open_phone()
  tab.store(:unsent, "book", "scribbles")
  tab.reload()
  for mode in Mode.all {
    tab.tap(mode.label)
    expect is_above(tab, ".alert", ".stage")
  }
}

test "on a phone, a warning about unsaved changes is in view from far down the page" {
  tab = open_phone()
  tab.tap("Rounds")
  tab.set_storage_full(true)
  tab.tap("Truco comes")
  warning = tab.bounding_box(css(".notice .alert"))
  expect tab.bounding_box(css("h1")).y < -740.0
  expect 0.0 <= warning.y and warning.y + warning.height < tab.bounding_box("Truco comes").y
  tab.tap("Download a backup with them")
  expect tab.downloads().size == 1 and not tab.overflows_horizontally(css("html"))
}

test "a scrolled list of ticks stays put while the round above it changes" {
  tab = open_tab("/")
  tab.resize(each(360, 1280), 900)
  tab.click("Rounds")
  tab.scroll_by(css(".round"), 0.0, 300.0)
  wait(1s)
  before = tab.bounding_box("Borges comes").y
  for name in ["Borges", "Canela", "Chispa", "Alfajor"] { tab.click("{name} comes") }
  expect (tab.bounding_box("Borges comes").y - before).abs() < 1.0
}

test "random clicking and typing never breaks the page" {
  set_time_limit(3m)
  open_tab("/").run_random_steps(150)
}

// Four packs of fourteen, and four newcomers.
fn busy_book() -> Book {
  var book = Book()
  ids = List.filled_by(60, number => book.add_dog(Dog { name: "Dog {number}" }))
  for number in 0..4 {
    pack = ids[14 * number..14 * (number + 1)]
    for pair in harmony.pairs_among(pack) { book.record(pair, :friends) }
    book.establish("Pack {number}", pack)
  }

  book
}

test "a book of sixty dogs draws only the threads that matter, and still plans" {
  set_time_limit(2m)
  tab = open_tab("/")
  save_book(tab, busy_book())
  tab.click("Center Dog 20")
  tab.click("Fill it for me")
  expect tab.texts(css(".members li")).sorted() == List.filled_by(14, i => "Dog {14 + i}")
  expect tab.count(css(".threads path")) == 13
  tab.click("Introductions")
  expect tab.texts(css(".routes .badge")) == List.filled(4, "14 small walks")
  click_all(tab, ["Build a pack", "Plan introductions"])
  for _ in 0..14 { tab.click("They got along") }
  tab.click("Welcome Dog 56 to the pack")
  expect tab.is_visible("15 dogs, at ease. Nobody else fits.")
}

test "the example in README.md works as it's written" {
  tab = open_after(["Follow Rocco", "Fill it for me"])
  expect trial_pack(tab) == ["Tango", "Luna", "Rocco", "Milanesa", "Frida"]
  tab.type("Name of the pack", "Dawn")
  tab.click("Save pack")
  expect members_of(tab, "Dawn") == [palermo]

  tab.click("Introductions")
  expect chosen(tab) == ["Parque Lezama"] and plan_walks(tab)[0] == "Mora meets Borges"
  for _ in 0..3 { tab.click("They got along") }
  click_all(tab, ["Welcome Mora to the pack", "Rounds", "Monday"])
  expect summary(tab) == "14 dogs in 3 walks."
  tab.click("Mora comes")
  expect summary(tab) == "15 dogs in 3 walks."
  expect round_walks(tab)[2] == "Borges, Canela, Truco, Lobo and Mora"
}
