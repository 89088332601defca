import test_tabs { BrowserTab, css, open_blank_tab, open_tab, wait }
import ./doing { click_all, open_after }
import ./reading { caption, standing, trial_pack }

with test_tabs

fn middle_of(tab: BrowserTab, name: Str) -> Point {
  web = tab.bounding_box(css(".threads"))
  knot = tab.bounding_box(css("[data-dog={name}]"))
  Point {
    x: 100.0 * (knot.x + knot.width / 2.0 - web.x) / web.width,
    y: 100.0 * (knot.y + knot.height / 2.0 - web.y) / web.height,
  }
}

test "centering a dog picks out its own bonds" {
  tab = open_tab("/")
  tab.click("Center Fernet")
  expect tab.texts(css(".knot[aria-current=true] b")) == ["Fernet"]
  expect tab.count(css(".threads .spoke")) == 6
  for (pair, strand) in [
    ("Rocco Fernet", "quarrel"), ("Fernet Chispa", "calmed"), ("Negra Fernet", "friends"),
  ] {
    expect tab.attribute(css(".spoke[data-pair='{pair}']"), "data-strand") == strand
  }

  tab.click("Whole web")
  expect tab.count(css(".threads .spoke")) == 0 and tab.count(css(".knot")) == 16
  tab.click("Clear")
  expect caption(tab, "Fernet") == "Parque Centenario" and caption(tab, "Mora") == "No pack yet"
}

test "a thread runs between its own two dogs" {
  tab = open_tab("/")
  path = tab.attribute(css("[data-pair='Rocco Fernet']"), "d") else panic("no thread")
  numbers =
    path.replace("M", "").replace("Q", "").words().list().filter_map(word => word.to_float())
  (from, to) = (middle_of(tab, "Rocco"), middle_of(tab, "Fernet"))
  expect (numbers[0] - from.x).hypot(numbers[1] - from.y) < 0.5
  expect (numbers[4] - to.x).hypot(numbers[5] - to.y) < 0.5
}

test "a finger can choose a dog while the web is zoomed in" {
  tab = open_blank_tab()
  tab.add_touch_screen()
  tab.visit("/")
  tab.tap("Leave Luna home")
  tab.tap("Zoom in")
  wait(1s)
  tab.tap("Follow Luna")
  expect tab.is_visible("Leave Luna home")
  expect tab.bounding_box(css(".threads")).x < 0.0
}

test "in Rounds, each of the day's dogs has its walk's number, and the others fade" {
  tab = open_after(["Rounds"])
  expect standing(tab, "faded") == ["Mora", "Pipa"] and caption(tab, "Mora") == "Not on Monday"
  click_all(tab, ["Tango is away", "Pipa is away"])
  expect standing(tab, "faded") == ["Tango", "Mora", "Pipa"]
  expect ["Tango", "Mora", "Pipa"].map(dog => caption(tab, dog))
    == ["Away", "Not on Monday", "Away"]

  // From Luna to Lobo, in the sample's order.
  expect tab.texts(css(".knot .pin")).join("") == "1211333334444"
  expect caption(tab, "Rocco") == "Walk 2"
  tab.click("Sunday")
  expect tab.count(css(".knot .pin")) == 0 and caption(tab, "Luna") == "Not on Sunday"
}

test "the captions count packs and mark a start, and the key has just the threads that are drawn" {
  tab = open_tab("/")
  tab.type("Name of the pack", "Dawn")
  click_all(tab, ["Save pack", "Clear"])
  expect caption(tab, "Tango") == "2 packs" and caption(tab, "Luna") == "2 packs"
  tab.click("Center Frida")
  expect caption(tab, "Frida") == "Starts the pack" and trial_pack(tab) == []

  click_all(tab, ["Friendships", "Center Tango", "Remove Tango"])
  expect tab.is_visible(
    "Tango will leave the web and every pack. 2 pairs rely on Tango, and will be flagged."
  )
  tab.click("Remove")
  expect tab.texts(css(".legend li"))
    == ["Friends", "Only with a calm dog", "Quarrel", "Lost their calm dog"]
}
