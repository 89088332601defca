// A test's clock starts on a Monday, at nine in the morning by UTC.
import test_tabs { BrowserTab, css, open_blank_tab, open_tab, wait }
import ../rules/book { Book }
import ../rules/examples { pairs_of }
import ../rules/round_model { book_of_packs }
import ./doing { click_all, open_after, type_limit }
import ./elsewhere { save_book }
import ./reading {
  centenario, flags_in, lezama, palermo, reliances, round_walks, summary, trial_pack,
}

with test_tabs

test "the sample's Monday is its three packs, and nobody comes on Sunday" {
  tab = open_after(["Rounds"])
  expect summary(tab) == "14 dogs in 3 walks." and round_walks(tab) == [palermo, centenario, lezama]
  expect tab.texts(css(".walk .step")) == ["1", "2", "3"]
  expect tab.texts(css(".walk:first-child .relies"))
    == ["Luna and Rocco rely on Tango.", "Rocco and Milanesa rely on Tango."]
  expect reliances(tab)[2..] == ["Fernet and Chispa rely on Negra."]
  expect not tab.is_visible("Kept apart") and not tab.is_visible("Walks alone")

  tab.click("Sunday")
  expect summary(tab) == "Nobody comes on Sunday." and round_walks(tab) == []
}

test "looking at rounds saves nothing, and leaves nothing to undo" {
  tab = open_after(["Rounds"])
  for day in Day.all { tab.click(day.label) }
  click_all(tab, ["Monday", "Center Frida", "Center Mora", "Whole web", "Build a pack"])

  expect tab.is_disabled("Undo") and tab.stored_keys(:unsent) == []
}

test "Rounds opens on the walker's own today, and keeps her choice only until the date changes" {
  tab = open_blank_tab()
  tab.set_time_zone("Pacific/Honolulu")
  tab.visit("/")
  tab.click("Rounds")
  expect tab.texts(css(".days [aria-pressed=true]")) == ["Sun"]
  click_all(tab, ["Friday", "Build a pack", "Rounds"])
  expect tab.is_visible("Friday's round")
  for day in Day.all {
    tab.click("Build a pack")
    wait(if day is :monday { 2h } else { 24h })
    tab.click("Rounds")
    expect tab.is_visible("{day.label}'s round")
  }
}

test "the round follows a removal, Undo and a quarrel" {
  tab = open_after(["Friendships", "Center Tango", "Remove Tango", "Remove", "Rounds"])
  expect round_walks(tab) == ["Luna, Milanesa and Frida", "Rocco", centenario, lezama]
  expect tab.texts(css(".walk small")) == ["Walks alone"] and tab.is_visible("Kept apart")
  expect flags_in(tab, ".apart") == [
    "Luna and Rocco relied on Tango, who has left.",
    "Rocco and Milanesa relied on Tango, who has left.",
  ]
  tab.click("Undo")
  expect round_walks(tab) == [palermo, centenario, lezama] and flags_in(tab, ".apart") == []

  click_all(tab, ["Friendships", "Center Luna", "Quarrels with Frida", "Rounds"])
  expect round_walks(tab) == ["Tango, Luna, Rocco and Milanesa", "Frida", centenario, lezama]
    or round_walks(tab) == ["Tango, Rocco, Milanesa and Frida", "Luna", centenario, lezama]
  expect flags_in(tab, ".apart") == []
}

test "Try puts a walk on trial in one step, and turns to Build a pack" {
  tab = open_after(["Rounds", "Try walk 3"])
  expect trial_pack(tab) == ["Borges", "Canela", "Truco", "Lobo"]
  tab.click("Undo")
  expect trial_pack(tab) == ["Tango", "Luna"] and tab.is_disabled("Undo")
}

fn open_rounds_of(book: Book) -> BrowserTab {
  tab = open_tab("/")
  save_book(tab, book)
  tab.click("Rounds")
  tab
}

test "eighteen friends in three packs can get a walk too many, though sixteen of them don't" {
  var book = book_of_packs([6; 3])
  dogs = book.dogs.keys()
  for pair in pairs_of(dogs) { book.record(pair, :friends) }
  book.set_ticks(:monday, dogs, true)
  book.set_limit(9)
  tab = open_rounds_of(book)
  expect summary(tab) == "18 dogs in 3 walks. There may be a shorter round."
  click_all(tab, ["Dog 0-0 is away", "Dog 1-0 is away"])
  expect summary(tab) == "16 dogs in 2 walks."
}

test "sixty dogs in six packs take twelve walks, or at a limit of ten, the six packs" {
  set_time_limit(2m)
  book = book_of_packs([10; 6])
  tab = open_rounds_of(book)
  for name, _ in book.packs { tab.click("Tick all of {name}") }
  expect summary(tab) == "60 dogs in 12 walks."
  type_limit(tab, "10")
  expect round_walks(tab) == book.packs.values().map(pack => wording.names(book, pack.keys()))
}

// Sixty dogs take longest when as many as possible are weighed together. `stet profile` times this.
test "sixty friends in the largest packs are told when there may be a shorter round" {
  set_time_limit(2m)
  var book = book_of_packs([16, 16, 16, 12])
  dogs = book.dogs.keys()
  for pair in pairs_of(dogs) { book.record(pair, :friends) }
  book.set_ticks(:monday, dogs, true)
  tab = open_rounds_of(book)
  expect summary(tab) == "60 dogs in 8 walks."
  type_limit(tab, "20")
  expect summary(tab) == "60 dogs in 4 walks. There may be a shorter round."
  click_all(tab, ["Move Dog 0-0", "Walk 4"])
  expect summary(tab) == "60 dogs in 4 walks. Arranged by you."
}
