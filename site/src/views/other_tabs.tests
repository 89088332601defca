// What the walker has written down in one tab mustn't be lost through another that hasn't shown it.
import json
import test_tabs { BrowserTab, css, open_tab }
import ../rules/bonds { Pair }
import ../rules/book { Book }
import ../rules/dog { Dog }
import ../rules/sample { sample_book }
import ./doing { choose_backup, click_all, open_after }
import ./elsewhere { open_elsewhere, save_book, sleep_through }
import ./reading { caption, members_of, messages, plan_walks, saved_book, summary, trial_pack }

with test_tabs

test "two tabs share the book, and neither undoes the other's work" {
  first = open_tab("/")
  second = open_tab("/")
  first.click("Follow Frida")
  second.click("Follow Rocco")
  expect trial_pack(first) == ["Tango", "Luna", "Frida", "Rocco"] and first.is_disabled("Undo")
}

test "a change that this tab hasn't heard of yet is respected, and isn't undone" {
  tab = open_tab("/")
  var theirs = sample_book()
  theirs.join_trial([theirs.dog_named("Pampa") else panic("no Pampa")])
  save_book(tab, theirs, is_heard: false)
  name = each("Canela", "Milanesa")
  tab.click("Follow {name}")
  if name == "Canela" {
    tab.click("Undo")
  } else {
    expect tab.is_visible("Those dogs can't walk together.")
  }

  expect trial_pack(tab) == ["Tango", "Luna", "Pampa"]
}

test "neither Undo nor Redo erases a change that this tab hasn't heard of yet" {
  tab = open_tab("/")
  tab.click("Follow Frida")
  press = each("Undo", "Redo", "Follow Canela")
  if press == "Redo" { tab.click("Undo") }
  var theirs = sample_book()
  theirs.join_trial([theirs.dog_named("Pampa") else panic("no Pampa")])
  save_book(tab, theirs, is_heard: false)
  tab.click(press)
  if press == "Follow Canela" { tab.click("Undo") }
  expect trial_pack(tab) == ["Tango", "Luna", "Pampa"] and tab.is_disabled("Undo")
}

test "a walk's outcome doesn't erase a quarrel that this tab hasn't heard of" {
  tab = open_after(["Introductions"])
  sleep_through(tab, open_elsewhere(["Friendships", "Center Mora", "Quarrels with Borges"]))
  tab.click("They got along")
  expect caption(tab, "Borges") == "They quarrel" and plan_walks(tab) == []
}

test "no dog joins a quarrel that this tab hasn't heard of" {
  tab = open_tab("/")
  sleep_through(tab, open_elsewhere(["Friendships", "Center Tango", "Quarrels with Luna"]))
  tab.click("Follow Frida")
  expect trial_pack(tab) == ["Tango", "Luna"]
  expect messages(tab) == ["Those dogs can't walk together."]
}

test "a walk isn't tried if it has a quarrel that this tab hasn't heard of" {
  tab = open_after(["Rounds"])
  var theirs = sample_book()
  pair = ["Luna", "Frida"].map(name => theirs.dog_named(name) else panic("no {name}"))
  theirs.record(Pair(pair[0], pair[1]), :quarrel)
  save_book(tab, theirs, is_heard: false)
  tab.click("Try walk 1")
  expect messages(tab) == ["Those dogs can't walk together."] and saved_book(tab) == theirs
  expect summary(tab) == "14 dogs in 4 walks."
}

test "a dog isn't moved if it has gone away in a change that this tab hasn't heard of" {
  tab = open_after(["Rounds", "Mora comes", "Move Frida"])
  var theirs = saved_book(tab)
  theirs.set_away(theirs.dog_named("Frida") else panic("no Frida"), true)
  save_book(tab, theirs, is_heard: false)
  tab.click("A walk of its own")
  expect messages(tab) == ["The round has changed. Take a look, and then try again."]
  expect saved_book(tab) == theirs and summary(tab) == "14 dogs in 4 walks."
}

test "Save pack doesn't replace a pack that this tab hasn't heard of" {
  (tab, other) = (open_tab("/"), open_elsewhere(["Follow Frida"]))
  other.type("Name of the pack", "Dawn")
  click_all(other, ["Save pack", "Leave Frida home"])
  sleep_through(tab, other)
  tab.type("Name of the pack", "Dawn")
  tab.click("Save pack")
  expect members_of(tab, "Dawn") == ["Tango, Luna and Frida"]

  // The tab has caught up, so the next press counts.
  tab.click("Replace pack")
  expect members_of(tab, "Dawn") == ["Tango and Luna"]
}

// Saves more dogs, bonds, a pack and a larger trial pack, as another tab would.
fn add_work(tab: BrowserTab, is_heard: Bool = false) -> Book {
  var book = saved_book(tab)
  (ada, bo) = (book.add_dog(Dog { name: "Ada" }), book.add_dog(Dog { name: "Bo" }))
  for id in book.dogs.keys() {
    if id != ada { book.record(Pair(ada, id), :friends) }
  }

  book.establish("Dawn", [ada, bo])
  book.join_trial([ada])
  save_book(tab, book, is_heard: is_heard)
  book
}

// The last step of each takes something out of the book, or writes over it.
const overwriting: List<List<Text>> = [
  ["Clear"],
  ["Leave Luna home"],
  ["Try Parque Lezama"],
  ["Disband Parque Lezama"],
  ["Save pack"],
  ["Friendships", "Friends with Lobo"],
  ["Friendships", "Has never met Luna"],
  ["Friendships", "Edit Frida", "Pug", "Save changes"],
  ["Friendships", "Remove Frida", "Remove"],
  ["Introductions", "Only with Canela"],
  ["Rounds", "Try walk 3"],
  ["Rounds", "Move Frida", "A walk of its own"],
  ["Rounds", "Move Frida", "A walk of its own", "Work it out again"],
  ["Rounds", "Mora comes"],
  ["Rounds", "Tango comes"],
  ["Rounds", "Tango is away"],
  ["Rounds", "Sunday", "Tick all of Parque Lezama"],
  ["Start your own book", "Replace"],
  ["Start your own book", "Replace", "Your book", "Load the sample dogs"],
]

test "no press writes over a book that this tab hasn't shown, or says that it did" {
  set_time_limit(3m)
  steps = overwriting[each(0..overwriting.size)]
  tab = open_after(["Follow Frida"])
  tab.type("Name of the pack", "Dawn")
  click_all(tab, steps[..steps.size - 1])
  theirs = add_work(tab)
  tab.click(steps[steps.size - 1])
  expect saved_book(tab) == theirs
  expect messages(tab) == ["Another tab has changed your book. Take a look, and then try again."]
}

test "a dog can still be added to a book that this tab hasn't shown" {
  tab = open_after(["Follow Frida", "New dog"])
  tab.type("Name", "Cleo")
  var expected = add_work(tab)
  _ = expected.add_dog(Dog { name: "Cleo" })
  tab.click("Add to the web")
  expect saved_book(tab) == expected
}

test "a pack isn't called disbanded when that was refused" {
  said = "Parque Lezama was disbanded. Undo brings it back."
  tab = open_tab("/")
  sleep_through(tab, open_elsewhere(["Your book", "Load the sample dogs", "Replace"]))
  tab.click("Disband Parque Lezama")
  expect tab.count(css(".packs article")) == 3 and not tab.is_visible(said)
  tab.click("Disband Parque Lezama")
  expect tab.count(css(".packs article")) == 2 and tab.is_visible(said)
}

test "a yes counts only for the book that the question was about" {
  set_time_limit(3m)
  tab = open_after(["Follow Frida", "Friendships", "Your book", "Download a backup"])
  (opener, yes) = each(
    ("Start an empty book", "Replace"),
    ("Load the sample dogs", "Replace"),
    ("Restore a backup", "Replace"),
    ("Remove Frida", "Remove"),
  )

  ask(tab, opener)
  theirs = add_work(tab, is_heard: true)
  tab.click(yes)
  expect saved_book(tab) == theirs

  ask(tab, opener)
  tab.click(yes)
  expect saved_book(tab).dogs.size < theirs.dogs.size
}

fn ask(tab: BrowserTab, opener: Str) {
  match opener {
    "Remove Frida" => tab.click(opener)
    "Restore a backup" => choose_backup(tab, tab.downloads()[0].body)
    else => click_all(tab, ["Your book", opener])
  }
}

test "a backup has the work that this tab hasn't heard of" {
  tab = open_after(["Follow Frida", "Your book"])
  theirs = add_work(tab)
  tab.click("Download a backup")
  expect json.decode<Book>(tab.downloads()[0].text()) == theirs
}
