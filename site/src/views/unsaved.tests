// A change that the page shows is saved, or else the page says that it isn't.
import json
import random
import test_tabs { BrowserTab, css, open_tab, wait }
import ../rules/bonds { Pair }
import ../rules/book { Book }
import ../rules/dog { Dog }
import ../rules/sample { sample_book }
import ./doing { add_dog, click_all, open_after, restore_backup }
import ./elsewhere { save_book }
import ./reading {
  centered, chosen, last_download, round_walks, saved_book, summary, trial_pack, warnings,
}

with test_tabs

const unsaved = "Your changes couldn't be saved on this device."
const were_left_out = "Another tab has changed your book, so your unsaved changes were left out."

fn add_without_room(tab: BrowserTab, name: Str) {
  tab.set_storage_full(true)
  add_dog(tab, name)
  tab.set_storage_full(false)
}

fn backup_from(tab: BrowserTab, button: Str) -> Book {
  tab.click(button)
  json.decode<Book>(last_download(tab))
}

fn dog_count(tab: BrowserTab) -> Int { tab.count(css(".knot")) }

fn frida_and_luna(book: Book) -> Pair {
  Pair(book.dog_named("Frida") else panic("no Frida"), book.dog_named("Luna") else panic("no Luna"))
}

test "the warning stays and offers a backup, until a change finds room" {
  tab = open_tab("/")
  tab.set_storage_full(true)
  add_dog(tab, "Uno")
  if tab.is_visible("Dismiss") { tab.click("Dismiss") }
  add_dog(tab, "Dos")
  wait(1m)
  expect tab.is_visible(unsaved)
  expect backup_from(tab, "Download a backup with them").dogs.size == 18

  tab.set_storage_full(false)
  add_dog(tab, "Tres")
  expect not tab.is_visible(unsaved)
  tab.reload()
  expect dog_count(tab) == 19 and tab.browser_messages() == []
}

test "the page asks before it's left with a change that couldn't be saved, and only then" {
  tab = open_tab("/")
  tab.set_storage_full(true)
  tab.click("Follow Frida")
  is_saved_later = each(false, true)
  if is_saved_later {
    tab.set_storage_full(false)
    tab.click("Follow Rocco")
  }

  tab.reload()
  if is_saved_later {
    expect tab.browser_messages() == [] and trial_pack(tab) == ["Tango", "Luna", "Frida", "Rocco"]
  } else {
    expect tab.browser_messages() == ["Leave site?"]
  }
}

test "another tab's change wins over unsaved ones, and later changes are saved" {
  (tab, other) = (open_tab("/"), open_after(["Friendships"]))
  add_without_room(tab, "Uno")
  other.click("Quarrels with Frida")
  tab.click("Rounds")
  expect dog_count(tab) == 16 and summary(tab) == "14 dogs in 4 walks."
  expect not round_walks(tab).any(walk => walk.contains("Frida") and walk.contains("Luna"))
  expect warnings(tab) == [were_left_out] and tab.is_disabled("Undo")
  backup = backup_from(tab, "Download the book that had them")
  expect backup.dog_named("Uno") is not none and backup.bonds.of(frida_and_luna(backup)) is :friends

  add_dog(tab, "Dos")
  expect other.is_visible("Center Dos") and warnings(tab) == [were_left_out]
  for each_tab in [tab, other] {
    each_tab.reload()
    expect dog_count(each_tab) == 17 and warnings(each_tab) == []
  }

  book = saved_book(tab)
  expect book.bonds.of(frida_and_luna(book)) is :quarrel and tab.browser_messages() == []
}

test "a change that's undone leaves nothing to warn of" {
  tab = open_tab("/")
  tab.set_storage_full(true)
  tab.click("Follow Frida")
  expect warnings(tab) == [unsaved]
  tab.click("Undo")
  expect warnings(tab) == []
}

test "unsaved changes stay if the saved book is cleared, damaged or saved as it was" {
  tab = open_after(["Follow Frida"])
  same = " {json.encode(saved_book(tab))}"
  add_without_room(tab, "Uno")
  text = each<Text?>(none, "scribbles", same)
  tab.store(:unsent, "book", text, is_heard: each(true, false))
  expect dog_count(tab) == 17 and warnings(tab)[0] == unsaved
  add_dog(tab, "Dos")
  expect saved_book(tab).dogs.size == 18 and warnings(tab) == []
  expect (tab.stored(:unsent, "book.unread") == "scribbles") == (text == "scribbles")
}

test "nothing is left out if another tab saves the same change" {
  (tab, other) = (open_tab("/"), open_tab("/"))
  add_without_room(tab, "Uno")
  add_dog(other, "Uno")
  expect dog_count(tab) == 17 and warnings(tab) == []
}

// A plain model of something that two tabs save.
data Model<T: Copy> { saved: T, unsaved: List<T?> = [none, none] }

fn Model.shown_in(self, tab: Int) -> T { @unsaved[tab] else @saved }

// Returns what the other tab had to leave out.
fn Model.change(edit self, tab: Int, take changed: T, has_room: Bool) -> T? {
  if not has_room {
    @unsaved[tab] = changed
    return none
  }

  @saved = changed
  @unsaved[tab] = none
  @unsaved[1 - tab].take()
}

fn names_in(book: Book) -> List<Text> { book.dogs.values().map(dog => dog.name) }

fn backups_in(tab: BrowserTab) -> List<List<Text>> {
  List.filled_by(tab.count(css(".notice .alert")), i => {
    names_in(backup_from(tab, css(".notice .alert:nth-child({i + 1}) button:first-of-type")))
  })
}

test "each of two tabs shows the saved book, or warns and offers every book that isn't saved" {
  set_time_limit(6m)
  tabs = [open_after(["Start your own book", "Replace"]), open_tab("/")]
  var rng = random.new(each(0..6))
  var model = Model<List<Text>> { saved: [] }
  var lost: List<List<List<Text>>> = [[], []]
  for step in 0..16 {
    (i, has_room) = (rng.below(2), rng.below(2) == 0)
    tab = tabs[i]
    var changed: List<Text>? = none
    tab.set_storage_full(not has_room)
    match rng.below(10) {
      0 => {
        tab.reload()
        model.unsaved[i] = none
        lost[i].clear()
      }
      1 if not lost[i].is_empty() => {
        dismissed = rng.below(lost[i].size)
        from_end = lost[i].size - dismissed
        tab.click(css(".notice .alert:nth-last-child({from_end}) button", text: "Dismiss"))
        _ = lost[i].remove(dismissed)
      }
      2 | 3 => {
        click_all(tab, ["Your book", "Start an empty book"])
        if not model.shown_in(i).is_empty() { tab.click("Replace") }
        changed = []
      }
      else => {
        add_dog(tab, "Dog {step}")
        changed = model.shown_in(i) + ["Dog {step}"]
      }
    }

    if changed is some(names) and model.change(i, names, has_room) is some(theirs) {
      lost[1 - i].push(theirs)
    }

    expect names_in(saved_book(tab)) == model.saved
    for j, reader in tabs {
      pending = [model.unsaved[j]].filter_map(names => names)
      expect reader.texts(css(".knot b")) == model.shown_in(j)
      expect warnings(reader) == pending.map(_ => "{unsaved}") + lost[j].map(_ => "{were_left_out}")
      expect backups_in(reader) == pending + lost[j]
    }
  }
}

test "each of two tabs shows the saved choice of a pack, or warns that its own isn't saved" {
  set_time_limit(6m)
  tabs = [open_after(["Introductions"]), open_after(["Introductions"])]
  var rng = random.new(each(0..3))
  var model = Model<Text> { saved: "Parque Lezama" }
  for _ in 0..10 {
    (i, has_room) = (rng.below(2), rng.below(2) == 0)
    packs: List<Text> = ["Bosques de Palermo", "Parque Centenario", "Parque Lezama"]
    pack = packs.filter(name => name != model.saved)[rng.below(2)]
    tabs[i].set_storage_full(not has_room)
    tabs[i].click(css(".routes b", text: pack))
    if model.change(i, pack, has_room) is some(theirs) and theirs != pack {
      expect tabs[1 - i].is_visible("Another tab's plans have replaced your unsaved ones.")
      tabs[1 - i].click("Dismiss")
    }

    for j, reader in tabs {
      expect chosen(reader) == [model.shown_in(j)] and not reader.is_visible("Dismiss")
      expect reader.is_visible(unsaved) == (model.unsaved[j] is not none)
    }
  }
}

// Uno isn't saved, so another tab can give its id to Otro, who's friends with the trial pack too.
fn open_with_uno(steps: [Str]) -> BrowserTab {
  tab = open_after(["Rounds", "Sunday", "Mora comes"])
  tab.set_storage_full(true)
  add_dog(tab, "Uno")
  click_all(tab, ["Friends with Tango", "Friends with Luna"])
  click_all(tab, steps)
  tab.set_storage_full(false)
  tab
}

fn save_otro(tab: BrowserTab, is_heard: Bool) -> Book {
  var book = saved_book(tab)
  otro = book.add_dog(Dog { name: "Otro" })
  for id in copy book.trial { book.record(Pair(id, otro), :friends) }
  book.set_ticks(:sunday, [otro], true)
  save_book(tab, book, is_heard: is_heard)
  book
}

// The last step of each is a press that's meant for Uno, from a list or a form that's open.
const opened_for_uno: List<List<Text>> = [
  ["Needs a calm dog with Frida", "Canela"],
  ["Center Luna", "Needs a calm dog with Uno", "Canela"],
  ["Edit Uno", "Pug", "Save changes"],
  ["Rounds", "Uno comes", "Move Uno", "Walk 1"],
]

test "what was opened for a dog that's left out closes, and that dog isn't centered" {
  steps = opened_for_uno[each(0..opened_for_uno.size)]
  tab = open_with_uno(steps[..steps.size - 1])
  expect tab.count(css("[role=menu], dialog")) == 1
  _ = save_otro(tab, is_heard: true)
  expect tab.count(css("[role=menu], dialog")) == 0
  expect centered(tab) == if steps[0] == "Center Luna" { ["Luna"] } else { [] }
}

test "a dog that's left out isn't centered again by later changes, but its id's new dog can be" {
  tab = open_with_uno([])
  _ = save_otro(tab, is_heard: true)
  click_all(tab, ["Rounds", "Pipa comes", "Undo"])
  expect centered(tab) == []
  tab.click("Center Otro")
  expect centered(tab) == ["Otro"]
}

test "a saved dog's form keeps what's typed when other changes are left out" {
  tab = open_with_uno(["Center Luna", "Edit Luna"])
  tab.type("Note", "Shy")
  _ = save_otro(tab, is_heard: true)
  tab.click("Save changes")
  expect warnings(tab) == [were_left_out] and tab.texts(css(".note")) == ["Shy"]
}

test "a half-typed limit stays when other changes are left out" {
  tab = open_with_uno(["Rounds"])
  tab.type("Most dogs on a walk", "3")
  _ = save_otro(tab, is_heard: true)
  tab.press("enter")
  expect warnings(tab) == [were_left_out] and saved_book(tab).week.limit == 3
}

test "a press for a dog that's left out doesn't count for the one that now has its id" {
  set_time_limit(2m)
  steps = each<List<Text>>(
    ["Build a pack", "Add to the pack"],
    ["Build a pack", "Follow Uno"],
    ["Build a pack", "Fill it for me"],
    ["Quarrels with Luna"],
    ["Edit Uno", "Pug", "Save changes"],
    ["Remove Uno", "Remove"],
    ["Introductions", "They got along"],
    ["Rounds", "Uno is away"],
  )

  tab = open_with_uno(steps[..steps.size - 1])
  theirs = save_otro(tab, is_heard: false)
  tab.click(steps[steps.size - 1])
  expect saved_book(tab) == theirs and warnings(tab) == [were_left_out]
}

test "a dog can still be added by the press that finds the other tab's change" {
  tab = open_with_uno([])
  var expected = save_otro(tab, is_heard: false)
  _ = expected.add_dog(Dog { name: "Dos" })
  add_dog(tab, "Dos")
  expect saved_book(tab) == expected
    and centered(tab) == ["Dos"]
    and warnings(tab) == [were_left_out]
}

test "a replacement that's too large to save doesn't erase the saved book's plans" {
  set_time_limit(3m)
  other = open_after(["Center Mora", "Plan introductions"])
  tab = open_tab("/")
  expect tab.bounding_box("Your book").width > 0.0  // This moves the test to a real browser.
  var large = sample_book()
  _ = large.add_dog(Dog { name: "Uno", note: "ñ" + "x".repeat(6_000_000) })
  restore_backup(tab, json.encode(large))
  click_all(tab, ["Center Pipa", "Plan introductions"])
  expect warnings(tab) == [unsaved] and chosen(other) == ["Trial pack"]

  other.click("They got along")
  click_all(tab, ["Build a pack", "Follow Frida", "Center Mora", "Introductions"])
  expect warnings(tab) == [were_left_out]
  expect chosen(tab) == ["Trial pack"] and chosen(other) == ["Trial pack"]
}
