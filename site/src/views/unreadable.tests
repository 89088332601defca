// The text of a book that couldn't be read can always be had, exactly as it was saved.
import json
import random
import test_tabs { BrowserTab, css, open_tab }
import ../rules/book { Book }
import ../rules/sample { sample_book }
import ./doing { add_dog, choose_backup, click_all, load_sample, open_after }
import ./elsewhere { open_elsewhere, sleep_through }
import ./reading { centenario, last_download, messages, saved_book, trial_pack, warnings }

with test_tabs

const warning = "Your saved book couldn't be read, so these are sample dogs."
const only_here = "Your saved book couldn't be read, so what you see is only in this tab."
const cut_short = `{"dogs":[[1,{"name":"Ñato"}`

fn open_with(text: Str) -> BrowserTab {
  tab = open_tab("/")
  tab.store(:unsent, "book", text)
  tab.reload()
  tab
}

// Downloads each text that the book button offers.
fn offered(tab: BrowserTab) -> List<Text> {
  var texts = List<Text>()
  tab.click("Your book")
  for number in 1..=tab.count(css(".unreadable button")) {
    tab.click("Download unreadable book {number}")
    texts.push(last_download(tab))
  }

  tab.press("escape")
  texts
}

fn can_back_up(tab: BrowserTab) -> Bool {
  tab.click("Your book")
  is_disabled = tab.is_disabled("Download a backup")
  tab.press("escape")
  not is_disabled
}

test "a saved book that can't be read is reported" {
  expect open_with("scribbles").is_visible(warning)
}

test "a book that the page couldn't have made is neither restored nor opened, and isn't erased" {
  (sound, unsound) = each(
    (`"Luna"`, `"Tango"`),
    (`"Parque Lezama"`, `"parque centenario"`),
    (`"packs":{`, `"packs":{"Nobody":[],`),
  )
  text = json.encode(sample_book()).replace(sound, unsound)
  tab = open_tab("/")
  choose_backup(tab, text)
  expect tab.is_visible("That file isn't a backup from this page, so nothing was changed.")

  tab.store(:unsent, "book", text)
  tab.reload()
  expect tab.is_visible(warning)
  tab.click("Follow Frida")
  expect tab.stored(:unsent, "book.unread") == text
}

test "while the sample stands in, the warning gives the text, and there's no backup" {
  tab = open_with(cut_short)
  expect tab.is_visible(warning) and trial_pack(tab) == ["Tango", "Luna"]
  expect not can_back_up(tab)
  tab.click("Download the unreadable book")
  expect last_download(tab) == cut_short
  expect tab.stored_keys(:unsent) == ["book"] and tab.stored(:unsent, "book") == cut_short
  expect tab.is_disabled("Undo")
  tab.reload()
  expect tab.is_visible(warning)
}

test "after a change, backups work again, and the book button gives each old text" {
  tab = open_with(cut_short)
  click_all(tab, ["Leave Luna home", "Your book", "Start an empty book", "Replace"])
  tab.reload()
  click_all(tab, ["Your book", "Download a backup"])
  expect json.decode<Book>(last_download(tab)).dogs.is_empty()
  expect offered(tab) == [cut_short]

  tab.store(:unsent, "book", "second")
  tab.reload()
  tab.click("Leave Luna home")
  expect offered(tab) == [cut_short, "second"] and not tab.is_visible(warning)

  other = open_elsewhere(["Leave Luna home"])
  expect offered(other) == [] and can_back_up(other)
}

test "the book button tells many texts apart, and keeps them in order" {
  set_time_limit(2m)
  tab = open_tab("/")
  texts = List.filled_by(12, i => "book {i + 1}")
  for text in texts {
    tab.store(:unsent, "book", text)
    tab.reload()
    tab.click("Leave Luna home")
  }

  expect offered(tab) == texts and Set.of(tab.downloads().map(file => file.name)).size == 12
  tab.click("Your book")
  expect tab.texts(css(".unreadable small"))[8..10]
    == ["6 characters: book 9", "7 characters: book 10"]
}

test "a tab that hasn't heard that the book is unreadable doesn't back up the sample" {
  tab = open_tab("/")
  tab.click("Your book")
  tab.store(:unsent, "book", cut_short, is_heard: false)
  tab.click("Download a backup")
  expect tab.downloads().is_empty() and tab.is_visible(warning)
  expect messages(tab) == ["No backup was made, since your saved book couldn't be read."]
}

test "a tab that had read the book before it was damaged gives both the book and the text" {
  tab = open_after(["Follow Frida"])
  own = saved_book(tab)
  tab.store(:unsent, "book", cut_short, is_heard: each(true, false))
  click_all(tab, ["Your book", "Download a backup"])
  expect json.decode<Book>(last_download(tab)) == own
  expect tab.is_visible(only_here)
  tab.click("Download the unreadable book")
  expect last_download(tab) == cut_short
  tab.click("Undo")
  expect offered(tab) == [cut_short] and trial_pack(tab) == ["Tango", "Luna"]
}

test "an empty book warns when its saved text is damaged, and still offers that after a change" {
  tab = open_after(["Start your own book", "Replace"])
  tab.store(:unsent, "book", "scribbles")
  expect warnings(tab) == [only_here]
  tab.click("Download the unreadable book")
  expect last_download(tab) == "scribbles"
  add_dog(tab, "Coco")
  expect warnings(tab) == [] and offered(tab) == ["scribbles"]
}

test "whatever the tab is showing, it warns of damage and gives the text" {
  set_time_limit(3m)
  steps = each<List<Text>>(
    ["Follow Frida"],
    ["Follow Frida", "Friendships"],
    ["Follow Frida", "Introductions"],
    ["Follow Frida", "Rounds"],
    ["Start your own book", "Replace"],
  )

  tab = open_after(steps)
  is_full = each(false, true)
  if is_full {
    tab.set_storage_full(true)
    tab.click("Undo")
  }

  tab.store(:unsent, "book", cut_short)
  expect warnings(tab).last() == only_here and warnings(tab).size == if is_full { 2 } else { 1 }
  tab.click("Download the unreadable book")
  expect last_download(tab) == cut_short
}

test "a warning still gives its text when another tab has saved over that unheard" {
  (tab, other) = (open_with(cut_short), open_elsewhere([]))
  other.store(:unsent, "book", cut_short)
  other.click("Leave Luna home")
  sleep_through(tab, other)
  tab.click("Download the unreadable book")
  expect last_download(tab) == cut_short
}

test "a text that's too large to copy isn't saved over, and the unsaved book can be backed up" {
  set_time_limit(3m)
  large = "ñ" + "x".repeat(3_000_000)
  tab = open_with(large)
  expect tab.bounding_box("Your book").width > 0.0  // This moves the test to a real browser.
  click_all(tab, ["Your book", "Start an empty book", "Replace"])
  expect tab.stored(:unsent, "book") == large
  expect offered(tab) == [large] and can_back_up(tab)
}

const damaged: List<Text> = [cut_short, "", " null\r\n", "\u{feff}\{}", "a\u{0}🐕\\u00d1"]

test "every text that couldn't be read is offered once and unaltered, whatever is pressed" {
  set_time_limit(6m)
  tabs = [open_tab("/"), open_tab("/")]
  var rng = random.new(each(0..3)), expected = Set<Text>()
  for _ in 0..16 {
    tab = tabs[rng.below(2)]

    // The page can't help a text that's overwritten from outside before any save.
    if not damaged.any(text => tab.stored(:unsent, "book") == text) and rng.below(2) == 0 {
      text = damaged[rng.below(damaged.size)]
      for each_tab in tabs { each_tab.store(:unsent, "book", text) }
      expected.add(text)
    }

    tab.set_storage_full(rng.below(5) == 0)
    match rng.below(6) {
      0 => tab.reload()
      1 => load_sample(tab)
      2 => tab.press("ctrl+z")
      3 => tab.click("Try Parque Lezama")
      4 => tab.click("Try Parque Centenario")
      else => tab.press("ctrl+shift+z")
    }

    tab.set_storage_full(false)
    expect offered(tabs[rng.below(2)]) == expected.keys()
  }
}
