// A change that the page shows is saved, or else the page says that it isn't.
import json
import test_tabs { BrowserTab, css, open_tab, wait }
import ../rules/bonds { Pair }
import ../rules/book { Book }
import ./reading { add_dog, last_download, open_after, round_walks, saved_book, summary, warnings }

with test_tabs

const unsaved = "Your changes couldn't be saved on this device."
const left_out = "Another tab has changed your book, so your unsaved changes were left out."

fn add_without_room(tab: BrowserTab, name: Str) {
  tab.set_storage_full(true)
  add_dog(tab, name)
  tab.set_storage_full(false)
}

fn backup_from(tab: BrowserTab, button: Str) -> Book {
  tab.click(button)
  json.decode<Book>(last_download(tab))
}

fn dog_count(tab: BrowserTab) -> Int { tab.count(css(".knot")) }

fn frida_and_luna(book: Book) -> Pair {
  Pair(book.dog_named("Frida") else panic("no Frida"), book.dog_named("Luna") else panic("no Luna"))
}

test "the warning stays and offers a backup, until a change finds room" {
  tab = open_tab("/")
  tab.set_storage_full(true)
  add_dog(tab, "Uno")
  if tab.is_visible("Dismiss") { tab.click("Dismiss") }
  add_dog(tab, "Dos")
  wait(1m)
  expect tab.is_visible(unsaved)
  expect backup_from(tab, "Download a backup with them").dogs.size == 18

  tab.set_storage_full(false)
  add_dog(tab, "Tres")
  expect not tab.is_visible(unsaved)
  tab.reload()
  expect dog_count(tab) == 19 and tab.browser_messages() == []
}

test "another tab's change wins over unsaved ones, and later changes are saved" {
  (tab, other) = (open_tab("/"), open_after(["Friendships"]))
  add_without_room(tab, "Uno")
  other.click("Quarrels with Frida")
  tab.click("Rounds")
  expect dog_count(tab) == 16 and summary(tab) == "14 dogs in 4 walks."
  expect not round_walks(tab).any(walk => walk.contains("Frida") and walk.contains("Luna"))
  expect warnings(tab) == [left_out] and tab.is_disabled("Undo")
  backup = backup_from(tab, "Download the book that had them")
  expect backup.dog_named("Uno") is not none and backup.bonds.of(frida_and_luna(backup)) is :friends

  add_dog(tab, "Dos")
  expect other.is_visible("Center Dos") and warnings(tab) == [left_out]
  for each_tab in [tab, other] {
    each_tab.reload()
    expect dog_count(each_tab) == 17 and warnings(each_tab) == []
  }

  book = saved_book(tab)
  expect book.bonds.of(frida_and_luna(book)) is :quarrel and tab.browser_messages() == []
}
