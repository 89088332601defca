// Ways to play the part of another tab, which the page tests share.
import json
import test_tabs { BrowserTab, open_tab }
import ../rules/book { Book }
import ./doing { click_all }

// Its storage is its own, so other tabs get only what's copied across.
pub fn open_elsewhere(steps: [Str]) -> BrowserTab {
  other = open_tab("/", browser: "other")
  click_all(other, steps)
  other
}

// Copies across all that `other` has saved, without `tab` hearing of it.
pub fn sleep_through(tab: BrowserTab, other: BrowserTab) {
  for key in other.stored_keys(:unsent) {
    tab.store(:unsent, key, other.stored(:unsent, key), is_heard: false)
  }
}

// Saves a book, as another tab would.
pub fn save_book(tab: BrowserTab, book: Book, is_heard: Bool = true) {
  tab.store(:unsent, "book", json.encode(book), is_heard: is_heard)
}
