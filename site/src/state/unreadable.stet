// The text of each saved book that couldn't be read. Nothing here writes to storage.
import storage
import ./notebook { book_key }

var kept: List<Text> = []
var saved: Text? = none

// The text that the sample is standing in for.
pub live current: Text? = if notebook.is_unreadable { @saved } else { none }

// Each different text, with the oldest first.
pub live texts: List<Text> = if @current is some(text) and not @kept.has(text) {
  @kept + [text]
} else {
  @kept
}

live other_tabs = storage.watch(book_key, on.outside_change: read_again())

task follow_the_book {
  restart on notebook.book, notebook.is_unreadable

  read_again()
}

// Before a slot saves over text that it can't read, it copies that to "book.unread", or else to
// "book.unread.2" and so on. If there's no room for the copy, it doesn't save.
fn read_again() {
  keys = Storage.keys(:unsent).filter(key => key.starts_with("{book_key}.unread"))
  @kept = keys.sorted_by(key => (key.size, key[..])).filter_map(key => Storage.get(:unsent, key))
  @saved = Storage.get(:unsent, book_key)
}
