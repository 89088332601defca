// The books whose unsaved changes gave way to another tab's.
import ../rules/book { Book }
import ../rules/dog { DogId }
import ../rules/numbering { lapsed_ids }

// Each is kept under its number, until it's dismissed.
pub var books = Map<Int, Book>()

// The ids that lapsed each time, which dismissing a book doesn't bring back.
pub var lapses = List<Set<DogId>>()

pub fn add(unsaved: Book, saved: Book) {
  @lapses.push(lapsed_ids(unsaved, saved))
  @books[@lapses.size] = unsaved
}

pub fn dismiss(number: Int) { @books.retain((other, _) => other != number) }
