// Whether an id still means the same dog.
//
// Whatever holds an id from one press to the next is kept with one of the keys below, and goes when
// that key changes. They differ because each holder has something else to lose.
import ./book { Book }
import ./choices { BookMark }
import ./dog { DogId }

// There's a field for each way in which an id can come to mean another dog.
pub data Numbering {
  // The book is replaced, and every book gives out the same ids.
  edition: Int,

  // The sample stands in for an unreadable book, and may have that book's edition.
  is_stand_in: Bool,

  // Unsaved changes are left out, and another tab may have given out their ids. This has the
  // `lapsed_ids` of each time.
  lapses: List<Set<DogId>>,
}

// The ids that don't have the same name in the saved book as in the one that was left out.
pub fn lapsed_ids(unsaved: Book, saved: Book) -> Set<DogId> {
  ids = unsaved.dogs.keys() + saved.dogs.keys()
  Set.of(ids.filter(id => unsaved.dogs.get(id)?.name != saved.dogs.get(id)?.name))
}

// The centered dog goes when its own id lapses. It stays through a replacement, since the web then
// shows which dog that id means.
pub fn Numbering.for_center(self, id: DogId) -> Int { @lapses.count(ids => ids.has(id)) }

// Work in hand is a dog's form, a half-typed limit or a stay in Introductions. It's worth keeping
// through a lapse, and can be kept, since it's about the centered dog or about none.
pub fn Numbering.for_work_in_hand(self) -> Int { @edition }

// An open list may be about any dog, and holds nothing that was typed, so any lapse closes it.
pub fn Numbering.for_open_lists(self) -> (Int, Int) { (@edition, @lapses.size) }

// Chosen packs are saved and shared, so their key can't count one tab's lapses. It has to tell the
// stand-in from the unreadable book, which they may have been chosen for in another tab or visit.
pub fn Numbering.for_chosen_packs(self) -> BookMark {
  BookMark { edition: @edition, is_stand_in: @is_stand_in }
}
