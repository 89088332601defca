// The round that's shown for a day, which is the walker's own whenever her walks can be used.
import ./book { Book }
import ./dog { DogId }
import ./harmony
import ./rounds { Fault, Round, is_fit }
import ./week { Day }

// The gravest reason why these dogs can't be one walk.
fn fault_of(book: Book, walk: [DogId]) -> Fault? {
  claim (result is none) == is_fit(book, walk)

  if walk.size > book.week.limit { return :crowded(walk) }
  :uneasy(try harmony.flags(book.bonds, walk).first())
}

pub fn shown_on(book: Book, day: Day) -> Round {
  // Every dog that comes is on exactly one walk, and no other dog is on any.
  claim every id: DogId {
    result.walks.count(walk => walk.has(id)) == if book.week.comes(day, id) { 1 } else { 0 }
  }

  claim every walk in result.walks { not walk.is_empty() and is_fit(book, walk) }

  mine = book.week.arranged.get(day) else return rounds.round_on(book, day)
  coming = book.coming_on(day)
  walks = mine.including(Set.of(coming)).among(coming)
  faults = walks.filter_map(walk => fault_of(book, walk))
  if faults.is_empty() { return Round { walks, is_surely_shortest: false, source: :walker } }
  Round { ..rounds.round_on(book, day), source: :set_aside(faults) }
}
