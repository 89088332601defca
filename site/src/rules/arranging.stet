// The round that's shown for a day, which is the walker's own whenever her walks can be used.
import ./arrangement { Arrangement }
import ./book { Book, Refusal }
import ./dog { DogId }
import ./harmony
import ./rounds { Fault, Round, is_fit }
import ./week { Day }

// The gravest reason why these dogs can't be one walk.
fn fault_of(book: Book, walk: [DogId]) -> Fault? {
  claim (result is none) == is_fit(book, walk)

  if walk.size > book.week.limit { return :crowded(walk) }
  :uneasy(try harmony.flags(book.bonds, walk).first())
}

pub fn shown_on(book: Book, day: Day) -> Round {
  // Every dog that comes is on exactly one walk, and no other dog is on any.
  claim every id: DogId {
    result.walks.count(walk => walk.has(id)) == if book.week.comes(day, id) { 1 } else { 0 }
  }

  claim every walk in result.walks { not walk.is_empty() and is_fit(book, walk) }

  mine = book.week.arranged.get(day) else return rounds.round_on(book, day)
  coming = book.coming_on(day)
  walks = mine.including(Set.of(coming)).among(coming)
  faults = walks.filter_map(walk => fault_of(book, walk))
  if faults.is_empty() {
    return Round { walks, is_surely_shortest: false, source: :walker }
  }

  Round { ..rounds.round_on(book, day), source: :set_aside(faults) }
}

// Why a dog can't leave one walk for another. A walk of its own has no dogs yet.
pub fn obstacle(book: Book, dog: DogId, from: [DogId], to: [DogId]) -> Fault? {
  claim (result is none)
    == (is_fit(book, to + [dog]) and is_fit(book, from.filter(id => id != dog)))

  fault_of(book, to + [dog]) else fault_of(book, from.filter(id => id != dog))
}

// Moves a dog to the walk that `beside` is shown on, or with none, to a walk of its own.
pub fn move_dog(edit book: Book, day: Day, dog: DogId, beside: DogId?) {
  // Nothing else in the book changes, and nor does any other day.
  claim if fails { identical(book, old book) } else { book.differs_only_in_walks(old book, day) }

  round = shown_on(book, day)
  from = walk_of(round, dog)
  to: List<DogId> = if beside is some(other) { walk_of(round, other) } else { [] }
  if to.has(dog) or (beside is none and from.size == 1) { fail Refusal.no_such_move }
  if obstacle(book, dog, from, to) is some(fault) {
    fail if fault is :crowded(_) { Refusal.walk_full } else { Refusal.not_at_ease }
  }

  // Her own walks also hold the places of the dogs that aren't coming.
  start = if round.source is :walker {
    book.week.arranged[day].including(Set.of(book.coming_on(day)))
  } else {
    Arrangement(round.walks)
  }

  book.keep_walks(day, start.moved(dog, beside))
}

fn walk_of(round: Round, id: DogId) -> List<DogId> {
  round.walks.first_where(walk => walk.has(id)) else fail Refusal.no_such_move
}
