// Moves a dog from one of a day's walks to another, which makes that day's round the walker's own.
import ./arrangement { Arrangement, share_a_walk }
import ./book { Book, Refusal }
import ./dog { DogId }
import ./rounds { is_fit, is_split_of_day }
import ./shown_round {
  Fault, ShownRound, fault_of, fits_like, follows, has_one_walk, shown_on, walk_with,
}
import ./week { Day }

part moves/proofs

// Why a dog can't leave one walk for another. A walk of its own has no dogs yet.
pub fn obstacle(book: Book, dog: DogId, from: [DogId], to: [DogId]) -> Fault? {
  claim (result is none)
    == (is_fit(book, to + [dog]) and is_fit(book, from.filter(id => id != dog)))

  fault_of(book, to + [dog]) else fault_of(book, from.filter(id => id != dog))
}

// Moves a dog to the walk that `beside` is shown on, or with none, to a walk of its own.
pub fn move_dog(edit book: Book, day: Day, dog: DogId, beside: DogId?) {
  spec before = shown_on(old book, day)
  claim succeeds == can_move(old book, before.walks, dog, beside)

  // Nothing else in the book changes, and nor does any other day.
  claim if fails { identical(book, old book) } else { book.differs_only_in_walks(old book, day) }

  // Her walks are then shown, and are the ones that she saw, with just that dog moved.
  claim if succeeds and shown_on(book, day) returns after {
    after.source is :walker and is_move(before.walks, after.walks, dog, beside)
  }

  // A dog that isn't coming keeps its place, unless her walks were set aside.
  claim if succeeds and before.source is :walker {
    every a: DogId {
      every b: DogId {
        a == dog
          or b == dog
          or a == b
          or book.week.arranged[day].joins(a, b) == (old book).week.arranged[day].joins(a, b)
      }
    }
  }

  round = shown_on(book, day)
  check_move(book, round.walks, dog, beside)
  start = starting_point(book, day, round)
  mine = start.moved(dog, beside)
  prove every id: DogId { book.dogs.has(id) or not mine.has(id) }
  book.keep_walks(day, mine)
  prove identical(book.week.arranged[day], mine)
  prove follows(book, day, start, round.walks)
  prove can_move(book, round.walks, dog, beside)
  prove every id: DogId {
    not book.week.comes(day, id) or is_fit(book, walk_with(book, day, mine, id))
  } by {
    if book.week.comes(day, id) {
      stays_fit(book, day, round.walks, start, mine, dog, beside, id)
    }
  }
}

fn check_move(book: Book, walks: [List<DogId>], dog: DogId, beside: DogId?) fails Refusal {
  proved require every id: DogId { walks.count(walk => walk.has(id)) <= 1 }
  claim succeeds == can_move(book, walks, dog, beside)

  from = walk_of(walks, dog)
  to: List<DogId> = if beside is some(other) { walk_of(walks, other) } else { [] }
  if to.has(dog) or (beside is none and from.size == 1) { fail Refusal.no_such_move }
  if obstacle(book, dog, from, to) is some(fault) {
    fail if fault is :crowded(_) { Refusal.walk_full } else { Refusal.not_at_ease }
  }
}

fn walk_of(walks: [List<DogId>], id: DogId) -> List<DogId> {
  proved require walks.count(walk => walk.has(id)) <= 1
  claim succeeds == any walk in walks { walk.has(id) }
  claim if succeeds {
    walks.has(result)
      and result.has(id)
      and every walk in walks { not walk.has(id) or walk == result }
  }

  walks.first_where(walk => walk.has(id)) else fail Refusal.no_such_move
}

// The walks that are shown. If they're hers, they also hold the places of dogs that aren't coming.
fn starting_point(book: Book, day: Day, round: ShownRound) -> Arrangement {
  proved require is_split_of_day(book, day, round.walks)
  proved require if round.source is :walker {
    book.week.arranged.has(day) and follows(book, day, book.week.arranged[day], round.walks)
  }

  claim follows(book, day, result, round.walks)
  claim every id: DogId {
    if book.week.comes(day, id) { result.joins(id, id) }
  }

  claim every id: DogId {
    if result.joins(id, id) { book.dogs.has(id) }
  }

  claim if round.source is :walker {
    every a: DogId {
      every b: DogId {
        a == b or result.joins(a, b) == book.week.arranged[day].joins(a, b)
      }
    }
  }

  prove every id: DogId {
    book.week.comes(day, id) == share_a_walk(round.walks, id, id)
  }

  if round.source is not :walker { return Arrangement(round.walks) }
  book.week.arranged[day].including(Set.of(book.coming_on(day)))
}

spec fn can_move(book: Book, walks: [List<DogId>], dog: DogId, beside: DogId?) -> Bool {
  any from in walks {
    from.has(dog)
      and is_fit(book, from.filter(id => id != dog))
      and if beside is some(other) {
        any to in walks {
          to.has(other) and not to.has(dog) and is_fit(book, to + [dog])
        }
      } else {
        from.size > 1
      }
  }
}

// The dog is with just the dogs of the walk that was chosen, and no others have met or parted.
spec fn is_move(before: [List<DogId>], after: [List<DogId>], dog: DogId, beside: DogId?) -> Bool {
  has_arrived = every id: DogId {
    share_a_walk(after, dog, id)
      == (id == dog or (beside is some(other) and share_a_walk(before, other, id)))
  }

  has_arrived and every a: DogId {
    every b: DogId {
      a == dog or b == dog or share_a_walk(after, a, b) == share_a_walk(before, a, b)
    }
  }
}
