// The round that's shown for a day, which is the walker's own whenever her walks can be used.
import ./arrangement { Arrangement, share_a_walk }
import ./book { Book, Refusal }
import ./dog { DogId }
import ./harmony { Flag }
import ./rounds { Round, Walks, have_no_quarrels_or_strangers, is_fit, is_split_of_day }
import ./week { Day }

// Why some dogs can't be one walk.
pub type Fault = crowded(dogs: List<DogId>) | uneasy(Flag)

pub type Source =
  | page
  | walker
  | set_aside(List<Fault>)  // The page's round stands in for the walker's, which has these faults.

pub data ShownRound { walks: Walks, is_surely_shortest: Bool, source: Source }

// The gravest reason why these dogs can't be one walk.
fn fault_of(book: Book, walk: [DogId]) -> Fault? {
  claim (result is none) == is_fit(book, walk)

  if walk.size > book.week.limit { return :crowded(walk) }
  :uneasy(try harmony.flags(book.bonds, walk).first())
}

pub fn shown_on(book: Book, day: Day) -> ShownRound {
  claim is_split_of_day(book, day, result.walks)
  claim every walk in result.walks { is_fit(book, walk) }
  claim have_no_quarrels_or_strangers(book.bonds, result.walks)

  // Her walks are shown just when they can be used, and as she left them.
  claim (result.source is :page) == not book.week.arranged.has(day)
  claim (result.source is :walker)
    == (book.week.arranged.get(day) is some(mine) and can_be_used(book, day, mine))
  claim if result.source is :walker { follows(book, day, book.week.arranged[day], result.walks) }

  mine = book.week.arranged.get(day) else return as_shown(rounds.round_on(book, day), :page)
  walks = own_walks(book, day, mine)
  faults = walks.filter_map(walk => fault_of(book, walk))
  if faults.is_empty() {
    return ShownRound { walks, is_surely_shortest: false, source: :walker }
  }

  as_shown(rounds.round_on(book, day), :set_aside(faults))
}

fn as_shown(take round: Round, take source: Source) -> ShownRound {
  Round { walks, is_surely_shortest } = take round
  ShownRound { walks, is_surely_shortest, source }
}

// The dogs that come, and that her walks put with this one. One that's new to the day is alone.
spec fn walk_with(book: Book, day: Day, mine: Arrangement, id: DogId) -> [DogId] {
  claim result.all_distinct(other => other)
  claim every other: DogId {
    result.has(other) == (book.week.comes(day, other) and (other == id or mine.joins(id, other)))
  }

  book.dogs.keys()
    .filter(other => book.week.comes(day, other) and (other == id or mine.joins(id, other)))
}

spec fn can_be_used(book: Book, day: Day, mine: Arrangement) -> Bool {
  every id: DogId {
    not book.week.comes(day, id) or is_fit(book, walk_with(book, day, mine, id))
  }
}

spec fn follows(book: Book, day: Day, mine: Arrangement, walks: [List<DogId>]) -> Bool {
  every a: DogId {
    every b: DogId {
      share_a_walk(walks, a, b)
        == (book.week.comes(day, a) and book.week.comes(day, b) and (a == b or mine.joins(a, b)))
    }
  }
}

// Her walks, less the dogs that aren't coming, and then each dog that's new to the day alone.
fn own_walks(book: Book, day: Day, mine: Arrangement) -> Walks {
  claim is_split_of_day(book, day, result) and follows(book, day, mine, result)
  claim can_be_used(book, day, mine) == every walk in result { is_fit(book, walk) }

  coming = book.coming_on(day)
  walks = mine.including(Set.of(coming)).among(coming)
  prove is_split_of_day(book, day, walks) and follows(book, day, mine, walks)
  prove every walk in walks {
    every id in walk {
      is_fit(book, walk) == is_fit(book, walk_with(book, day, mine, id))
    }
  } by {
    is_walk_of(walks, walk, id)
    fits_like(book, walk, walk_with(book, day, mine, id))
  }

  prove every walk in walks { walk.has(walk[0]) and book.week.comes(day, walk[0]) }
  prove every id: DogId { book.week.comes(day, id) == share_a_walk(walks, id, id) }
  walks
}

// Why a dog can't leave one walk for another. A walk of its own has no dogs yet.
pub fn obstacle(book: Book, dog: DogId, from: [DogId], to: [DogId]) -> Fault? {
  claim (result is none)
    == (is_fit(book, to + [dog]) and is_fit(book, from.filter(id => id != dog)))

  fault_of(book, to + [dog]) else fault_of(book, from.filter(id => id != dog))
}

// Moves a dog to the walk that `beside` is shown on, or with none, to a walk of its own.
pub fn move_dog(edit book: Book, day: Day, dog: DogId, beside: DogId?) {
  spec before = shown_on(old book, day)
  claim succeeds == can_move(old book, before.walks, dog, beside)

  // Nothing else in the book changes, and nor does any other day.
  claim if fails { identical(book, old book) } else { book.differs_only_in_walks(old book, day) }

  // Her walks are then shown, and are the ones that she saw, with just that dog moved.
  claim if succeeds and shown_on(book, day) returns after {
    after.source is :walker and is_move(before.walks, after.walks, dog, beside)
  }

  // A dog that isn't coming keeps its place, unless her walks were set aside.
  claim if succeeds and before.source is :walker {
    every a: DogId {
      every b: DogId {
        a == dog
          or b == dog
          or a == b
          or book.week.arranged[day].joins(a, b) == (old book).week.arranged[day].joins(a, b)
      }
    }
  }

  round = shown_on(book, day)
  check_move(book, round.walks, dog, beside)
  start = starting_point(book, day, round)
  mine = start.moved(dog, beside)
  prove every id: DogId { book.dogs.has(id) or not mine.has(id) }
  book.keep_walks(day, mine)
  prove identical(book.week.arranged[day], mine)
  prove follows(book, day, start, round.walks)
  prove can_move(book, round.walks, dog, beside)
  prove every id: DogId {
    not book.week.comes(day, id) or is_fit(book, walk_with(book, day, mine, id))
  } by {
    if book.week.comes(day, id) {
      stays_fit(book, day, round.walks, start, mine, dog, beside, id)
    }
  }
}

spec fn can_move(book: Book, walks: [List<DogId>], dog: DogId, beside: DogId?) -> Bool {
  any from in walks {
    from.has(dog)
      and is_fit(book, from.filter(id => id != dog))
      and if beside is some(other) {
        any to in walks {
          to.has(other) and not to.has(dog) and is_fit(book, to + [dog])
        }
      } else {
        from.size > 1
      }
  }
}

// The dog is with just the dogs of the walk that was chosen, and no others have met or parted.
spec fn is_move(before: [List<DogId>], after: [List<DogId>], dog: DogId, beside: DogId?) -> Bool {
  has_arrived = every id: DogId {
    share_a_walk(after, dog, id)
      == (id == dog or (beside is some(other) and share_a_walk(before, other, id)))
  }

  has_arrived and every a: DogId {
    every b: DogId {
      a == dog or b == dog or share_a_walk(after, a, b) == share_a_walk(before, a, b)
    }
  }
}

fn check_move(book: Book, walks: [List<DogId>], dog: DogId, beside: DogId?) fails Refusal {
  proved require every id: DogId { walks.count(walk => walk.has(id)) <= 1 }
  claim succeeds == can_move(book, walks, dog, beside)

  from = walk_of(walks, dog)
  to: List<DogId> = if beside is some(other) { walk_of(walks, other) } else { [] }
  if to.has(dog) or (beside is none and from.size == 1) { fail Refusal.no_such_move }
  if obstacle(book, dog, from, to) is some(fault) {
    fail if fault is :crowded(_) { Refusal.walk_full } else { Refusal.not_at_ease }
  }
}

fn walk_of(walks: [List<DogId>], id: DogId) -> List<DogId> {
  proved require walks.count(walk => walk.has(id)) <= 1
  claim succeeds == any walk in walks { walk.has(id) }
  claim if succeeds {
    walks.has(result)
      and result.has(id)
      and every walk in walks { not walk.has(id) or walk == result }
  }

  walks.first_where(walk => walk.has(id)) else fail Refusal.no_such_move
}

// The walks that are shown. If they're hers, they also hold the places of dogs that aren't coming.
fn starting_point(book: Book, day: Day, round: ShownRound) -> Arrangement {
  proved require is_split_of_day(book, day, round.walks)
  proved require if round.source is :walker {
    book.week.arranged.has(day) and follows(book, day, book.week.arranged[day], round.walks)
  }

  claim follows(book, day, result, round.walks)
  claim every id: DogId {
    if book.week.comes(day, id) { result.joins(id, id) }
  }

  claim every id: DogId {
    if result.joins(id, id) { book.dogs.has(id) }
  }

  claim if round.source is :walker {
    every a: DogId {
      every b: DogId {
        a == b or result.joins(a, b) == book.week.arranged[day].joins(a, b)
      }
    }
  }

  prove every id: DogId {
    book.week.comes(day, id) == share_a_walk(round.walks, id, id)
  }

  if round.source is not :walker { return Arrangement(round.walks) }
  book.week.arranged[day].including(Set.of(book.coming_on(day)))
}

// After a move, each dog is on the walk that was joined, the one that was left, or one as it was.
proof fn stays_fit(
  book: Book,
  day: Day,
  walks: [List<DogId>],
  start: Arrangement,
  mine: Arrangement,
  dog: DogId,
  beside: DogId?,
  id: DogId,
) {
  require every other: DogId { walks.count(walk => walk.has(other)) <= 1 }
  require every walk in walks { is_fit(book, walk) }
  require follows(book, day, start, walks) and can_move(book, walks, dog, beside)
  require mine.is_moved_from(start, dog, beside) and book.week.comes(day, id)
  require every other: DogId {
    if book.week.comes(day, other) { start.joins(other, other) }
  }

  claim is_fit(book, walk_with(book, day, mine, id))

  after = walk_with(book, day, mine, id)
  prove every other: DogId { mine.joins(other, dog) == mine.joins(dog, other) }
  if beside is some(other) and (id == dog or share_a_walk(walks, other, id)) {
    if walks.first_where(
      walk => walk.has(other) and not walk.has(dog) and is_fit(book, walk + [dog])
    ) is some(to) {
      is_walk_of(walks, to, other)
      if id != dog { is_walk_of(walks, to, id) }
      fits_like(book, after, to + [dog])
    }
  } else if id == dog {
    fits_like(book, after, [dog])
  } else if walks.first_where(walk => walk.has(id)) is some(before) {
    is_walk_of(walks, before, id)
    prove every b: DogId { after.has(b) == (b != dog and before.has(b)) }
    if before.has(dog) {
      only_walk(walks, before, dog)
      fits_like(book, after, before.filter(other => other != dog))
    } else {
      // The move didn't touch this walk.
      fits_like(book, after, before)
    }
  }
}

proof fn only_walk(walks: [List<DogId>], walk: [DogId], id: DogId) {
  require walks.count(other => other.has(id)) <= 1
  require walk.has(id) and any other in walks { other == walk }
  claim every other in walks { not other.has(id) or other == walk }
}

proof fn is_walk_of(walks: [List<DogId>], walk: [DogId], id: DogId) {
  require walks.count(other => other.has(id)) <= 1
  require walk.has(id) and any other in walks { other == walk }
  claim every other: DogId { walk.has(other) == share_a_walk(walks, id, other) }
}

proof fn fits_like(book: Book, walk: [DogId], model: [DogId]) {
  require walk.all_distinct(id => id)
  require every id: DogId { walk.has(id) == model.has(id) }
  claim if is_fit(book, model) { is_fit(book, walk) }

  pigeonhole(walk, id => id, model)
}
