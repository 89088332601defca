// The round that's shown for a day, which is the walker's own whenever her walks can be used.
import ./arrangement { Arrangement, share_a_walk }
import ./book { Book }
import ./dog { DogId }
import ./harmony { Flag }
import ./rounds { Round, Walks, have_no_quarrels_or_strangers, is_fit, is_split_of_day }
import ./week { Day }

part shown_round/proofs

// Why some dogs can't be one walk.
pub type Fault = crowded(dogs: List<DogId>) | uneasy(Flag)

pub type Source =
  | page
  | walker
  | set_aside(List<Fault>)  // The page's round stands in for the walker's, which has these faults.

pub data ShownRound { walks: Walks, is_surely_shortest: Bool, source: Source }

pub fn shown_on(book: Book, day: Day) -> ShownRound {
  claim is_split_of_day(book, day, result.walks)
  claim every walk in result.walks { is_fit(book, walk) }
  claim have_no_quarrels_or_strangers(book.bonds, result.walks)

  // Her walks are shown just when they can be used, and as she left them.
  claim (result.source is :page) == not book.week.arranged.has(day)
  claim (result.source is :walker)
    == (book.week.arranged.get(day) is some(mine) and can_be_used(book, day, mine))
  claim if result.source is :walker { follows(book, day, book.week.arranged[day], result.walks) }

  mine = book.week.arranged.get(day) else return as_shown(rounds.round_on(book, day), :page)
  walks = own_walks(book, day, mine)
  faults = walks.filter_map(walk => fault_of(book, walk))
  if faults.is_empty() {
    return ShownRound { walks, is_surely_shortest: false, source: :walker }
  }

  as_shown(rounds.round_on(book, day), :set_aside(faults))
}

fn as_shown(take round: Round, take source: Source) -> ShownRound {
  Round { walks, is_surely_shortest } = take round
  ShownRound { walks, is_surely_shortest, source }
}

// Her walks, less the dogs that aren't coming, and then each dog that's new to the day alone.
fn own_walks(book: Book, day: Day, mine: Arrangement) -> Walks {
  claim is_split_of_day(book, day, result) and follows(book, day, mine, result)
  claim can_be_used(book, day, mine) == every walk in result { is_fit(book, walk) }

  coming = book.coming_on(day)
  walks = mine.including(Set.of(coming)).among(coming)
  prove is_split_of_day(book, day, walks) and follows(book, day, mine, walks)
  prove every walk in walks {
    every id in walk {
      is_fit(book, walk) == is_fit(book, walk_with(book, day, mine, id))
    }
  } by {
    has_one_walk(walks, walk, id)
    fits_like(book, walk, walk_with(book, day, mine, id))
  }

  prove every walk in walks { walk.has(walk[0]) and book.week.comes(day, walk[0]) }
  prove every id: DogId { book.week.comes(day, id) == share_a_walk(walks, id, id) }
  walks
}

// The gravest reason why these dogs can't be one walk.
internal fn fault_of(book: Book, walk: [DogId]) -> Fault? {
  claim (result is none) == is_fit(book, walk)

  if walk.size > book.week.limit { return :crowded(walk) }
  :uneasy(try harmony.flags(book.bonds, walk).first())
}

// The dogs that come, and that her walks put with this one. One that's new to the day is alone.
internal spec fn walk_with(book: Book, day: Day, mine: Arrangement, id: DogId) -> [DogId] {
  claim result.all_distinct(other => other)
  claim every other: DogId {
    result.has(other) == (book.week.comes(day, other) and (other == id or mine.joins(id, other)))
  }

  book.dogs.keys()
    .filter(other => book.week.comes(day, other) and (other == id or mine.joins(id, other)))
}

spec fn can_be_used(book: Book, day: Day, mine: Arrangement) -> Bool {
  every id: DogId {
    not book.week.comes(day, id) or is_fit(book, walk_with(book, day, mine, id))
  }
}

internal spec fn follows(book: Book, day: Day, mine: Arrangement, walks: [List<DogId>]) -> Bool {
  every a: DogId {
    every b: DogId {
      share_a_walk(walks, a, b)
        == (book.week.comes(day, a) and book.week.comes(day, b) and (a == b or mine.joins(a, b)))
    }
  }
}
