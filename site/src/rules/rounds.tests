import json
import ./examples { pairs_of }
import ./round_model { best_score, book_of_packs, drawn_day, is_fine, is_round_of, score }
import ./week { Week }

test "a small round is as good as the best of all that a plain model lists, and is sure of it" {
  set_time_limit(2m)
  for seed in 1000..1450 {
    book = drawn_day(u32(seed), seed % 9)
    (dogs, round) = (book.coming_on(:monday), round_on(book, :monday))
    expect is_round_of(book, dogs, round.walks) and round.is_surely_shortest
    expect score(book, round.walks) == best_score(book, dogs)
  }
}

test "a round of sixteen dogs is still the best, and is sure of it" {
  set_time_limit(2m)
  for seed in 0..8 {
    book = drawn_day(u32(seed), 16)
    round = round_on(book, :monday)
    expect round.is_surely_shortest
    expect score(book, round.walks) == score(book, shortest.split(book, book.coming_on(:monday)))
  }
}

test "a round that can't weigh all its dogs at once is sure only when it has the fewest walks" {
  set_time_limit(2m)
  var outcomes = Set<(Bool, Bool)>()
  for seed in 0..600 {
    book = drawn_day(u32(seed), 5 + seed % 7)
    (dogs, round) = (book.coming_on(:monday), round_on(book, :monday, most_weighed: 4))
    expect is_round_of(book, dogs, round.walks)
    outcomes.add((round.is_surely_shortest, round.walks.size == shortest.split(book, dogs).size))
  }

  expect outcomes.keys().sorted() == [(false, false), (false, true), (true, true)]
}

test "a large round has no two walks to join, and is no longer than its packs at their best" {
  set_time_limit(2m)
  for seed in 0..60 {
    book = drawn_day(u32(seed), 17 + seed % 20, can_packs_overlap: false)
    (dogs, walks) = (book.coming_on(:monday), round_on(book, :monday).walks)
    expect is_round_of(book, dogs, walks)
    for i, walk in walks {
      expect not walks[..i].any(other => is_fine(book, other + walk))
    }

    packs = book.packs.values().map(pack => dogs.filter(id => pack.has(id)))
    alone = dogs.count(id => not packs.any(pack => pack.has(id)))
    expect walks.size <= alone + packs.sum(pack => shortest.split(book, pack).size)
  }
}

test "in a large circle, a pack that can only walk whole is kept whole" {
  var book = book_of_packs([3; 8])
  trios = book.packs.values().map(pack => pack.keys())
  for trio in trios {
    for i, calmer in trio {
      book.record(Pair(trio[(i + 1) % 3], trio[(i + 2) % 3]), :calmed_by(calmer))
    }
  }

  for pair in pairs_of(trios.map(trio => trio[0])) { book.record(pair, :friends) }
  book.set_ticks(:monday, book.dogs.keys(), true)
  expect round_on(book, :monday).walks == trios
}

// An equal book, with its dogs, bonds, packs and ticks each listed backward.
fn backward(book: Book) -> Book {
  dogs = Map.of(book.dogs.keys().reversed(), id => (id, book.dogs[id]))
  packs = Map.of(book.packs.keys().reversed(), name => (name, book.packs[name].keys().reversed()))
  week = Week { ..book.week, ticks: Set.of(book.week.ticks.keys().reversed()) }
  var bonds = Bonds()
  for pair in book.bonds.recorded.keys().reversed() { bonds.record(pair, book.bonds.of(pair)) }
  json.decode<Book>(
    json.encode(book)
      .replace(json.encode(book.dogs), json.encode(dogs))
      .replace(json.encode(book.bonds), json.encode(bonds))
      .replace(json.encode(book.packs), json.encode(packs))
      .replace(json.encode(book.week), json.encode(week))
  )
}

test "the same book gives the same round, in whatever order it was written" {
  set_time_limit(2m)
  for seed in 0..30 {
    book = drawn_day(u32(seed), 4 + seed)
    other = backward(book)
    expect other == book and other.dogs.keys() != book.dogs.keys()
    expect round_on(other, :monday) == round_on(book, :monday)
  }
}
