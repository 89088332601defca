// Drawn days, and a slow, plain model of a round that lists every split of the dogs.
import random
import ./bonds { Bond, Pair }
import ./book { Book }
import ./dog { Dog, DogId }
import ./examples { pairs_of }
import ./week { Limit }

// This many dogs come on Monday. Of two others, one is away and one has no days. Three packs are
// drawn, which may be flagged.
pub fn drawn_day(seed: u32, size: Int, can_packs_overlap: Bool = true) -> Book {
  var book = Book(), rng = random.new(seed)
  var dogs = List.filled_by(size + 2, number => book.add_dog(Dog { name: "Dog {number}" }))
  for pair in pairs_of(dogs) { book.record(pair, :friends) }
  homes = Map.of(dogs, id => (id, rng.below(4)))
  for number in 0..3 {
    pack = dogs.filter(id => homes[id] == number or (can_packs_overlap and rng.below(4) == 0))
    if pack.size >= 2 { book.establish("Pack {number}", pack) }
  }

  // Some books are nearly all friends, and some have hardly any.
  kinds = 7 + rng.below(5).pow(3)
  for pair in pairs_of(dogs) {
    bond: Bond = match rng.below(kinds) {
      0 => :quarrel
      1 => :lost_calmer("Gus")
      2 => :strangers
      3..=5 => :calmed_by(dogs[rng.below(dogs.size)])
      else => :friends
    }

    if bond.suits(pair) { book.record(pair, bond) }
  }

  rng.shuffle(edit dogs)
  book.set_ticks(:monday, dogs[1..], true)
  book.set_away(dogs[1], true)
  book.set_limit(Limit(1 + rng.below(size.clamp(1, 20))))
  book
}

pub fn is_fine(book: Book, walk: [DogId]) -> Bool {
  walk.size <= book.week.limit and pairs_of(walk).all(pair => match book.bonds.of(pair) {
    :friends => true
    :calmed_by(calmer) => walk.has(calmer)
    else => false
  })
}

pub fn is_round_of(book: Book, dogs: [DogId], walks: [List<DogId>]) -> Bool {
  walks.flat_map(walk => walk).sorted() == dogs.sorted()
    and walks.all(walk => not walk.is_empty() and is_fine(book, walk))
}

// Lower is better: the fewest walks, and then the most pairs of packmates.
pub fn score(book: Book, walks: [List<DogId>]) -> (Int, Int) {
  packs = book.packs.values()
  pairs = walks.flat_map(walk => pairs_of(walk))
  (
    walks.size,
    -pairs.count(pair => packs.any(pack => pack.has(pair.first) and pack.has(pair.second))),
  )
}

pub fn best_score(book: Book, dogs: [DogId]) -> (Int, Int) {
  rounds = all_splits(dogs).filter(walks => walks.all(walk => is_fine(book, walk)))
  rounds.map(walks => score(book, walks)).min() else panic("every dog can walk alone")
}

fn all_splits(dogs: [DogId]) -> List<List<List<DogId>>> {
  dog = dogs.first() else return [[]]
  var splits = List<List<List<DogId>>>()
  for walks in all_splits(dogs[1..]) {
    splits.push(walks + [[dog]])
    for i in 0..walks.size {
      var with_dog = copy walks
      with_dog[i].push(dog)
      splits.push(with_dog)
    }
  }

  splits
}

// Packs of these sizes, whose members are friends. All the others are strangers.
pub fn book_of_packs(sizes: [Int]) -> Book {
  var book = Book()
  for number, size in sizes {
    pack = List.filled_by(size, i => book.add_dog(Dog { name: "Dog {number}-{i}" }))
    for pair in pairs_of(pack) { book.record(pair, :friends) }
    book.establish("Pack {number}", pack)
  }

  book
}
