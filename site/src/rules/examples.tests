// Dogs and bonds that the tests share.
import random
import ./bonds { Bond, Bonds, Pair }
import ./book { Book }
import ./dog { Dog, DogId }

// These are the ids that a new book gives out.
pub const ada = DogId(1)
pub const bo = DogId(2)
pub const cleo = DogId(3)
pub const dot = DogId(4)
pub const elmo = DogId(5)
pub const fig = DogId(6)
pub const everyone: List<DogId> = [ada, bo, cleo, dot, elmo, fig]

pub fn all_friends(dogs: [DogId]) -> Bonds {
  var bonds = Bonds()
  for i, a in dogs {
    for b in dogs[..i] { bonds.record(Pair(a, b), :friends) }
  }

  bonds
}

// Draws a bond for every pair. Most are workable, or hardly any group could walk at all.
pub fn drawn_bonds(seed: u32) -> Bonds {
  var bonds = Bonds(), rng = random.new(seed)
  for i, a in everyone {
    for b in everyone[..i] {
      bond: Bond = match rng.below(20) {
        0 => :quarrel
        1 => :lost_calmer("Gus")
        2..=6 => :calmed_by(everyone[rng.below(everyone.size)])
        7..=12 => :strangers
        else => :friends
      }

      if bond.suits(Pair(a, b)) { bonds.record(Pair(a, b), bond) }
    }
  }

  bonds
}

// A book with drawn bonds and packs, which may be flagged. Fig is never on trial.
pub fn drawn_book(seed: u32) -> Book {
  var book = Book()
  for name in ["Ada", "Bo", "Cleo", "Dot", "Elmo", "Fig"] { _ = book.add_dog(Dog { name }) }
  pairs = all_friends(everyone).recorded.keys()
  for pair in pairs { book.record(pair, :friends) }
  book.join_trial(everyone[..1 + seed % 3])
  if seed % 2 == 0 { book.establish("Trial pack", [ada, cleo, elmo]) }
  bonds = drawn_bonds(seed)
  for pair in pairs { book.record(pair, bonds.of(pair)) }
  book
}

pub fn pairs_of(dogs: [DogId]) -> List<Pair> {
  var pairs = List<Pair>()
  for i, a in dogs {
    for b in dogs[..i] { pairs.push(Pair(a, b)) }
  }

  pairs
}

// A plain model of who walks in the end: the pack, Fig, and any calm dogs that they need.
pub fn all_coming(book: Book, pack: Set<DogId>) -> List<DogId> {
  var coming = Set.of(pack.keys() + [fig])
  for _ in everyone {
    for pair in pairs_of(coming.keys()) {
      if book.bonds.of(pair) is :calmed_by(calmer) { coming.add(calmer) }
    }
  }

  coming.keys()
}
