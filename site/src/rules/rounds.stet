// Splits the dogs that come on a day into walks.
import ./bonds { Bonds, Pair }
import ./book { Book }
import ./dog { DogId }
import ./harmony { Flag, has_no_quarrel, is_at_ease }
import ./shortest
import ./week { Day, Tick }

pub type Walks = List<List<DogId>>

pub data Round { walks: Walks, is_surely_shortest: Bool }

// `most_weighed` is how many dogs are split at their best in one go. Only tests lower it.
pub fn round_on(book: Book, day: Day, most_weighed: Int = shortest.most_dogs) -> Round {
  claim is_split_of_day(book, day, result.walks)
  claim result.walks.sum(walk => walk.size) == book.coming_on(day).size
  claim every walk in result.walks { is_fit(book, walk) }
  claim have_no_quarrels_or_strangers(book.bonds, result.walks)
  claim are_all_apart(book, result.walks)

  dogs = book.coming_on(day)
  var proposed = Walks(), fewest = 0
  for circle in circles(book.bonds, dogs) {
    if circle.size <= most_weighed {
      best = shortest.split(book, circle)
      fewest += best.size
      proposed += best
    } else {
      fewest += fewest_conceivable(book, circle)
      proposed += split_large(book, circle, most_weighed)
    }
  }

  walks = joined(book, proposed.map(walk => walk.sorted()).sorted())
  if not is_sound(book, dogs, walks) { panic("a round has each dog once, on a walk that's fit") }
  Round { walks, is_surely_shortest: walks.size == fewest }
}

// Every dog that comes is on exactly one walk, and no other dog is on any.
pub spec fn is_split_of_day(book: Book, day: Day, walks: [List<DogId>]) -> Bool {
  has_each_once = every id: DogId {
    comes = book.week.ticks.has(Tick { day, dog: id }) and not book.week.away.has(id)
    walks.count(walk => walk.has(id)) == if comes { 1 } else { 0 }
  }

  has_each_once and every walk in walks { not walk.is_empty() }
}

// A walk is fit if it's at ease and within the limit.
pub spec fn is_fit(book: Book, walk: [DogId]) -> Bool {
  walk.size <= book.week.limit and is_at_ease(book.bonds, walk)
}

// The walker never has to hold two dogs that quarrel, or that have never met.
pub spec fn have_no_quarrels_or_strangers(bonds: Bonds, walks: [List<DogId>]) -> Bool {
  every walk in walks {
    has_no_quarrel(bonds, walk) and every a in walk {
      every b in walk { a == b or bonds.between(a, b) is not :strangers }
    }
  }
}

// No two of these walks could be joined.
spec fn are_all_apart(book: Book, walks: [List<DogId>]) -> Bool {
  every later in 0..walks.size {
    every earlier in 0..later { not is_fit(book, walks[earlier] + walks[later]) }
  }
}

// The test that the code runs, since a spec function is never built.
fn passes_as_fit(book: Book, walk: [DogId]) -> Bool {
  claim result == is_fit(book, walk)

  walk.size <= book.week.limit and harmony.are_at_ease_with_all(book.bonds, walk, walk)
}

fn is_sound(book: Book, dogs: [DogId], walks: [List<DogId>]) -> Bool {
  dogs.all(id => walks.count(walk => walk.has(id)) == 1)
    and walks.sum(walk => walk.size) == dogs.size
    and walks.all(
      walk => not walk.is_empty() and walk.all(id => dogs.has(id)) and passes_as_fit(book, walk)
    )
}

// Whether some walk of these dogs might have both a and b on it.
fn could_share(bonds: Bonds, dogs: [DogId], a: DogId, b: DogId) -> Bool {
  bond = bonds.between(a, b)
  bond is :friends or (bond is :calmed_by(calmer) and dogs.has(calmer))
}

// Sorts the dogs into circles that no walk could cross, so that each can be split by itself.
fn circles(bonds: Bonds, dogs: [DogId]) -> List<List<DogId>> {
  var found = List<List<DogId>>(), left: List<DogId> = copy dogs
  while not left.is_empty() {
    var circle: List<DogId> = [left.remove(0)], done = 0
    while circle.get(done) is some(dog) {
      companions = left.filter(other => could_share(bonds, dogs, dog, other))
      left.retain(other => not companions.has(other))
      circle += companions
      done += 1
    }

    found.push(circle)
  }

  found
}

// No split of a circle has fewer walks than the limit allows, or than it has dogs of which no two
// could share one. Those are likeliest to be found among the least sociable.
fn fewest_conceivable(book: Book, circle: [DogId]) -> Int {
  by_company =
    circle.map(id => (circle.count(other => could_share(book.bonds, circle, id, other)), id))
  var loners = List<DogId>()
  for (_, id) in by_company.sorted() {
    if not loners.any(other => could_share(book.bonds, circle, id, other)) { loners.push(id) }
  }

  max(loners.size, circle.size.ceil_div(book.week.limit))
}

// Splits each pack at its best, and then the other dogs. The packs go by name, since equal books
// may list them in different orders.
fn split_large(book: Book, circle: [DogId], most_weighed: Int) -> Walks {
  var walks = Walks(), left: List<DogId> = copy circle
  packs = book.packs.keys().sorted().map(name => book.packs[name])
  for group in packs + [Set.of(circle)] {
    members = left.filter(id => group.has(id))
    left.retain(id => not group.has(id))
    for piece in members.chunks(most_weighed) { walks += shortest.split(book, piece) }
  }

  walks
}

// Joins walks two at a time, for as long as any two can be.
fn joined(book: Book, walks: [List<DogId>]) -> Walks {
  claim terminates
  claim are_all_apart(book, result)

  var kept = Walks()
  for walk in walks {
    var growing = copy walk
    while kept.find_where(other => passes_as_fit(book, other[..] + growing[..])) is some(place) {
      growing = kept.remove(place) + growing
    }

    kept.push(growing)
  }

  kept
}

// The pairs of these dogs whose calm dog isn't among them, or has left the book.
pub fn kept_apart(bonds: Bonds, dogs: [DogId]) -> List<Flag> {
  claim every flag: Flag {
    result.has(flag)
      == (dogs.has(flag.pair.first)
        and dogs.has(flag.pair.second)
        and flag.bond == bonds.of(flag.pair)
        and (flag.bond is :lost_calmer(_)
          or (flag.bond is :calmed_by(calmer) and not dogs.has(calmer))))
  }

  pairs = harmony.pairs_among(dogs).filter(pair => match bonds.of(pair) {
    :lost_calmer(_) => true
    :calmed_by(calmer) => not dogs.has(calmer)
    else => false
  })

  pairs.map(pair => Flag { pair, bond: bonds.of(pair) })
}

// Each pair on a walk that relies on a calm dog, with that dog.
pub fn reliances(bonds: Bonds, walk: [DogId]) -> List<(Pair, DogId)> {
  claim every pair: Pair {
    every calmer: DogId {
      result.has((pair, calmer))
        == (walk.has(pair.first) and walk.has(pair.second) and bonds.of(pair) == :calmed_by(calmer))
    }
  }

  harmony.pairs_among(walk).filter_map(pair => {
    if bonds.of(pair) is :calmed_by(calmer) { (pair, calmer) } else { none }
  })
}
