import json
import random
import ./bonds { Pair }
import ./dog { Dog }
import ./examples { ada, bo, cleo, dot }
import ./round_model { book_of_packs, drawn_day, is_fine, is_round_of }
import ./rounds
import ./shown_round { Source }
import ./week { Limit }

// Four friends who all come on Monday.
fn quartet() -> Book {
  var book = book_of_packs([4])
  book.set_ticks(:monday, book.dogs.keys(), true)
  book
}

fn monday(book: Book) -> List<List<DogId>> { shown_on(book, :monday).walks }

test "a dog that's away keeps its place while its companions leave and others come" {
  var book = quartet()
  move_dog(edit book, :monday, cleo, none)
  move_dog(edit book, :monday, dot, cleo)
  book.set_away(ada, true)
  move_dog(edit book, :monday, bo, cleo)
  expect monday(book) == [[bo, cleo, dot]]
  move_dog(edit book, :monday, dot, none)
  book.set_away(ada, false)
  expect monday(book) == [[ada], [bo, cleo], [dot]]
}

test "an away dog takes no room, and its return to a full walk sets my walks aside" {
  var book = quartet()
  book.set_limit(2)
  book.keep_walks(:monday, Arrangement([[ada, bo], [cleo, dot]]))
  expect move_dog(edit book, :monday, cleo, ada) fails :walk_full
  book.set_away(bo, true)
  move_dog(edit book, :monday, cleo, ada)
  book.set_away(bo, false)
  expect shown_on(book, :monday).source == :set_aside([:crowded([ada, bo, cleo])])
}

test "a calm dog can't leave the pair that relies on it, or be left behind by them" {
  var book = quartet()
  book.record(Pair(ada, bo), :calmed_by(cleo))
  expect move_dog(edit book, :monday, cleo, none) fails :not_at_ease
  move_dog(edit book, :monday, ada, none)
  expect move_dog(edit book, :monday, bo, ada) fails :not_at_ease
  move_dog(edit book, :monday, cleo, ada)
  move_dog(edit book, :monday, bo, ada)
  expect monday(book) == [[dot], [ada, bo, cleo]]
}

// A plain model of the walker's Monday, which gives each dog that she has placed a rank.
type Ranks = Map<DogId, Int>

// Returns none unless her walks can be used.
fn model_walks(book: Book, ranks: Ranks?) -> List<List<DogId>>? {
  placed = try ranks
  coming = book.dogs.keys().filter(id => book.week.comes(:monday, id))
  var walks = List<List<DogId>>()
  for rank in Set.of(placed.values()).keys().sorted() {
    walk = coming.filter(id => placed.get(id) == rank)
    if not walk.is_empty() { walks.push(walk) }
  }

  walks += coming.filter(id => not placed.has(id)).map(id => [id])
  if walks.all(walk => is_fine(book, walk)) { walks } else { none }
}

// Returns none if the move can't be made.
fn model_move(book: Book, ranks: Ranks?, dog: DogId, beside: DogId?) -> Ranks? {
  mine = model_walks(book, ranks)
  walks = mine else rounds.round_on(book, :monday).walks
  var placed = if mine is none { Ranks() } else { try ranks }
  for walk in walks {
    rank = (placed.values().max() else 0) + 1
    for id in walk { _ = placed.get_or_insert(id, rank) }
  }

  from = try walks.first_where(walk => walk.has(dog))
  if beside is some(other) {
    if from.has(other) or not book.week.comes(:monday, other) { return none }
    placed[dog] = placed[other]
  } else {
    if from.size == 1 { return none }
    placed[dog] = (placed.values().max() else 0) + 1
  }

  if model_walks(book, placed) is none { none } else { placed }
}

fn is_moved(edit book: Book, dog: DogId, beside: DogId?) -> Bool {
  move_dog(edit book, :monday, dog, beside) catch _ { return false }
  true
}

test "moves, among other changes to the book, give the walks that a plain model does" {
  set_time_limit(2m)
  var outcomes = Set<(Text, Bool)>()
  for seed in 0..150 {
    var book = drawn_day(u32(seed), 4 + seed % 5), ranks: Ranks? = none, rng = random.new(seed)
    for step in 0..40 {
      dogs = book.dogs.keys()
      (dog, other) = (dogs[rng.below(dogs.size)], dogs[rng.below(dogs.size)])
      match rng.below(24) {
        0..=2 => book.set_away(dog, rng.below(2) == 0)
        3..=5 => book.set_ticks(:monday, [dog], rng.below(3) > 0)
        6 => book.set_limit(Limit(1 + rng.below(6)))
        7 if dog != other => book.record(Pair(dog, other), :quarrel)
        8 => {
          book.remove_dog(dog)
          _ = book.add_dog(Dog { name: "New {step}" })
          if edit ranks is some(placed) { placed.swap_remove(dog) }
        }
        9 => {
          book.forget_walks(:monday)
          ranks = none
        }
        else => {
          beside: DogId? = if rng.below(4) == 0 { none } else { other }
          expected = model_move(book, ranks, dog, beside)
          outcomes.add((source_name(shown_on(book, :monday).source), expected is not none))
          expect is_moved(edit book, dog, beside) == (expected is not none)
          ranks = expected else ranks
        }
      }

      (round, mine) = (shown_on(book, :monday), model_walks(book, ranks))
      expect round.walks == (mine else rounds.round_on(book, :monday).walks)
      expect (round.source is :walker) == (mine is not none)
      expect (round.source is :page) == (ranks is none)
      expect is_round_of(book, book.coming_on(:monday), round.walks)
    }

    expect json.decode<Book>(json.encode(book)) == book
  }

  // Each kind of round had a move that was made, and one that was refused.
  expect outcomes.size == 6
}

table source_name(source: Source) -> Str {
  :page         => "page"
  :walker       => "walker"
  :set_aside(_) => "set aside"
}
