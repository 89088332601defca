import ./bonds { Pair }
import ./dog { Dog }
import ./examples { ada, bo, cleo, pairs_of }
import ./round_model { best_score, drawn_day, is_round_of, score }

test "a split is as good as the best of all that a plain model lists" {
  set_time_limit(2m)
  for seed in 0..450 {
    book = drawn_day(u32(seed), seed % 9)
    dogs = book.coming_on(:monday)
    walks = split(book, dogs)
    expect is_round_of(book, dogs, walks)
    expect score(book, walks) == best_score(book, dogs)
  }
}

test "three dogs walk together though no two of them could" {
  var book = Book()
  dogs = ["Ada", "Bo", "Cleo"].map(name => book.add_dog(Dog { name }))
  book.record(Pair(ada, bo), :calmed_by(cleo))
  book.record(Pair(ada, cleo), :calmed_by(bo))
  book.record(Pair(bo, cleo), :calmed_by(ada))
  expect split(book, dogs) == [[ada, bo, cleo]]
  book.set_limit(2)
  expect split(book, dogs) == [[ada], [bo], [cleo]]
}

test "a large pack is broken up to save a single walk" {
  var book = Book()
  dogs = List.filled_by(16, number => book.add_dog(Dog { name: "Dog {number}" }))
  (pack, left, right) = (dogs[..14], dogs[..7] + [dogs[14]], dogs[7..14] + [dogs[15]])
  for pair in pairs_of(pack) + pairs_of(left) + pairs_of(right) { book.record(pair, :friends) }
  book.establish("Big", pack)
  book.set_limit(20)
  expect split(book, dogs) == [left, right]
  book.set_limit(1)
  expect split(book, dogs).size == 16
}
