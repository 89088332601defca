// The books that the tests of each part start from.
import ./examples { ada, bo, cleo }

// Ada and Bo behave only with Cleo, and the three are both on trial and established.
fn trio() -> Book {
  var book = Book()
  for name in ["Ada", "Bo", "Cleo"] { _ = book.add_dog(Dog { name }) }
  book.record(Pair(ada, bo), :calmed_by(cleo))
  book.record(Pair(ada, cleo), :friends)
  book.record(Pair(bo, cleo), :friends)
  book.join_trial([ada, bo, cleo])
  book.establish_trial("Morning")
  book
}

// Everyone is ticked for Monday and Bo for Friday, but Cleo is away.
fn trio_with_days() -> Book {
  var book = trio()
  book.set_ticks(:monday, [cleo, bo, ada], true)
  book.set_ticks(:friday, [bo], true)
  book.set_away(cleo, true)
  book.set_limit(3)
  book
}

fn trio_with_walks() -> Book {
  var book = trio_with_days()
  book.keep_walks(:monday, Arrangement([[bo], [ada, cleo]]))
  book.keep_walks(:friday, Arrangement([[bo, cleo]]))
  book
}
