import ../examples { ada, bo, cleo }

test "saving under a pack's name replaces it, but not with a single dog" {
  var book = trio()
  book.leave_trial(ada)
  book.establish_trial("morning")
  expect book.packs.keys() == ["Morning"] and book.packs["Morning"].keys() == [bo, cleo]
  book.leave_trial(bo)
  expect book.establish_trial("Morning") fails :too_few_dogs
}

test "establishing a pack can't give a second one its name" {
  var book = trio()
  book.establish("MORNING", [bo, cleo])
  expect book.packs.keys() == ["Morning"] and book.packs["Morning"].keys() == [bo, cleo]
}

test "a newcomer joins a pack of one with its calm dog, once they've all met" {
  var book = trio()
  dot = book.add_dog(Dog { name: "Dot" })
  book.record(Pair(ada, dot), :friends)
  book.establish("Noon", [ada, dot])
  book.remove_dog(dot)
  book.record(Pair(ada, cleo), :strangers)
  expect book.admit("Noon", bo) fails :not_at_ease

  book.record(Pair(ada, cleo), :friends)
  expect book.admit("Night", bo) fails :unknown_pack
  expect book.admit("Noon", dot) fails :unknown_dog
  book.admit("Noon", bo)
  expect book.packs["Noon"].keys() == [ada, bo, cleo]
}
