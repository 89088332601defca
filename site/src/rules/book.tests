import json

const ada = DogId(1)
const bo = DogId(2)
const cleo = DogId(3)

// Ada and Bo behave only with Cleo, and the three are both on trial and established.
fn trio() -> Book {
  var book = Book()
  for name in ["Ada", "Bo", "Cleo"] { _ = book.add_dog(Dog { name }) }
  book.record(Pair(ada, bo), :calmed_by(cleo))
  book.record(Pair(ada, cleo), :friends)
  book.record(Pair(bo, cleo), :friends)
  book.join_trial([ada, bo, cleo])
  book.establish_trial("Morning")
  book
}

test "two dogs can't share a name, however it's capitalized" {
  var book = trio()
  expect book.add_dog(Dog { name: "ADA" }) fails :name_taken
  expect book.change_dog(bo, Dog { name: "ada" }) fails :name_taken
  book.change_dog(ada, Dog { name: "ADA" })
  expect book.name_of(ada) == "ADA"
}

test "a removed dog leaves every pack, and a pack goes with its last dog" {
  var book = trio()
  book.remove_dog(cleo)
  expect book.trial.keys() == [ada, bo] and book.packs["Morning"].keys() == [ada, bo]
  expect book.bonds.between(ada, bo) == :lost_calmer("Cleo")
  book.remove_dog(ada)
  book.remove_dog(bo)
  expect book.packs.is_empty()
}

test "a new dog with a removed one's name inherits nothing" {
  var book = trio()
  book.remove_dog(cleo)
  namesake = book.add_dog(Dog { name: "Cleo" })
  expect namesake != cleo and book.newcomers() == [namesake]
  expect book.record(Pair(ada, bo), :calmed_by(cleo)) fails :unknown_dog
}

test "a dog can't join the trial pack without the calm dog that it needs" {
  var book = trio()
  book.clear_trial()
  book.join_trial([ada])
  expect book.join_trial([bo]) fails :not_at_ease
  book.fill_trial()
  expect book.trial.keys() == [ada, cleo, bo]
}

test "a flagged trial pack can't be saved or filled, but its calm dog can come back" {
  var book = trio()
  book.leave_trial(cleo)
  expect book.establish_trial("Noon") fails :not_at_ease
  expect book.fill_trial() fails :not_at_ease
  book.join_trial([cleo])
  book.establish_trial("Noon")
}

test "saving under a pack's name replaces it, but not with a single dog" {
  var book = trio()
  book.leave_trial(ada)
  book.establish_trial("morning")
  expect book.packs.keys() == ["Morning"] and book.packs["Morning"].keys() == [bo, cleo]
  book.leave_trial(bo)
  expect book.establish_trial("Morning") fails :too_few_dogs
}

test "a book reads back, unless it refers to a dog that it doesn't have" {
  saved = json.encode(trio())
  expect json.try_decode<Book>(saved) == trio()
  expect json.try_decode<Book>(saved.replace(`"calmed_by":3`, `"calmed_by":9`)) is none
  expect json.try_decode<Book>(saved.replace(`"trial":[1`, `"trial":[9`)) is none
  expect json.try_decode<Book>(`{}`) is none
}
