import json
import ../examples { ada, bo, cleo }

test "two dogs can't share a name, however it's capitalized" {
  var book = trio()
  expect book.add_dog(Dog { name: "ADA" }) fails :name_taken
  expect book.change_dog(bo, Dog { name: "ada" }) fails :name_taken
  book.change_dog(ada, Dog { name: "ADA" })
  expect book.name_of(ada) == "ADA"
}

test "a removed dog leaves every pack, and a pack goes with its last dog" {
  var book = trio()
  book.remove_dog(cleo)
  expect book.trial.keys() == [ada, bo] and book.packs["Morning"].keys() == [ada, bo]
  expect book.bonds.between(ada, bo) == :lost_calmer("Cleo")
  book.remove_dog(ada)
  book.remove_dog(bo)
  expect book.packs.is_empty()
}

test "a new dog with a removed one's name inherits nothing" {
  var book = trio()
  book.remove_dog(cleo)
  namesake = book.add_dog(Dog { name: "Cleo" })
  expect namesake != cleo and book.newcomers() == [namesake]
  expect book.record(Pair(ada, bo), :calmed_by(cleo)) fails :unknown_dog
}

test "a book that has run out of ids refuses a new dog" {
  saved = json.encode(trio()).replace(`"next_id":4`, "\"next_id\":{Int.max_value() - 1}")
  var book = json.decode<Book>(saved)
  _ = book.add_dog(Dog { name: "Dot" })
  expect book.add_dog(Dog { name: "Elmo" }) fails :no_ids_left
  expect json.decode<Book>(json.encode(book)).dogs.size == 4
}
