import json
import ./examples { ada, bo, cleo }

// Ada and Bo behave only with Cleo, and the three are both on trial and established.
fn trio() -> Book {
  var book = Book()
  for name in ["Ada", "Bo", "Cleo"] { _ = book.add_dog(Dog { name }) }
  book.record(Pair(ada, bo), :calmed_by(cleo))
  book.record(Pair(ada, cleo), :friends)
  book.record(Pair(bo, cleo), :friends)
  book.join_trial([ada, bo, cleo])
  book.establish_trial("Morning")
  book
}

test "two dogs can't share a name, however it's capitalized" {
  var book = trio()
  expect book.add_dog(Dog { name: "ADA" }) fails :name_taken
  expect book.change_dog(bo, Dog { name: "ada" }) fails :name_taken
  book.change_dog(ada, Dog { name: "ADA" })
  expect book.name_of(ada) == "ADA"
}

test "a removed dog leaves every pack, and a pack goes with its last dog" {
  var book = trio()
  book.remove_dog(cleo)
  expect book.trial.keys() == [ada, bo] and book.packs["Morning"].keys() == [ada, bo]
  expect book.bonds.between(ada, bo) == :lost_calmer("Cleo")
  book.remove_dog(ada)
  book.remove_dog(bo)
  expect book.packs.is_empty()
}

test "a new dog with a removed one's name inherits nothing" {
  var book = trio()
  book.remove_dog(cleo)
  namesake = book.add_dog(Dog { name: "Cleo" })
  expect namesake != cleo and book.newcomers() == [namesake]
  expect book.record(Pair(ada, bo), :calmed_by(cleo)) fails :unknown_dog
}

test "a dog can't join the trial pack without the calm dog that it needs" {
  var book = trio()
  book.clear_trial()
  book.join_trial([ada])
  expect book.join_trial([bo]) fails :not_at_ease
  book.fill_trial()
  expect book.trial.keys() == [ada, cleo, bo]
}

test "a flagged trial pack can't be saved or filled, but its calm dog can come back" {
  var book = trio()
  book.leave_trial(cleo)
  expect book.establish_trial("Noon") fails :not_at_ease
  expect book.fill_trial() fails :not_at_ease
  book.join_trial([cleo])
  book.establish_trial("Noon")
}

test "saving under a pack's name replaces it, but not with a single dog" {
  var book = trio()
  book.leave_trial(ada)
  book.establish_trial("morning")
  expect book.packs.keys() == ["Morning"] and book.packs["Morning"].keys() == [bo, cleo]
  book.leave_trial(bo)
  expect book.establish_trial("Morning") fails :too_few_dogs
}

test "a book reads back, unless it refers to a dog that it doesn't have" {
  saved = json.encode(trio())
  expect json.try_decode<Book>(saved) == trio()
  expect json.try_decode<Book>(saved.replace(`"calmed_by":3`, `"calmed_by":9`)) is none
  expect json.try_decode<Book>(saved.replace(`"trial":[1`, `"trial":[9`)) is none
  expect json.try_decode<Book>(`{}`) is none
}

test "a book isn't read if two dogs or two packs share a name, or a pack has no dogs" {
  var book = trio()
  book.change_dog(cleo, Dog { name: "Ñoqui" })
  book.establish("Noon", [bo, cleo])
  saved = json.encode(book)
  expect json.try_decode<Book>(saved) == book
  (sound, unsound) = each(
    (`"Bo"`, `"Ada"`),
    (`"Bo"`, `" ADA "`),
    (`"Ada"`, "\"n\u{303}oqui\""),
    (`"Bo"`, `" "`),
    (`"Noon"`, `"Morning"`),
    (`"Noon"`, `"morning"`),
    (`"Noon"`, `" "`),
    (`"Noon":[2,3]`, `"Noon":[]`),
    (`"Noon":[2,3]`, `"Noon":[2,9]`),
    (`"next_id":4`, `"next_id":3`),
  )
  expect json.try_decode<Book>(saved.replace(sound, unsound)) is none
}

test "a book reads back with a flagged pack, a pack of one, or names that differ by an accent" {
  var book = trio()
  book.change_dog(bo, Dog { name: "Adá" })
  book.establish("Ada", [bo, cleo])
  book.remove_dog(cleo)
  expect book.packs["Ada"].keys() == [bo]
  expect json.try_decode<Book>(json.encode(book)) == book
}

test "establishing a pack can't give a second one its name" {
  var book = trio()
  book.establish("MORNING", [bo, cleo])
  expect book.packs.keys() == ["Morning"] and book.packs["Morning"].keys() == [bo, cleo]
}

test "a book that the first release saved still opens" {
  saved = `{"dogs":[[1,{"name":"Ada","breed":"mixed","coat":"golden","note":""}],`
    + `[2,{"name":"Bo","breed":"mixed","coat":"golden","note":""}],`
    + `[3,{"name":"Cleo","breed":"mixed","coat":"golden","note":""}],`
    + `[4,{"name":"Dot","breed":"pug","coat":"black","note":"Shy"}]],`
    + `"bonds":{"recorded":[[{"first":1,"second":2},{"calmed_by":3}],`
    + `[{"first":1,"second":3},"friends"],[{"first":2,"second":3},"friends"],`
    + `[{"first":1,"second":4},"quarrel"]]},`
    + `"packs":{"Morning":[1,2,3]},"trial":[2,3],"next_id":5}`

  var book = trio()
  dot = book.add_dog(Dog { name: "Dot", breed: :pug, coat: :black, note: "Shy" })
  book.record(Pair(ada, dot), :quarrel)
  book.leave_trial(ada)
  expect json.try_decode<Book>(saved) == book
  expect book.week.ticks.is_empty() and book.week.away.is_empty() and book.week.limit == 8
}

test "a newcomer joins a pack of one with its calm dog, once they've all met" {
  var book = trio()
  dot = book.add_dog(Dog { name: "Dot" })
  book.record(Pair(ada, dot), :friends)
  book.establish("Noon", [ada, dot])
  book.remove_dog(dot)
  book.record(Pair(ada, cleo), :strangers)
  expect book.admit("Noon", bo) fails :not_at_ease

  book.record(Pair(ada, cleo), :friends)
  expect book.admit("Night", bo) fails :unknown_pack
  expect book.admit("Noon", dot) fails :unknown_dog
  book.admit("Noon", bo)
  expect book.packs["Noon"].keys() == [ada, bo, cleo]
}

test "a book that has run out of ids refuses a new dog" {
  saved = json.encode(trio()).replace(`"next_id":4`, "\"next_id\":{Int.max_value() - 1}")
  var book = json.decode<Book>(saved)
  _ = book.add_dog(Dog { name: "Dot" })
  expect book.add_dog(Dog { name: "Elmo" }) fails :no_ids_left
  expect json.decode<Book>(json.encode(book)).dogs.size == 4
}

// Everyone is ticked for Monday and Bo for Friday, but Cleo is away.
fn trio_with_days() -> Book {
  var book = trio()
  book.set_ticks(:monday, [cleo, bo, ada], true)
  book.set_ticks(:friday, [bo], true)
  book.set_away(cleo, true)
  book.set_limit(3)
  book
}

test "an away dog is out of every day, and keeps its ticks" {
  var book = trio_with_days()
  expect book.coming_on(:monday) == [ada, bo] and book.coming_on(:sunday) == []
  book.set_away(cleo, false)
  book.set_ticks(:monday, [bo], false)
  expect book.coming_on(:monday) == [ada, cleo] and book.coming_on(:friday) == [bo]
}

test "a renamed dog keeps its days and mark, and a removed one takes them with it" {
  var book = trio_with_days()
  book.change_dog(cleo, Dog { name: "Clio" })
  expect book.week == trio_with_days().week
  book.remove_dog(cleo)
  _ = book.add_dog(Dog { name: "Clio" })
  expect book.week.ticks.size == 3 and book.week.away.is_empty()
  expect book.set_ticks(:monday, [ada, cleo], true) fails :unknown_dog
  expect book.set_away(cleo, true) fails :unknown_dog
}

test "a book isn't read with a limit out of range, or a tick or mark for a missing dog" {
  saved = json.encode(trio_with_days())
  expect json.try_decode<Book>(saved) == trio_with_days()
  (sound, unsound) = each(
    (`"limit":3`, `"limit":0`),
    (`"limit":3`, `"limit":21`),
    (`"limit":3`, `"limit":2.5`),
    (`"dog":1`, `"dog":9`),
    (`"away":[3]`, `"away":[9]`),
    (`"friday"`, `"someday"`),
  )
  expect json.try_decode<Book>(saved.replace(sound, unsound)) is none
}

test "a change to the week isn't made to a book that the walker hasn't seen" {
  var theirs = trio()
  _ = theirs.add_dog(Dog { name: "Dot" })
  var changed = copy theirs
  match each(0..4) {
    0 => changed.set_ticks(:monday, [ada], true)
    1 => changed.set_away(ada, true)
    2 => changed.keep_walks(:monday, Arrangement([[ada]]))
    else => changed.set_limit(2)
  }

  expect theirs.accept(changed, trio()) fails :book_changed
}

test "a tab that's behind can add to the trial pack, unless it had unsaved changes" {
  var theirs = trio()
  theirs.leave_trial(ada)
  var changed = copy theirs
  changed.join_trial([ada])
  expect theirs.accept(changed, trio(), had_unsaved_changes: true) fails :book_changed
  theirs.accept(changed, trio())
  expect theirs == changed
}

fn trio_with_walks() -> Book {
  var book = trio_with_days()
  book.keep_walks(:monday, Arrangement([[bo], [ada, cleo]]))
  book.keep_walks(:friday, Arrangement([[bo, cleo]]))
  book
}

test "a removed dog leaves each day's walks for good, and a walk goes with its last dog" {
  var book = trio_with_walks()
  book.remove_dog(bo)
  expect book.week.arranged[:monday] == Arrangement([[ada, cleo]])
  expect book.week.arranged[:friday] == Arrangement([[cleo]])
  expect book.keep_walks(:monday, Arrangement([[bo]])) fails :unknown_dog
}

test "a book isn't read if its walks have a missing dog, or a dog twice in a day" {
  saved = json.encode(trio_with_walks())
  expect json.try_decode<Book>(saved) == trio_with_walks()
  unsound = each(`[[2],[1,9]]`, `[[2],[1,2]]`, `[[2,2],[1,3]]`, `[[2],[1,3],[2]]`)
  expect json.try_decode<Book>(saved.replace(`[[2],[1,3]]`, unsound)) is none
}

test "a book that was saved before walks could be arranged opens with its days, and no walks" {
  saved = `{"dogs":[[1,{"name":"Ada","breed":"mixed","coat":"golden","note":""}]],`
    + `"bonds":{"recorded":[]},"packs":{},"trial":[],`
    + `"week":{"ticks":[{"day":"friday","dog":1}],"away":[1],"limit":3},"next_id":2,"edition":0}`

  var book = Book()
  book.set_ticks(:friday, [book.add_dog(Dog { name: "Ada" })], true)
  book.set_away(ada, true)
  book.set_limit(3)
  expect json.try_decode<Book>(saved) == book and book.week.arranged.is_empty()
}
