import json
import ../examples { ada, bo, cleo }

test "a book reads back, unless it refers to a dog that it doesn't have" {
  saved = json.encode(trio())
  expect json.try_decode<Book>(saved) == trio()
  expect json.try_decode<Book>(saved.replace(`"calmed_by":3`, `"calmed_by":9`)) is none
  expect json.try_decode<Book>(saved.replace(`"trial":[1`, `"trial":[9`)) is none
  expect json.try_decode<Book>(`{}`) is none
}

test "a book isn't read if two dogs or two packs share a name, or a pack has no dogs" {
  var book = trio()
  book.change_dog(cleo, Dog { name: "Ñoqui" })
  book.establish("Noon", [bo, cleo])
  saved = json.encode(book)
  expect json.try_decode<Book>(saved) == book
  (sound, unsound) = each(
    (`"Bo"`, `"Ada"`),
    (`"Bo"`, `" ADA "`),
    (`"Ada"`, "\"n\u{303}oqui\""),
    (`"Bo"`, `" "`),
    (`"Noon"`, `"Morning"`),
    (`"Noon"`, `"morning"`),
    (`"Noon"`, `" "`),
    (`"Noon":[2,3]`, `"Noon":[]`),
    (`"Noon":[2,3]`, `"Noon":[2,9]`),
    (`"next_id":4`, `"next_id":3`),
  )
  expect json.try_decode<Book>(saved.replace(sound, unsound)) is none
}

test "a book reads back with a flagged pack, a pack of one, or names that differ by an accent" {
  var book = trio()
  book.change_dog(bo, Dog { name: "Adá" })
  book.establish("Ada", [bo, cleo])
  book.remove_dog(cleo)
  expect book.packs["Ada"].keys() == [bo]
  expect json.try_decode<Book>(json.encode(book)) == book
}

test "a book isn't read with a limit out of range, or a tick or mark for a missing dog" {
  saved = json.encode(trio_with_days())
  expect json.try_decode<Book>(saved) == trio_with_days()
  (sound, unsound) = each(
    (`"limit":3`, `"limit":0`),
    (`"limit":3`, `"limit":21`),
    (`"limit":3`, `"limit":2.5`),
    (`"dog":1`, `"dog":9`),
    (`"away":[3]`, `"away":[9]`),
    (`"friday"`, `"someday"`),
  )
  expect json.try_decode<Book>(saved.replace(sound, unsound)) is none
}

test "a book isn't read if its walks have a missing dog, or a dog twice in a day" {
  saved = json.encode(trio_with_walks())
  expect json.try_decode<Book>(saved) == trio_with_walks()
  unsound = each(`[[2],[1,9]]`, `[[2],[1,2]]`, `[[2,2],[1,3]]`, `[[2],[1,3],[2]]`)
  expect json.try_decode<Book>(saved.replace(`[[2],[1,3]]`, unsound)) is none
}

test "a book that the first release saved still opens" {
  saved = `{"dogs":[[1,{"name":"Ada","breed":"mixed","coat":"golden","note":""}],`
    + `[2,{"name":"Bo","breed":"mixed","coat":"golden","note":""}],`
    + `[3,{"name":"Cleo","breed":"mixed","coat":"golden","note":""}],`
    + `[4,{"name":"Dot","breed":"pug","coat":"black","note":"Shy"}]],`
    + `"bonds":{"recorded":[[{"first":1,"second":2},{"calmed_by":3}],`
    + `[{"first":1,"second":3},"friends"],[{"first":2,"second":3},"friends"],`
    + `[{"first":1,"second":4},"quarrel"]]},`
    + `"packs":{"Morning":[1,2,3]},"trial":[2,3],"next_id":5}`

  var book = trio()
  dot = book.add_dog(Dog { name: "Dot", breed: :pug, coat: :black, note: "Shy" })
  book.record(Pair(ada, dot), :quarrel)
  book.leave_trial(ada)
  expect json.try_decode<Book>(saved) == book
  expect book.week.ticks.is_empty() and book.week.away.is_empty() and book.week.limit == 8
}

test "a book that was saved before walks could be arranged opens with its days, and no walks" {
  saved = `{"dogs":[[1,{"name":"Ada","breed":"mixed","coat":"golden","note":""}]],`
    + `"bonds":{"recorded":[]},"packs":{},"trial":[],`
    + `"week":{"ticks":[{"day":"friday","dog":1}],"away":[1],"limit":3},"next_id":2,"edition":0}`

  var book = Book()
  book.set_ticks(:friday, [book.add_dog(Dog { name: "Ada" })], true)
  book.set_away(ada, true)
  book.set_limit(3)
  expect json.try_decode<Book>(saved) == book and book.week.arranged.is_empty()
}
