import ../examples { ada, bo, cleo }

test "an away dog is out of every day, and keeps its ticks" {
  var book = trio_with_days()
  expect book.coming_on(:monday) == [ada, bo] and book.coming_on(:sunday) == []
  book.set_away(cleo, false)
  book.set_ticks(:monday, [bo], false)
  expect book.coming_on(:monday) == [ada, cleo] and book.coming_on(:friday) == [bo]
}

test "a renamed dog keeps its days and mark, and a removed one takes them with it" {
  var book = trio_with_days()
  book.change_dog(cleo, Dog { name: "Clio" })
  expect book.week == trio_with_days().week
  book.remove_dog(cleo)
  _ = book.add_dog(Dog { name: "Clio" })
  expect book.week.ticks.size == 3 and book.week.away.is_empty()
  expect book.set_ticks(:monday, [ada, cleo], true) fails :unknown_dog
  expect book.set_away(cleo, true) fails :unknown_dog
}

test "a removed dog leaves each day's walks for good, and a walk goes with its last dog" {
  var book = trio_with_walks()
  book.remove_dog(bo)
  expect book.week.arranged[:monday] == Arrangement([[ada, cleo]])
  expect book.week.arranged[:friday] == Arrangement([[cleo]])
  expect book.keep_walks(:monday, Arrangement([[bo]])) fails :unknown_dog
}
