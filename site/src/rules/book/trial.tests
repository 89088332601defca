import ../examples { ada, bo, cleo }

test "a dog can't join the trial pack without the calm dog that it needs" {
  var book = trio()
  book.clear_trial()
  book.join_trial([ada])
  expect book.join_trial([bo]) fails :not_at_ease
  book.fill_trial()
  expect book.trial.keys() == [ada, cleo, bo]
}

test "a flagged trial pack can't be saved or filled, but its calm dog can come back" {
  var book = trio()
  book.leave_trial(cleo)
  expect book.establish_trial("Noon") fails :not_at_ease
  expect book.fill_trial() fails :not_at_ease
  book.join_trial([cleo])
  book.establish_trial("Noon")
}
