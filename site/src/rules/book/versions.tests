import ../examples { ada }

test "a change to the week isn't made to a book that the walker hasn't seen" {
  var theirs = trio()
  _ = theirs.add_dog(Dog { name: "Dot" })
  var changed = copy theirs
  match each(0..4) {
    0 => changed.set_ticks(:monday, [ada], true)
    1 => changed.set_away(ada, true)
    2 => changed.keep_walks(:monday, Arrangement([[ada]]))
    else => changed.set_limit(2)
  }

  expect theirs.accept(changed, trio()) fails :book_changed
}

test "a tab that's behind can add to the trial pack, unless it had unsaved changes" {
  var theirs = trio()
  theirs.leave_trial(ada)
  var changed = copy theirs
  changed.join_trial([ada])
  expect theirs.accept(changed, trio(), had_unsaved_changes: true) fails :book_changed
  theirs.accept(changed, trio())
  expect theirs == changed
}
