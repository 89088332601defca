// The walker's book, which is kept in the browser.
import locale
import router
import storage
import extra/undo
import widgets/toasts
import ../rules/book { Book, Refusal }
import ../rules/dog { DogId }
import ../rules/sample { sample_book }
import ../rules/wording

var history = undo.History<Book>.new(max_steps: 200)

// Undoing past another tab's change would erase it.
live saved = storage.slot("book", sample_book(), area: :unsent, on.outside_change: @history.clear())

pub live book = @saved.value
pub live edition = @book.edition
pub live is_unreadable = @saved.is_unreadable
pub live trial = @book.trial.keys()
pub live trial_flags = @book.trial_flags()
pub live can_undo = @history.can_undo()
pub live can_redo = @history.can_redo()

// All the dogs, in alphabetical order.
pub live everyone: List<DogId> = {
  var ids = @book.dogs.keys()
  locale.sort_by(edit ids, id => @book.name_of(id))
  ids
}

// Until a save succeeds, the changes are only in this tab.
task guard_unsaved_changes {
  run while @saved.has_failed

  await router.ask_before_leaving("Your latest changes couldn't be saved. Leave anyway?")
}

// `shown` is the book that the walker saw when she decided, and the saved one may be ahead of it.
pub fn change<R: Owned>(shown: Book, make_change: pure fn(edit Book) -> R fails Refusal) -> R
    fails Refusal {
  (before, answer) = @saved.change(newest => {
    newest.check_edition(shown.edition)
    var changed = copy newest
    outcome = (copy newest, make_change(edit changed))
    newest.accept(changed, shown)
    outcome
  })

  if @book != before { @history.record(before) }
  answer
}

// For a change that's offered only when it's allowed, though another tab may have got there first.
pub fn attempt(make_change: pure fn(edit Book) fails Refusal) -> ignorable Bool {
  attempt_on(@book, make_change)
}

// After a question, pass the book that it was about.
pub fn attempt_on(shown: Book, make_change: pure fn(edit Book) fails Refusal) -> ignorable Bool {
  change(shown, make_change) catch why {
    toasts.show(wording.refusal(why), kind: :warning)
    return false
  }

  true
}

// The edition is random, since a count would repeat itself after Undo.
pub fn replace_with(shown: Book, replacement: Book) {
  fresh = replacement.with_edition(Random.below(1 << 48))
  attempt_on(shown, newest => newest = copy fresh)
}

// The saved book, with any change that this tab hasn't heard of yet.
pub fn read_newest() -> Book {
  @saved.read_again()
  @book
}

// Reading again clears the history if there's a change that this tab hasn't heard of yet.
pub fn step_back() {
  var restored = read_newest()
  if @history.undo(edit restored) { turn_to(restored) }
}

pub fn step_forward() {
  var restored = read_newest()
  if @history.redo(edit restored) { turn_to(restored) }
}

fn turn_to(version: Book) { @saved.change(newest => newest.turn_to(version)) }
