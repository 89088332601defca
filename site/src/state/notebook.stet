// The walker's book, which is kept in the browser. Every change to it is made here, and passed on
// to the history and the chosen packs.
import locale
import router
import storage
import widgets/toasts
import ../rules/book { Book, Refusal }
import ../rules/dog { DogId }
import ../rules/numbering { Numbering }
import ../rules/sample { sample_book }
import ../rules/wording
import ./chosen_packs
import ./history
import ./keeping { keeper }
import ./left_out

pub const book_key = "book"

live book_slot = storage.slot(book_key, sample_book(), area: :unsent, shows_notice: false)

live saved = keeper(
  @book_slot,
  book_key,
  sample_book(),
  // Undoing past another tab's change would erase it.
  on.outside_change: history.clear(),
  on.leave_out: leave_out(value),
)

pub live book = @saved.value

pub live numbering = Numbering {
  edition: @book.edition,
  is_stand_in: @saved.is_standing_in,
  lapses: left_out.lapses,
}

pub live is_unreadable = @saved.is_unreadable
pub live is_book_unsaved = @saved.is_unsaved
pub live has_unsaved_changes = @saved.is_unsaved or chosen_packs.is_unsaved
pub live trial = @book.trial.keys()
pub live trial_flags = @book.trial_flags()

// This lasts until her first change, saved or not. A tab that had read her book before it was
// damaged goes on showing that.
pub live is_sample_standing_in = @saved.is_standing_in and not @saved.is_unsaved

// All the dogs, in alphabetical order.
pub live everyone: List<DogId> = {
  var ids = @book.dogs.keys()
  locale.sort_by(edit ids, id => @book.name_of(id))
  ids
}

// Until a save succeeds, the changes are only in this tab.
task guard_unsaved_changes {
  run while @has_unsaved_changes

  await router.ask_before_leaving("Your latest changes couldn't be saved. Leave anyway?")
}

fn leave_out(unsaved: Book) {
  left_out.add(unsaved, @book)
  chosen_packs.forget_changes()
}

// Returns the book as it was, and the change's answer.
fn save<R: Owned, E>(make_change: pure fn(edit Book) -> R fails E) -> (Book, R) fails E {
  @saved.read_again()
  from = @numbering.for_chosen_packs()
  (before, answer) = @saved.change(newest => (copy newest, make_change(edit newest)))
  chosen_packs.carry(from, before, @numbering.for_chosen_packs(), @book, @is_book_unsaved)
  (before, answer)
}

// `shown` is the book that the walker saw when she decided, and the saved one may be ahead of it.
pub fn change<R: Owned>(shown: Book, make_change: pure fn(edit Book) -> R fails Refusal) -> R
    fails Refusal {
  was_unsaved = @is_book_unsaved
  (before, answer) = save(newest => {
    newest.check_edition(shown.edition)
    var changed = copy newest
    outcome = make_change(edit changed)
    newest.accept(changed, shown, had_unsaved_changes: was_unsaved)
    outcome
  })

  if @book != before { history.record(before) }
  answer
}

// For a change that's offered only when it's allowed, though another tab may have got there first.
pub fn attempt(make_change: pure fn(edit Book) fails Refusal) -> ignorable Bool {
  attempt_on(@book, make_change)
}

// After a question, pass the book that it was about.
pub fn attempt_on(shown: Book, make_change: pure fn(edit Book) fails Refusal) -> ignorable Bool {
  change(shown, make_change) catch why {
    toasts.show(wording.refusal(why), kind: :warning)
    return false
  }

  true
}

// The edition is random, since a count would repeat itself after Undo.
pub fn replace_with(shown: Book, replacement: Book) {
  fresh = replacement.with_edition(Random.below(1 << 48))
  attempt_on(shown, newest => newest = copy fresh)
}

// The saved book, with any change that this tab hasn't heard of yet.
pub fn read_newest() -> Book {
  @saved.read_again()
  @book
}

// Reading again clears the history if there's a change that this tab hasn't heard of yet.
pub fn step_back() {
  var restored = read_newest()
  if history.step_back(edit restored) { turn_to(restored) }
}

pub fn step_forward() {
  var restored = read_newest()
  if history.step_forward(edit restored) { turn_to(restored) }
}

fn turn_to(version: Book) { _ = save(newest => newest.turn_to(version)) }
