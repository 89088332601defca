// The walker's book and the packs that she has chosen for its dogs, which are kept in the browser.
import locale
import router
import storage
import extra/undo
import widgets/toasts
import ../rules/book { Book, Refusal }
import ../rules/choices { Choice, Choices }
import ../rules/dog { DogId }
import ../rules/numbering { Numbering }
import ../rules/routes { Destination }
import ../rules/sample { sample_book }
import ../rules/wording
import ./keeping { keeper }
import ./left_out

pub const book_key = "book"
const choices_key = "choices"
const plans_left_out = "Another tab's plans have replaced your unsaved ones."

var history = undo.History<Book>.new(max_steps: 200)

live book_slot = storage.slot(book_key, sample_book(), area: :unsent, shows_notice: false)

live saved = keeper(
  @book_slot,
  book_key,
  sample_book(),
  // Undoing past another tab's change would erase it.
  on.outside_change: @history.clear(),
  on.leave_out: leave_out(value),
)

// These have their own slot, so that choosing is no change to the book.
live choices_slot = storage.slot(choices_key, Choices(), area: :unsent, shows_notice: false)

live saved_choices = keeper(
  @choices_slot,
  choices_key,
  Choices(),
  on.leave_out: toasts.show(plans_left_out, kind: :warning, duration: 0s),
)

live mark = @numbering.for_chosen_packs()

pub live book = @saved.value

pub live numbering = Numbering {
  edition: @book.edition,
  is_stand_in: @saved.is_standing_in,
  lapses: left_out.lapses,
}

pub live is_unreadable = @saved.is_unreadable
pub live is_book_unsaved = @saved.is_unsaved
pub live has_unsaved_changes = @saved.is_unsaved or @saved_choices.is_unsaved
pub live trial = @book.trial.keys()
pub live trial_flags = @book.trial_flags()
pub live can_undo = @history.can_undo()
pub live can_redo = @history.can_redo()

// This lasts until her first change, saved or not. A tab that had read her book before it was
// damaged goes on showing that.
pub live is_sample_standing_in = @saved.is_standing_in and not @saved.is_unsaved

// All the dogs, in alphabetical order.
pub live everyone: List<DogId> = {
  var ids = @book.dogs.keys()
  locale.sort_by(edit ids, id => @book.name_of(id))
  ids
}

// Until a save succeeds, the changes are only in this tab.
task guard_unsaved_changes {
  run while @has_unsaved_changes

  await router.ask_before_leaving("Your latest changes couldn't be saved. Leave anyway?")
}

fn leave_out(unsaved: Book) {
  left_out.add(unsaved, @book)
  @saved_choices.forget_changes()
}

pub fn choice_for(id: DogId) -> Choice? { @saved_choices.value.of(@mark, @book, id) }

pub fn choose(id: DogId, pack: Destination) {
  (shown_mark, shown) = (@mark, @book)

  // Choices that have followed an unsaved book wait for it, as they do in `save`.
  @saved_choices.change(
    newest => newest.choose(shown_mark, shown, id, pack),
    is_held: @is_book_unsaved and @saved_choices.is_unsaved,
  )
}

// Every change to the book is saved here, so that the choices keep up with it. Returns the book as
// it was, and the change's answer.
fn save<R: Owned, E>(make_change: pure fn(edit Book) -> R fails E) -> (Book, R) fails E {
  @saved.read_again()
  from = copy @mark
  (before, answer) = @saved.change(newest => (copy newest, make_change(edit newest)))
  (to, after) = (@mark, @book)

  // The saved choices belong to the saved book, so they wait until this one is saved.
  @saved_choices.change(newest => newest.carry(from, before, to, after), is_held: @is_book_unsaved)
  (before, answer)
}

// `shown` is the book that the walker saw when she decided, and the saved one may be ahead of it.
pub fn change<R: Owned>(shown: Book, make_change: pure fn(edit Book) -> R fails Refusal) -> R
    fails Refusal {
  was_unsaved = @is_book_unsaved
  (before, answer) = save(newest => {
    newest.check_edition(shown.edition)
    var changed = copy newest
    outcome = make_change(edit changed)
    newest.accept(changed, shown, had_unsaved_changes: was_unsaved)
    outcome
  })

  if @book != before { @history.record(before) }
  answer
}

// For a change that's offered only when it's allowed, though another tab may have got there first.
pub fn attempt(make_change: pure fn(edit Book) fails Refusal) -> ignorable Bool {
  attempt_on(@book, make_change)
}

// After a question, pass the book that it was about.
pub fn attempt_on(shown: Book, make_change: pure fn(edit Book) fails Refusal) -> ignorable Bool {
  change(shown, make_change) catch why {
    toasts.show(wording.refusal(why), kind: :warning)
    return false
  }

  true
}

// The edition is random, since a count would repeat itself after Undo.
pub fn replace_with(shown: Book, replacement: Book) {
  fresh = replacement.with_edition(Random.below(1 << 48))
  attempt_on(shown, newest => newest = copy fresh)
}

// The saved book, with any change that this tab hasn't heard of yet.
pub fn read_newest() -> Book {
  @saved.read_again()
  @book
}

// Reading again clears the history if there's a change that this tab hasn't heard of yet.
pub fn step_back() {
  var restored = read_newest()
  if @history.undo(edit restored) { turn_to(restored) }
}

pub fn step_forward() {
  var restored = read_newest()
  if @history.redo(edit restored) { turn_to(restored) }
}

fn turn_to(version: Book) { _ = save(newest => newest.turn_to(version)) }
