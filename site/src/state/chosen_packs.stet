// The pack that the walker has chosen for each dog. These are kept in the browser under their own
// key, so that choosing is no change to the book.
import storage
import widgets/toasts
import ../rules/book { Book }
import ../rules/choices { BookMark, Choice, Choices }
import ../rules/dog { DogId }
import ../rules/routes { Destination }
import ./keeping { keeper }

const choices_key = "choices"
const plans_left_out = "Another tab's plans have replaced your unsaved ones."

live slot = storage.slot(choices_key, Choices(), area: :unsent, shows_notice: false)

live saved = keeper(
  @slot,
  choices_key,
  Choices(),
  on.leave_out: toasts.show(plans_left_out, kind: :warning, duration: 0s),
)

pub live is_unsaved = @saved.is_unsaved

pub fn of(mark: BookMark, book: Book, id: DogId) -> Choice? { @saved.value.of(mark, book, id) }

pub fn choose(mark: BookMark, book: Book, id: DogId, pack: Destination, is_book_unsaved: Bool) {
  // Choices that have followed an unsaved book wait for it, as they do in `carry`.
  @saved.change(
    newest => newest.choose(mark, book, id, pack),
    is_held: is_book_unsaved and @is_unsaved,
  )
}

// Keeps up with a change to the book.
pub fn carry(from: BookMark, before: Book, to: BookMark, after: Book, is_book_unsaved: Bool) {
  // The saved choices belong to the saved book, so they wait until this one is saved.
  @saved.change(newest => newest.carry(from, before, to, after), is_held: is_book_unsaved)
}

pub fn forget_changes() { @saved.forget_changes() }
