// The walker's book, which is kept in the browser.
import locale
import storage
import widgets/toasts
import ../rules/book { Book, Refusal }
import ../rules/dog { DogId }
import ../rules/sample { sample_book }
import ../rules/wording

live saved = storage.slot("book", sample_book(), area: :unsent)

pub live book = @saved.value
pub live trial = @book.trial.keys()

// All the dogs, in alphabetical order.
pub live everyone: List<DogId> = {
  var ids = @book.dogs.keys()
  locale.sort_by(edit ids, id => @book.name_of(id))
  ids
}

pub fn change<R: Owned>(make_change: pure fn(edit Book) -> R fails Refusal) -> R fails Refusal {
  @saved.change(make_change)
}

// For a change that's offered only when it's allowed, though another tab may have got there first.
pub fn attempt(make_change: pure fn(edit Book) fails Refusal) -> ignorable Bool {
  change(make_change) catch why {
    toasts.show(wording.refusal(why), kind: :warning)
    return false
  }

  true
}
