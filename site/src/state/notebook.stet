// The walker's book, which is kept in the browser.
import locale
import storage
import ../rules/dog { DogId }
import ../rules/sample { sample_book }

live saved = storage.slot("book", sample_book(), area: :unsent)

pub live book = @saved.value
pub live trial = @book.trial.keys()

// All the dogs, in alphabetical order.
pub live everyone: List<DogId> = {
  var ids = @book.dogs.keys()
  locale.sort_by(edit ids, id => @book.name_of(id))
  ids
}
