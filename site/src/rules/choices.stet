// The pack that the walker has chosen for each dog's introductions. These are kept apart from the
// book, so each has to say which book and which dog it was made for.
import json { Json }
import ./book { Book }
import ./dog { DogId, Name }
import ./routes { Destination }

// The sample that stands in for an unreadable book may have that book's edition.
pub data BookMark { edition: Int, is_stand_in: Bool }

// Books from before there were editions all have the same mark, so the dog's name is kept too.
pub data Choice { dog_name: Name, pack: Destination, has_trial_plan: Bool }

// A tab that has missed a replacement can still choose, and mustn't disturb the new book's choices.
pub type Choices { by_book: Map<BookMark, Map<DogId, Choice>> }
pub Choices is Json

pub fn Choices.new() -> Choices { Choices { by_book: Map() } }

fn Choices.made_for(self, mark: BookMark, id: DogId) -> Choice? { @by_book.get(mark)?.get(id) }

pub fn Choices.of(self, mark: BookMark, book: Book, id: DogId) -> Choice? {
  claim every choice: Choice {
    (result == choice)
      == (@made_for(mark, id) == choice
        and book.dogs.has(id)
        and book.dogs[id].name == choice.dog_name)
  }

  choice = try @made_for(mark, id)
  if book.dogs.get(id)?.name == choice.dog_name { choice } else { none }
}

// Choosing the trial pack begins a plan into it, which stays when another pack is chosen.
pub fn Choices.choose(edit self, mark: BookMark, book: Book, id: DogId, pack: Destination) {
  require book.dogs.has(id)
  claim @of(mark, book, id) is some(choice)
    and choice.pack == pack
    and choice.has_trial_plan
      == (pack is :trial or ((old self).of(mark, book, id) is some(last) and last.has_trial_plan))

  // No other dog gets it or loses its own, in this book or any other.
  claim every other_mark: BookMark {
    every other: DogId {
      (other_mark == mark and other == id)
        or @made_for(other_mark, other) == (old self).made_for(other_mark, other)
    }
  }

  has_trial_plan = pack is :trial or @of(mark, book, id)?.has_trial_plan == true
  edit made = @by_book.get_or_insert(mark, Map())
  made[id] = Choice { dog_name: book.dogs[id].name, pack, has_trial_plan }
}

// Keeps up with a change to the book, or with Undo or Redo.
pub fn Choices.carry(edit self, from: BookMark, before: Book, to: BookMark, after: Book) {
  // Replacing the book forgets them all.
  claim from.edition == to.edition or @by_book.is_empty()

  // Otherwise each dog keeps just what it had, even if it's renamed.
  claim from.edition != to.edition or every id, dog in after.dogs {
    if (old self).of(from, before, id) is some(choice) {
      @of(to, after, id) == Choice { ..choice, dog_name: dog.name }
    } else if before.dogs.has(id) {
      @of(to, after, id) is none
    }
  }

  // Nothing passes from another dog or another book, and a new dog has nothing.
  claim every id: DogId {
    if @made_for(to, id) is some(choice) {
      before.has_given_out(id)
        and (old self).made_for(from, id) is some(last)
        and choice == Choice { ..last, dog_name: choice.dog_name }
    }
  }

  made = @by_book.swap_remove(from) else Map()
  @by_book.clear()
  if from.edition != to.edition { return }

  // A removed dog keeps its choice, for Undo. One that was never saved has left its id free.
  kept = made.keys().filter(id => {
    if before.dogs.get(id) is some(dog) {
      dog.name == made[id].dog_name
    } else {
      before.has_given_out(id)
    }
  })

  if not kept.is_empty() {
    @by_book[to] = Map.of(kept, id => (id, made[id].renamed_in(after, id)))
  }
}

fn Choice.renamed_in(self, book: Book, id: DogId) -> Choice {
  Choice { ..self, dog_name: book.dogs.get(id)?.name else @dog_name }
}
