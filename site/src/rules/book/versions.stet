// One version of the book taking another's place: a replacement, Undo, or a change from a tab that
// may be behind.
part of book

pub fn Book.with_edition(self, edition: Int) -> Book {
  // A backup loses nothing as it's restored.
  claim result.edition == edition and identical(self, Book { ..result, edition: @edition })

  Book { ..self, edition }
}

// Ids that were read from one edition mean other dogs in the next.
pub fn Book.check_edition(self, edition: Int) {
  claim succeeds == (@edition == edition)

  if @edition != edition { fail Refusal.book_replaced }
}

// Takes a change that the walker made while looking at `shown`. If another tab has saved since
// then, she can only add dogs to the book or its trial pack. If her own tab `had_unsaved_changes`,
// she can't add to the trial pack either, since an unsaved dog's id may now be another's.
pub fn Book.accept(edit self, changed: Book, shown: Book, had_unsaved_changes: Bool = false) {
  claim identical(self, if fails { old self } else { changed })
  claim if old self == shown { succeeds }

  // Nothing that she hasn't seen is lost.
  claim if old self != shown {
    @bonds == old @bonds
      and @packs == old @packs
      and @week == old @week
      and every id in old @trial { @trial.has(id) }
      and every id, dog in old @dogs { @dogs.get(id) == dog }
  }

  // No dog that she hasn't seen goes on trial in place of one that was never saved.
  claim if old self != shown and had_unsaved_changes { @trial == old @trial }

  if self != shown {
    may_be_another_dog = had_unsaved_changes and changed.trial != @trial
    if may_be_another_dog or not changed.only_adds_dogs_to(self) { fail Refusal.book_changed }
  }

  self = changed
}

fn Book.only_adds_dogs_to(self, before: Book) -> Bool {
  self != before
    and @edition == before.edition
    and @bonds == before.bonds
    and @packs == before.packs
    and @week == before.week
    and before.dogs.all((id, dog) => @dogs.get(id) == dog)
    and before.trial.all(id => @trial.has(id))
}

// Turns to another version of the book, for Undo or Redo. The ids that were given out stay used.
pub fn Book.turn_to(edit self, version: Book) {
  claim identical(self, Book { ..version, next_id: @next_id }) and @next_id >= old @next_id

  self = Book { ..version, next_id: max(@next_id, version.next_id) }
}
