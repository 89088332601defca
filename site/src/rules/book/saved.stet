// A book as it's saved or backed up, and the test that it has to pass to be read again.
part of book

pub Book is Json

// A book as it's saved, or as someone may have edited it.
data Pages {
  dogs: Map<DogId, Dog>,
  bonds: Bonds,
  packs: Packs,
  trial: Set<DogId>,
  week: Week = Week {},
  next_id: Int,
  edition: Int = 0,
}

// Testing the claims as they're written would compare every two names, each time that a book is
// read.
pub Book is StandIn {
  fn stand_in(self) -> Pages {
    Pages {
      dogs: @dogs,
      bonds: @bonds,
      packs: @packs,
      trial: @trial,
      week: @week,
      next_id: @next_id,
      edition: @edition,
    }
  }

  fn from_stand_in(take pages: Pages) -> Book? {
    Pages { dogs, bonds, packs, trial, week, next_id, edition } = take pages
    is_sound = bonds.recorded.all((pair, bond) => knows_all(dogs, pair, bond))
      and packs.all((_, pack) => not pack.is_empty() and pack.all(id => dogs.has(id)))
      and trial.all(id => dogs.has(id))
      and week.ticks.all(tick => dogs.has(tick.dog))
      and week.away.all(id => dogs.has(id))
      and week.arranged.all((_, mine) => knows_walks(dogs, mine))
      and dogs.all((id, _) => Int(id) < next_id)
      and are_all_different(dogs.values().map(dog => dog.name))
      and are_all_different(packs.keys())
    if is_sound { Book { dogs, bonds, packs, trial, week, next_id, edition } } else { none }
  }
}

pub proof fn no_sound_book_is_turned_away(book: Book) {
  claim Book.from_stand_in(book.stand_in()) is some(opened) and identical(opened, book)
}

pub proof fn no_book_is_mended_on_its_way_in(pages: Pages) {
  claim if Book.from_stand_in(pages) is some(opened) { identical(opened.stand_in(), pages) }
}

fn are_all_different(names: [Name]) -> Bool {
  claim result == every i in 0..names.size {
    every j in 0..i { name_key(names[i]) != name_key(names[j]) }
  }

  var seen = Set<Text>()
  for done, name in names {
    invariant every key in seen {
      any i in 0..done { name_key(names[i]) == key }
    }

    if not seen.add(name_key(name)) { return false }
  }

  true
}
