// All that the walker has written down: her dogs, their bonds and days, her packs and the one on
// trial. This file has the book's fields, and what's always true of them. Each subject has a part
// in book/, and no other code can change a field.
import json { Json }
import unicode { name_key }
import ./arrangement { Arrangement }
import ./bonds { Bond, Bonds, Pair }
import ./dog { Dog, DogId, Name }
import ./harmony { Flag, are_at_ease, has_no_quarrel, is_at_ease }
import ./introductions { joined_pack }
import ./week { Day, Limit, Tick, Week }

part book/dogs, book/trial, book/packs, book/days, book/saved, book/versions, book/proofs

pub type Packs = Map<Name, Set<DogId>>

pub type Refusal =
  | name_taken
  | unknown_dog
  | unknown_pack
  | too_few_dogs
  | not_at_ease
  | book_replaced
  | book_changed
  | dog_changed
  | no_ids_left
  | walk_full
  | no_such_move

// A pack is at ease when it's saved, but a later quarrel or removal can leave it flagged.
pub type Book {
  pub readonly dogs: Map<DogId, Dog>,
  pub readonly bonds: Bonds,
  pub readonly packs: Packs,
  pub readonly trial: Set<DogId>,
  pub readonly week: Week,
  next_id: Int,

  // Every book gives out the same ids, and this tells it from the one that it replaced.
  pub readonly edition: Int,
}
  // Nothing refers to a dog that isn't in the book, and no id is used twice.
  claim every pair, bond in @bonds.recorded { knows_all(@dogs, pair, bond) }
  claim every _, pack in @packs {
    every id in pack { @dogs.has(id) }
  }
  claim every id in @trial { @dogs.has(id) }
  claim every tick in @week.ticks { @dogs.has(tick.dog) }
  claim every id in @week.away { @dogs.has(id) }
  claim every _, mine in @week.arranged { knows_walks(@dogs, mine) }
  claim every id, _ in @dogs { Int(id) < @next_id }

  // A name picks out one dog, or one pack. Removals can leave a pack with one dog, but not with
  // none.
  claim every a, first in @dogs {
    every b, second in @dogs { a == b or name_key(first.name) != name_key(second.name) }
  }
  claim every a, _ in @packs {
    every b, _ in @packs { a == b or name_key(a) != name_key(b) }
  }
  claim every _, pack in @packs { not pack.is_empty() }

pub fn Book.new() -> Book {
  Book {
    dogs: Map(),
    bonds: Bonds(),
    packs: Map(),
    trial: Set(),
    week: Week {},
    next_id: 1,
    edition: 0,
  }
}

fn knows_all(dogs: Map<DogId, Dog>, pair: Pair, bond: Bond) -> Bool {
  if bond is :calmed_by(calmer) and not dogs.has(calmer) { return false }
  dogs.has(pair.first) and dogs.has(pair.second)
}

fn knows_walks(dogs: Map<DogId, Dog>, mine: Arrangement) -> Bool {
  mine.walks.all(walk => walk.all(id => dogs.has(id)))
}

fn is_same_name(a: Str, b: Str) -> Bool { name_key(a) == name_key(b) }

spec fn has_just(pack: Set<DogId>, dogs: [DogId]) -> Bool {
  every id: DogId { pack.has(id) == dogs.has(id) }
}

spec fn is_left_from(rest: Set<DogId>, pack: Set<DogId>, gone: DogId) -> Bool {
  every id: DogId { rest.has(id) == (pack.has(id) and id != gone) }
}

spec fn Book.are_known_and_at_ease(self, dogs: [DogId]) -> Bool {
  is_at_ease(@bonds, dogs) and every id in dogs { @dogs.has(id) }
}
