// Adding, changing and removing dogs, and recording how they get along.
part of book

pub fn Book.name_of(self, id: DogId) -> Text { @dogs[id].name }

pub fn Book.dog_named(self, name: Str) -> DogId? {
  @dogs.keys().first_where(id => is_same_name(@dogs[id].name, name))
}

pub fn Book.has_given_out(self, id: DogId) -> Bool { Int(id) < @next_id }

pub fn Book.add_dog(edit self, dog: Dog) -> DogId {
  claim never panics
  claim fails
    == (old @next_id == Int.max_value()
      or any _, other in old @dogs { name_key(other.name) == name_key(dog.name) })
  claim if succeeds { Int(result) == old @next_id and @dogs.get(result) == dog }
  claim every id: DogId {
    Int(id) == old @next_id or @dogs.get(id) == (old @dogs).get(id)
  }

  claim identical(
    self,
    if fails { old self } else { Book { ..old self, dogs: @dogs, next_id: @next_id } },
  )

  // Whatever was kept for an id that had been given out, it isn't this dog's.
  claim if succeeds {
    @has_given_out(result) and not (old self).has_given_out(result)
  }

  // A new dog is a stranger to everyone.
  claim if succeeds {
    every other: DogId { @bonds.between(result, other) is :strangers }
  }

  // It has no days, and isn't away.
  claim if succeeds {
    not @week.away.has(result) and every day: Day { not @week.is_ticked(day, result) }
  }

  if @dog_named(dog.name) is not none { fail Refusal.name_taken }
  id = DogId(@next_id)
  @next_id = @next_id.checked_add(1) else fail Refusal.no_ids_left
  @dogs[id] = dog
  id
}

pub fn Book.change_dog(edit self, id: DogId, dog: Dog) {
  claim succeeds
    == ((old @dogs).has(id) and every other_id, other in old @dogs {
      other_id == id or name_key(other.name) != name_key(dog.name)
    })

  claim if succeeds { @dogs.get(id) == dog }
  claim every other: DogId { other == id or @dogs.get(other) == (old @dogs).get(other) }
  claim identical(self, if fails { old self } else { Book { ..old self, dogs: @dogs } })

  if not @dogs.has(id) { fail Refusal.unknown_dog }
  if @dog_named(dog.name) is some(other) and other != id { fail Refusal.name_taken }
  @dogs[id] = dog
}

// Saves what was changed in a dog's form, and keeps what has changed since it was opened.
pub fn Book.revise_dog(edit self, id: DogId, opened: Dog, typed: Dog) {
  claim if succeeds { @dogs.get(id) == (old @dogs)[id].merged(opened, typed) }

  saved = @dogs.get(id) else fail Refusal.unknown_dog
  revised = saved.merged(opened, typed) else fail Refusal.dog_changed
  @change_dog(id, revised)
}

pub fn Book.remove_dog(edit self, id: DogId) {
  claim not @dogs.has(id)

  // Every pair that relied on it is flagged, and no other two dogs' bond changes.
  claim every pair: Pair {
    if (old @bonds).of(pair) == :calmed_by(id) {
      @bonds.of(pair) is :lost_calmer(_)
    } else {
      pair.has(id) or @bonds.of(pair) == (old @bonds).of(pair)
    }
  }

  // The other dogs stay in the book, in their packs and on trial.
  claim every other: DogId { other == id or @dogs.get(other) == (old @dogs).get(other) }
  claim are_left_from(@packs, old @packs, id)
  claim is_left_from(@trial, old @trial, id)
  claim @next_id == old @next_id and @edition == old @edition

  // It takes its own days and mark with it, and nobody else's.
  claim every tick: Tick {
    @week.ticks.has(tick) == ((old @week).ticks.has(tick) and tick.dog != id)
  }

  claim is_left_from(@week.away, (old @week).away, id) and @week.limit == (old @week).limit

  // It leaves the walks that were arranged, and the other dogs keep theirs.
  claim every day: Day { @week.arranged.has(day) == (old @week).arranged.has(day) }

  claim every day, mine in @week.arranged { mine.is_left_from((old @week).arranged[day], id) }

  dog = @dogs.get(id) else return
  @bonds.forget(id, dog.name)
  @packs = packs_without(@packs, id)
  @trial.retain(member => member != id)
  forget_days(edit @week, id)
  @dogs.retain((other, _) => other != id)
  prove every day, mine in @week.arranged { knows_walks(@dogs, mine) } by {
    walks_stay_known(@dogs, old @dogs, mine, (old @week).arranged[day], id)
  }
}

pub fn Book.record(edit self, pair: Pair, bond: Bond) {
  require bond.suits(pair)
  claim succeeds == every id: DogId {
    if pair.has(id) or bond == :calmed_by(id) { @dogs.has(id) }
  }

  claim identical(self, if fails { old self } else { Book { ..old self, bonds: @bonds } })
  claim if succeeds { @bonds.of(pair) == bond }
  claim every other: Pair { other == pair or @bonds.of(other) == (old @bonds).of(other) }

  if not knows_all(@dogs, pair, bond) { fail Refusal.unknown_dog }
  @bonds.record(pair, bond)
}
