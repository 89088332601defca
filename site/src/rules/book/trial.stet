// The trial pack.
part of book

// The dogs that a companion would be joining. An empty trial pack starts from the centered dog.
pub fn Book.party(self, center: DogId?) -> List<DogId> {
  claim every id: DogId {
    result.has(id) == (@trial.has(id) or (@trial.is_empty() and center == id))
  }

  if @trial.is_empty() and center is some(id) { [id] } else { @trial.keys() }
}

pub fn Book.trial_flags(self) -> List<Flag> {
  // The trial pack is never shown as at ease when it isn't.
  claim result.is_empty() == is_at_ease(@bonds, @trial.keys())
  claim every a in @trial {
    every b in @trial {
      a == b
        or harmony.is_listed(@bonds, result, a, b) == not are_at_ease(@bonds, @trial.keys(), a, b)
    }
  }

  harmony.flags(@bonds, @trial.keys())
}

spec fn Book.is_flagged(self, a: DogId, b: DogId) -> Bool {
  harmony.is_listed(@bonds, @trial_flags(), a, b)
}

pub fn Book.trial_quarrels(self) -> List<Flag> { harmony.quarrels(@bonds, @trial.keys()) }

// Adds all of these dogs to the trial pack, or none if that would raise a flag or it has a quarrel.
pub fn Book.join_trial(edit self, joining: [DogId]) {
  // No dog is ever added to a walk with a quarrel in it.
  claim if succeeds { has_no_quarrel(@bonds, @trial.keys()) }

  claim if fails {
    identical(self, old self)
  } else {
    every id in joining {
      @trial.has(id)
        and every other in @trial { id == other or are_at_ease(@bonds, @trial.keys(), id, other) }
    }
  }

  // Nothing else is a reason to refuse. The old members stay, and nobody else comes.
  spec coming = (old @trial).keys() + joining
  claim succeeds
    == (has_no_quarrel(@bonds, (old @trial).keys()) and every id in joining {
      @dogs.has(id)
        and every other in coming { id == other or are_at_ease(@bonds, coming, id, other) }
    })

  claim if succeeds { has_just(@trial, coming) }
  claim identical(self, Book { ..old self, trial: @trial })

  // A group that's at ease, and has the whole trial pack in it, is never turned away.
  claim if is_at_ease(@bonds, joining) and every id in old @trial { joining.has(id) } {
    succeeds == joining.all(id => @dogs.has(id))
  }

  if not joining.all(id => @dogs.has(id)) { fail Refusal.unknown_dog }
  if not @trial_quarrels().is_empty() { fail Refusal.not_at_ease }
  larger = Set.of(@trial.keys() + joining)
  prove every id: DogId { larger.keys().has(id) == (@trial.has(id) or joining.has(id)) }
  if not harmony.are_at_ease_with_all(@bonds, larger.keys(), joining) { fail Refusal.not_at_ease }
  @trial = larger
}

// Adds a companion to the trial pack.
pub fn Book.follow(edit self, center: DogId?, id: DogId) {
  spec party = (old self).party(center)
  claim if not party.has(id) {
    succeeds
      == (@dogs.has(id)
        and has_no_quarrel(@bonds, party)
        and every member in party { @dogs.has(member) and are_at_ease(@bonds, party, member, id) })
  }

  claim if fails { identical(self, old self) } else { has_just(@trial, party + [id]) }
  claim identical(self, Book { ..old self, trial: @trial })

  if @trial.is_empty() and center is some(first) {
    @join_trial([first, id])
  } else {
    @join_trial([id])
  }
}

// Adds every dog that fits. An empty trial pack is built round the centered dog.
pub fn Book.fill_trial(edit self, center: DogId? = none) {
  spec start = (old self).party(center)
  claim succeeds == (old self).are_known_and_at_ease(start)

  // The old members stay, the pack is at ease, and no dog is left out that could have come.
  claim if succeeds {
    is_at_ease(@bonds, @trial.keys()) and every id in start { @trial.has(id) }
  }

  claim if succeeds {
    every id, _ in @dogs { not harmony.is_welcome(@bonds, @trial.keys(), id) }
  }

  claim identical(self, if fails { old self } else { Book { ..old self, trial: @trial } })

  party = @party(center)
  if not harmony.flags(@bonds, party).is_empty() { fail Refusal.not_at_ease }
  fuller = harmony.filled(@bonds, party, @dogs.keys())
  @join_trial(fuller)
  prove every id: DogId { @trial.keys().has(id) == fuller.has(id) }
  prove every id, _ in @dogs { not harmony.is_welcome(@bonds, fuller, id) }
}

// Adds a newcomer that has met everyone on trial, along with any calm dogs that are needed.
pub fn Book.admit_to_trial(edit self, newcomer: DogId) {
  spec coming = joined_pack(old @bonds, (old @trial).keys(), newcomer)
  claim succeeds == (@dogs.has(newcomer) and is_at_ease(@bonds, coming))
  claim if succeeds {
    every id: DogId { @trial.has(id) == coming.has(id) }
  }

  claim identical(self, if fails { old self } else { Book { ..old self, trial: @trial } })

  group = joined_pack(@bonds, @trial.keys(), newcomer)
  prove every id in group { id == newcomer or @dogs.has(id) }
  @join_trial(group)
}

pub fn Book.leave_trial(edit self, id: DogId) {
  claim is_left_from(@trial, old @trial, id)
  claim identical(self, Book { ..old self, trial: @trial })

  // Every pair that relied on it is flagged, and no other pair's flag comes or goes.
  claim every a in @trial {
    every b in @trial {
      a == b
        or @is_flagged(a, b)
          == ((old self).is_flagged(a, b) or @bonds.between(a, b) == :calmed_by(id))
    }
  }

  @trial.retain(member => member != id)
  prove every dog: DogId {
    @trial.keys().has(dog) == ((old @trial).keys().has(dog) and dog != id)
  }

  prove every dog in @trial { @trial.keys().has(dog) }
}

pub fn Book.clear_trial(edit self) {
  claim @trial.is_empty() and identical(self, Book { ..old self, trial: @trial })

  @trial.clear()
}

// Makes an established pack the trial pack, flags and all, so that it can be mended.
pub fn Book.try_pack(edit self, name: Name) {
  claim identical(self, Book { ..old self, trial: @packs.get(name) else old @trial })

  if @packs.get(name) is some(pack) { @trial = pack }
}

// Makes one of a round's walks the trial pack, unless it's no longer at ease.
pub fn Book.try_walk(edit self, dogs: [DogId]) {
  claim succeeds == @are_known_and_at_ease(dogs)
  claim if succeeds { has_just(@trial, dogs) }
  claim identical(self, if fails { old self } else { Book { ..old self, trial: @trial } })

  if not dogs.all(id => @dogs.has(id)) { fail Refusal.unknown_dog }
  if not harmony.flags(@bonds, dogs).is_empty() { fail Refusal.not_at_ease }
  @trial = Set.of(dogs)
}
