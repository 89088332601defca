// The established packs.
part of book

pub fn Book.pack_named(self, name: Str) -> Name? {
  @packs.keys().first_where(other => is_same_name(other, name))
}

// The dogs that aren't in any established pack.
pub fn Book.newcomers(self) -> List<DogId> {
  claim every id: DogId {
    result.has(id) == (@dogs.has(id) and every _, pack in @packs { not pack.has(id) })
  }

  @dogs.keys().filter(id => not @packs.any((_, pack) => pack.has(id)))
}

pub fn Book.establish_trial(edit self, name: Name) {
  claim succeeds == (@trial.size >= 2 and is_at_ease(@bonds, @trial.keys()))
  claim if succeeds { are_saved_in(@packs, old @packs, name, @trial.keys()) }
  claim identical(self, if fails { old self } else { Book { ..old self, packs: @packs } })

  @establish(name, @trial.keys())
}

// Saves a pack, in place of any that has the same name.
pub fn Book.establish(edit self, name: Name, dogs: [DogId]) {
  claim succeeds == (dogs.size >= 2 and @are_known_and_at_ease(dogs))
  claim if succeeds { are_saved_in(@packs, old @packs, name, dogs) }
  claim identical(self, if fails { old self } else { Book { ..old self, packs: @packs } })

  if dogs.size < 2 { fail Refusal.too_few_dogs }
  if not dogs.all(id => @dogs.has(id)) { fail Refusal.unknown_dog }
  if not harmony.flags(@bonds, dogs).is_empty() { fail Refusal.not_at_ease }
  title = @pack_named(name) else name
  @packs[title] = Set.of(dogs)
}

// The pack with this name has just these dogs, and keeps its old spelling. No other pack changes.
spec fn are_saved_in(packs: Packs, before: Packs, name: Name, dogs: [DogId]) -> Bool {
  is_new = every title, _ in before { name_key(title) != name_key(name) }
  every title: Name {
    if (before.has(title) and name_key(title) == name_key(name)) or (is_new and title == name) {
      packs.has(title) and has_just(packs[title], dogs)
    } else {
      identical(packs.get(title), before.get(title))
    }
  }
}

// Adds a newcomer that has met everyone to a pack, along with any calm dogs that are needed.
pub fn Book.admit(edit self, name: Name, newcomer: DogId) {
  claim (old @packs).has(name) or fails
  claim if (old @packs).get(name) is some(members) and not members.has(newcomer) {
    succeeds
      == (@dogs.has(newcomer) and is_at_ease(@bonds, joined_pack(@bonds, members.keys(), newcomer)))
  }

  claim if succeeds and (old @packs).get(name) is some(members) {
    @packs.has(name) and has_just(@packs[name], joined_pack(@bonds, members.keys(), newcomer))
  }

  // No other pack changes, and nor does anything else.
  claim every other: Name {
    other == name or identical(@packs.get(other), (old @packs).get(other))
  }

  claim identical(self, if fails { old self } else { Book { ..old self, packs: @packs } })

  pack = @packs.get(name) else fail Refusal.unknown_pack
  group = joined_pack(@bonds, pack.keys(), newcomer)
  prove every id in group { id == newcomer or @dogs.has(id) }
  @establish(name, group)
}

pub fn Book.disband(edit self, name: Name) {
  claim not @packs.has(name) and identical(self, Book { ..old self, packs: @packs })
  claim every other: Name {
    other == name or identical(@packs.get(other), (old @packs).get(other))
  }

  @packs.retain((other, _) => other != name)
}

// A pack goes with its last dog.
fn packs_without(packs: Packs, id: DogId) -> Packs {
  claim are_left_from(result, packs, id)

  var kept = Packs()
  for name, pack in packs {
    invariant every title, rest in kept {
      packs.has(title) and not rest.is_empty() and is_left_from(rest, packs[title], id)
    }

    rest = pack.filter(member => member != id)
    if not rest.is_empty() { kept[name] = rest }
  }

  kept
}

spec fn are_left_from(kept: Packs, packs: Packs, gone: DogId) -> Bool {
  are_all_old = every name, rest in kept {
    packs.has(name) and not rest.is_empty() and is_left_from(rest, packs[name], gone)
  }

  are_all_old and every name, pack in packs {
    kept.has(name) or every id in pack { id == gone }
  }
}
