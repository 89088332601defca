// All that the walker has written down: her dogs, their bonds and days, her packs and the one on
// trial.
import json { Json }
import unicode { name_key }
import ./arrangement { Arrangement }
import ./bonds { Bond, Bonds, Pair }
import ./dog { Dog, DogId, Name }
import ./harmony { Flag, are_at_ease, has_no_quarrel, is_harmonious }
import ./introductions { joined_pack }
import ./week { Day, Limit, Tick, Week }

pub type Packs = Map<Name, Set<DogId>>

pub type Refusal =
  | name_taken
  | unknown_dog
  | unknown_pack
  | too_few_dogs
  | not_at_ease
  | book_replaced
  | book_changed
  | dog_changed
  | no_ids_left
  | walk_full
  | no_such_move

// A pack is at ease when it's saved, but a later quarrel or removal can leave it flagged.
pub type Book {
  pub readonly dogs: Map<DogId, Dog>,
  pub readonly bonds: Bonds,
  pub readonly packs: Packs,
  pub readonly trial: Set<DogId>,
  pub readonly week: Week,
  next_id: Int,

  // Every book gives out the same ids, and this tells it from the one that it replaced.
  pub readonly edition: Int,
}
  // Nothing refers to a dog that isn't in the book, and no id is used twice.
  claim every pair, bond in @bonds.recorded { knows_all(@dogs, pair, bond) }
  claim every _, pack in @packs {
    every id in pack { @dogs.has(id) }
  }
  claim every id in @trial { @dogs.has(id) }
  claim every tick in @week.ticks { @dogs.has(tick.dog) }
  claim every id in @week.away { @dogs.has(id) }
  claim every _, mine in @week.arranged { knows_walks(@dogs, mine) }
  claim every id, _ in @dogs { Int(id) < @next_id }

  // A name picks out one dog, or one pack. Removals can leave a pack with one dog, but not with
  // none.
  claim every a, first in @dogs {
    every b, second in @dogs { a == b or name_key(first.name) != name_key(second.name) }
  }
  claim every a, _ in @packs {
    every b, _ in @packs { a == b or name_key(a) != name_key(b) }
  }
  claim every _, pack in @packs { not pack.is_empty() }

pub Book is Json

// A book as it's saved, or as someone may have edited it.
data Pages {
  dogs: Map<DogId, Dog>,
  bonds: Bonds,
  packs: Packs,
  trial: Set<DogId>,
  week: Week = Week {},
  next_id: Int,
  edition: Int = 0,
}

// Testing the claims as they're written would compare every two names, each time that a book is
// read.
pub Book is StandIn {
  fn stand_in(self) -> Pages {
    Pages {
      dogs: @dogs,
      bonds: @bonds,
      packs: @packs,
      trial: @trial,
      week: @week,
      next_id: @next_id,
      edition: @edition,
    }
  }

  fn from_stand_in(take pages: Pages) -> Book? {
    Pages { dogs, bonds, packs, trial, week, next_id, edition } = take pages
    is_sound = bonds.recorded.all((pair, bond) => knows_all(dogs, pair, bond))
      and packs.all((_, pack) => not pack.is_empty() and pack.all(id => dogs.has(id)))
      and trial.all(id => dogs.has(id))
      and week.ticks.all(tick => dogs.has(tick.dog))
      and week.away.all(id => dogs.has(id))
      and week.arranged.all((_, mine) => knows_walks(dogs, mine))
      and dogs.all((id, _) => Int(id) < next_id)
      and are_all_different(dogs.values().map(dog => dog.name))
      and are_all_different(packs.keys())
    if is_sound { Book { dogs, bonds, packs, trial, week, next_id, edition } } else { none }
  }
}

pub proof fn no_sound_book_is_turned_away(book: Book) {
  claim Book.from_stand_in(book.stand_in()) is some(opened) and identical(opened, book)
}

pub proof fn no_book_is_mended_on_its_way_in(pages: Pages) {
  claim if Book.from_stand_in(pages) is some(opened) { identical(opened.stand_in(), pages) }
}

fn knows_all(dogs: Map<DogId, Dog>, pair: Pair, bond: Bond) -> Bool {
  if bond is :calmed_by(calmer) and not dogs.has(calmer) { return false }
  dogs.has(pair.first) and dogs.has(pair.second)
}

fn knows_walks(dogs: Map<DogId, Dog>, mine: Arrangement) -> Bool {
  mine.walks.all(walk => walk.all(id => dogs.has(id)))
}

pub fn Book.new() -> Book {
  Book {
    dogs: Map(),
    bonds: Bonds(),
    packs: Map(),
    trial: Set(),
    week: Week {},
    next_id: 1,
    edition: 0,
  }
}

pub fn Book.with_edition(self, edition: Int) -> Book {
  // A backup loses nothing as it's restored.
  claim result.edition == edition and identical(self, Book { ..result, edition: @edition })

  Book { ..self, edition }
}

// Ids that were read from one edition mean other dogs in the next.
pub fn Book.check_edition(self, edition: Int) {
  claim succeeds == (@edition == edition)

  if @edition != edition { fail Refusal.book_replaced }
}

// Takes a change that the walker made while looking at `shown`. If another tab has saved since
// then, she can only add dogs to the book or its trial pack. If her own tab `had_unsaved_changes`,
// she can't add to the trial pack either, since an unsaved dog's id may now be another's.
pub fn Book.accept(edit self, changed: Book, shown: Book, had_unsaved_changes: Bool = false) {
  claim identical(self, if fails { old self } else { changed })
  claim if old self == shown { succeeds }

  // Nothing that she hasn't seen is lost.
  claim if old self != shown {
    @bonds == old @bonds
      and @packs == old @packs
      and @week == old @week
      and every id in old @trial { @trial.has(id) }
      and every id, dog in old @dogs { @dogs.get(id) == dog }
  }

  // No dog that she hasn't seen goes on trial in place of one that was never saved.
  claim if old self != shown and had_unsaved_changes { @trial == old @trial }

  if self != shown {
    may_be_another_dog = had_unsaved_changes and changed.trial != @trial
    if may_be_another_dog or not changed.only_adds_dogs_to(self) { fail Refusal.book_changed }
  }

  self = changed
}

fn Book.only_adds_dogs_to(self, before: Book) -> Bool {
  self != before
    and @edition == before.edition
    and @bonds == before.bonds
    and @packs == before.packs
    and @week == before.week
    and before.dogs.all((id, dog) => @dogs.get(id) == dog)
    and before.trial.all(id => @trial.has(id))
}

// Turns to another version of the book, for Undo or Redo. The ids that were given out stay used.
pub fn Book.turn_to(edit self, version: Book) {
  claim identical(self, Book { ..version, next_id: @next_id }) and @next_id >= old @next_id

  self = Book { ..version, next_id: max(@next_id, version.next_id) }
}

pub fn Book.has_given_out(self, id: DogId) -> Bool { Int(id) < @next_id }

pub fn Book.name_of(self, id: DogId) -> Text { @dogs[id].name }

pub fn Book.dog_named(self, name: Str) -> DogId? {
  @dogs.keys().first_where(id => is_same_name(@dogs[id].name, name))
}

pub fn Book.pack_named(self, name: Str) -> Name? {
  @packs.keys().first_where(other => is_same_name(other, name))
}

fn is_same_name(a: Str, b: Str) -> Bool { name_key(a) == name_key(b) }

fn are_all_different(names: [Name]) -> Bool {
  claim result == every i in 0..names.size {
    every j in 0..i { name_key(names[i]) != name_key(names[j]) }
  }

  var seen = Set<Text>()
  for done, name in names {
    invariant every key in seen {
      any i in 0..done { name_key(names[i]) == key }
    }

    if not seen.add(name_key(name)) { return false }
  }

  true
}

// The dogs that aren't in any established pack.
pub fn Book.newcomers(self) -> List<DogId> {
  claim every id: DogId {
    result.has(id) == (@dogs.has(id) and every _, pack in @packs { not pack.has(id) })
  }

  @dogs.keys().filter(id => not @packs.any((_, pack) => pack.has(id)))
}

pub fn Book.add_dog(edit self, dog: Dog) -> DogId {
  claim never panics
  claim fails
    == (old @next_id == Int.max_value()
      or any _, other in old @dogs { name_key(other.name) == name_key(dog.name) })
  claim if succeeds { Int(result) == old @next_id and @dogs.get(result) == dog }
  claim every id: DogId {
    Int(id) == old @next_id or @dogs.get(id) == (old @dogs).get(id)
  }

  claim identical(
    self,
    if fails { old self } else { Book { ..old self, dogs: @dogs, next_id: @next_id } },
  )

  // Whatever was kept for an id that had been given out, it isn't this dog's.
  claim if succeeds {
    @has_given_out(result) and not (old self).has_given_out(result)
  }

  // A new dog is a stranger to everyone.
  claim if succeeds {
    every other: DogId { @bonds.between(result, other) is :strangers }
  }

  // It has no days, and isn't away.
  claim if succeeds {
    not @week.away.has(result) and every day: Day { not @week.is_ticked(day, result) }
  }

  if @dog_named(dog.name) is not none { fail Refusal.name_taken }
  id = DogId(@next_id)
  @next_id = @next_id.checked_add(1) else fail Refusal.no_ids_left
  @dogs[id] = dog
  id
}

pub fn Book.change_dog(edit self, id: DogId, dog: Dog) {
  claim succeeds
    == ((old @dogs).has(id) and every other_id, other in old @dogs {
      other_id == id or name_key(other.name) != name_key(dog.name)
    })

  claim if succeeds { @dogs.get(id) == dog }
  claim every other: DogId { other == id or @dogs.get(other) == (old @dogs).get(other) }
  claim identical(self, if fails { old self } else { Book { ..old self, dogs: @dogs } })

  if not @dogs.has(id) { fail Refusal.unknown_dog }
  if @dog_named(dog.name) is some(other) and other != id { fail Refusal.name_taken }
  @dogs[id] = dog
}

// Saves what was changed in a dog's form, and keeps what has changed since it was opened.
pub fn Book.revise_dog(edit self, id: DogId, opened: Dog, typed: Dog) {
  claim if succeeds { @dogs.get(id) == (old @dogs)[id].merged(opened, typed) }

  saved = @dogs.get(id) else fail Refusal.unknown_dog
  revised = saved.merged(opened, typed) else fail Refusal.dog_changed
  @change_dog(id, revised)
}

pub fn Book.remove_dog(edit self, id: DogId) {
  claim not @dogs.has(id)

  // Every pair that relied on it is flagged, and no other two dogs' bond changes.
  claim every pair: Pair {
    if (old @bonds).of(pair) == :calmed_by(id) {
      @bonds.of(pair) is :lost_calmer(_)
    } else {
      pair.has(id) or @bonds.of(pair) == (old @bonds).of(pair)
    }
  }

  // The other dogs stay in the book, in their packs and on trial.
  claim every other: DogId { other == id or @dogs.get(other) == (old @dogs).get(other) }
  claim are_left_from(@packs, old @packs, id)
  claim is_left_from(@trial, old @trial, id)
  claim @next_id == old @next_id and @edition == old @edition

  // It takes its own days and mark with it, and nobody else's.
  claim every tick: Tick {
    @week.ticks.has(tick) == ((old @week).ticks.has(tick) and tick.dog != id)
  }

  claim is_left_from(@week.away, (old @week).away, id) and @week.limit == (old @week).limit

  // It leaves the walks that were arranged, and the other dogs keep theirs.
  claim every day: Day { @week.arranged.has(day) == (old @week).arranged.has(day) }

  claim every day, mine in @week.arranged { mine.is_left_from((old @week).arranged[day], id) }

  dog = @dogs.get(id) else return
  @bonds.forget(id, dog.name)
  @packs = packs_without(@packs, id)
  @trial.retain(member => member != id)
  @week.forget(id)
  @dogs.retain((other, _) => other != id)
  prove every day, mine in @week.arranged { knows_walks(@dogs, mine) } by {
    walks_stay_known(@dogs, old @dogs, mine, (old @week).arranged[day], id)
  }
}

proof fn walks_stay_known(
  kept: Map<DogId, Dog>,
  dogs: Map<DogId, Dog>,
  rest: Arrangement,
  mine: Arrangement,
  gone: DogId,
) {
  require knows_walks(dogs, mine) and rest.is_left_from(mine, gone)
  require every id, _ in dogs { id == gone or kept.has(id) }
  claim knows_walks(kept, rest)

  prove every id: DogId { kept.has(id) or not rest.joins(id, id) }
}

// A pack goes with its last dog.
fn packs_without(packs: Packs, id: DogId) -> Packs {
  claim are_left_from(result, packs, id)

  var kept = Packs()
  for name, pack in packs {
    invariant every title, rest in kept {
      packs.has(title) and not rest.is_empty() and is_left_from(rest, packs[title], id)
    }

    rest = pack.filter(member => member != id)
    if not rest.is_empty() { kept[name] = rest }
  }

  kept
}

spec fn are_left_from(kept: Packs, packs: Packs, gone: DogId) -> Bool {
  are_all_old = every name, rest in kept {
    packs.has(name) and not rest.is_empty() and is_left_from(rest, packs[name], gone)
  }

  are_all_old and every name, pack in packs {
    kept.has(name) or every id in pack { id == gone }
  }
}

spec fn is_left_from(rest: Set<DogId>, pack: Set<DogId>, gone: DogId) -> Bool {
  every id: DogId { rest.has(id) == (pack.has(id) and id != gone) }
}

pub fn Book.record(edit self, pair: Pair, bond: Bond) {
  require bond.suits(pair)
  claim succeeds == every id: DogId {
    if pair.has(id) or bond == :calmed_by(id) { @dogs.has(id) }
  }

  claim identical(self, if fails { old self } else { Book { ..old self, bonds: @bonds } })
  claim if succeeds { @bonds.of(pair) == bond }
  claim every other: Pair { other == pair or @bonds.of(other) == (old @bonds).of(other) }

  if not knows_all(@dogs, pair, bond) { fail Refusal.unknown_dog }
  @bonds.record(pair, bond)
}

// Adds all of these dogs to the trial pack, or none if that would raise a flag or it has a quarrel.
pub fn Book.join_trial(edit self, joining: [DogId]) {
  // No dog is ever added to a walk with a quarrel in it.
  claim if succeeds { has_no_quarrel(@bonds, @trial.keys()) }

  claim if fails {
    identical(self, old self)
  } else {
    every id in joining {
      @trial.has(id)
        and every other in @trial { id == other or are_at_ease(@bonds, @trial.keys(), id, other) }
    }
  }

  // Nothing else is a reason to refuse. The old members stay, and nobody else comes.
  spec coming = (old @trial).keys() + joining
  claim succeeds
    == (has_no_quarrel(@bonds, (old @trial).keys()) and every id in joining {
      @dogs.has(id)
        and every other in coming { id == other or are_at_ease(@bonds, coming, id, other) }
    })

  claim if succeeds { has_just(@trial, coming) }
  claim identical(self, Book { ..old self, trial: @trial })

  // A group that's at ease, and has the whole trial pack in it, is never turned away.
  claim if is_harmonious(@bonds, joining) and every id in old @trial { joining.has(id) } {
    succeeds == joining.all(id => @dogs.has(id))
  }

  if not joining.all(id => @dogs.has(id)) { fail Refusal.unknown_dog }
  if not @trial_quarrels().is_empty() { fail Refusal.not_at_ease }
  larger = Set.of(@trial.keys() + joining)
  prove every id: DogId { larger.keys().has(id) == (@trial.has(id) or joining.has(id)) }
  if not harmony.are_welcome(@bonds, larger.keys(), joining) { fail Refusal.not_at_ease }
  @trial = larger
}

spec fn has_just(pack: Set<DogId>, dogs: [DogId]) -> Bool {
  every id: DogId { pack.has(id) == dogs.has(id) }
}

// The dogs that a companion would be joining. An empty trial pack starts from the centered dog.
pub fn Book.party(self, center: DogId?) -> List<DogId> {
  claim every id: DogId {
    result.has(id) == (@trial.has(id) or (@trial.is_empty() and center == id))
  }

  if @trial.is_empty() and center is some(id) { [id] } else { @trial.keys() }
}

// Adds a companion to the trial pack.
pub fn Book.follow(edit self, center: DogId?, id: DogId) {
  spec party = (old self).party(center)
  claim if not party.has(id) {
    succeeds
      == (@dogs.has(id)
        and has_no_quarrel(@bonds, party)
        and every member in party { @dogs.has(member) and are_at_ease(@bonds, party, member, id) })
  }

  claim if fails { identical(self, old self) } else { has_just(@trial, party + [id]) }
  claim identical(self, Book { ..old self, trial: @trial })

  if @trial.is_empty() and center is some(first) {
    @join_trial([first, id])
  } else {
    @join_trial([id])
  }
}

pub fn Book.leave_trial(edit self, id: DogId) {
  claim is_left_from(@trial, old @trial, id)
  claim identical(self, Book { ..old self, trial: @trial })

  // Every pair that relied on it is flagged, and no other pair's flag comes or goes.
  claim every a in @trial {
    every b in @trial {
      a == b
        or @is_flagged(a, b)
          == ((old self).is_flagged(a, b) or @bonds.between(a, b) == :calmed_by(id))
    }
  }

  @trial.retain(member => member != id)
  prove every dog: DogId {
    @trial.keys().has(dog) == ((old @trial).keys().has(dog) and dog != id)
  }

  prove every dog in @trial { @trial.keys().has(dog) }
}

pub fn Book.trial_flags(self) -> List<Flag> {
  // The trial pack is never shown as at ease when it isn't.
  claim result.is_empty() == is_harmonious(@bonds, @trial.keys())
  claim every a in @trial {
    every b in @trial {
      a == b
        or harmony.is_listed(@bonds, result, a, b) == not are_at_ease(@bonds, @trial.keys(), a, b)
    }
  }

  harmony.flags(@bonds, @trial.keys())
}

pub fn Book.trial_quarrels(self) -> List<Flag> { harmony.quarrels(@bonds, @trial.keys()) }

spec fn Book.is_flagged(self, a: DogId, b: DogId) -> Bool {
  harmony.is_listed(@bonds, @trial_flags(), a, b)
}

pub fn Book.clear_trial(edit self) {
  claim @trial.is_empty() and identical(self, Book { ..old self, trial: @trial })

  @trial.clear()
}

// Adds every dog that fits. An empty trial pack is built round the centered dog.
pub fn Book.fill_trial(edit self, center: DogId? = none) {
  spec start = (old self).party(center)
  claim succeeds == (old self).can_walk(start)

  // The old members stay, the pack is at ease, and no dog is left out that could have come.
  claim if succeeds {
    is_harmonious(@bonds, @trial.keys()) and every id in start { @trial.has(id) }
  }

  claim if succeeds {
    every id, _ in @dogs { not harmony.is_welcome(@bonds, @trial.keys(), id) }
  }

  claim identical(self, if fails { old self } else { Book { ..old self, trial: @trial } })

  party = @party(center)
  if not harmony.flags(@bonds, party).is_empty() { fail Refusal.not_at_ease }
  fuller = harmony.filled(@bonds, party, @dogs.keys())
  @join_trial(fuller)
  prove every id: DogId { @trial.keys().has(id) == fuller.has(id) }
  prove every id, _ in @dogs { not harmony.is_welcome(@bonds, fuller, id) }
}

spec fn Book.can_walk(self, dogs: [DogId]) -> Bool {
  is_harmonious(@bonds, dogs) and every id in dogs { @dogs.has(id) }
}

// Makes an established pack the trial pack, flags and all, so that it can be mended.
pub fn Book.try_pack(edit self, name: Name) {
  claim identical(self, Book { ..old self, trial: @packs.get(name) else old @trial })

  if @packs.get(name) is some(pack) { @trial = pack }
}

// Makes one of a round's walks the trial pack, unless it's no longer at ease.
pub fn Book.try_walk(edit self, dogs: [DogId]) {
  claim succeeds == @can_walk(dogs)
  claim if succeeds { has_just(@trial, dogs) }
  claim identical(self, if fails { old self } else { Book { ..old self, trial: @trial } })

  if not dogs.all(id => @dogs.has(id)) { fail Refusal.unknown_dog }
  if not harmony.flags(@bonds, dogs).is_empty() { fail Refusal.not_at_ease }
  @trial = Set.of(dogs)
}

pub fn Book.establish_trial(edit self, name: Name) {
  claim succeeds == (@trial.size >= 2 and is_harmonious(@bonds, @trial.keys()))
  claim if succeeds { are_saved_in(@packs, old @packs, name, @trial.keys()) }
  claim identical(self, if fails { old self } else { Book { ..old self, packs: @packs } })

  @establish(name, @trial.keys())
}

// Saves a pack, in place of any that has the same name.
pub fn Book.establish(edit self, name: Name, dogs: [DogId]) {
  claim succeeds == (dogs.size >= 2 and @can_walk(dogs))
  claim if succeeds { are_saved_in(@packs, old @packs, name, dogs) }
  claim identical(self, if fails { old self } else { Book { ..old self, packs: @packs } })

  if dogs.size < 2 { fail Refusal.too_few_dogs }
  if not dogs.all(id => @dogs.has(id)) { fail Refusal.unknown_dog }
  if not harmony.flags(@bonds, dogs).is_empty() { fail Refusal.not_at_ease }
  title = @pack_named(name) else name
  @packs[title] = Set.of(dogs)
}

// The pack with this name has just these dogs, and keeps its old spelling. No other pack changes.
spec fn are_saved_in(packs: Packs, before: Packs, name: Name, dogs: [DogId]) -> Bool {
  is_new = every title, _ in before { name_key(title) != name_key(name) }
  every title: Name {
    if (before.has(title) and name_key(title) == name_key(name)) or (is_new and title == name) {
      packs.has(title) and has_just(packs[title], dogs)
    } else {
      identical(packs.get(title), before.get(title))
    }
  }
}

// Adds a newcomer that has met everyone to a pack, along with any calm dogs that are needed.
pub fn Book.admit(edit self, name: Name, newcomer: DogId) {
  claim (old @packs).has(name) or fails
  claim if (old @packs).get(name) is some(members) and not members.has(newcomer) {
    succeeds
      == (@dogs.has(newcomer)
        and is_harmonious(@bonds, joined_pack(@bonds, members.keys(), newcomer)))
  }

  claim if succeeds and (old @packs).get(name) is some(members) {
    @packs.has(name) and has_just(@packs[name], joined_pack(@bonds, members.keys(), newcomer))
  }

  // No other pack changes, and nor does anything else.
  claim every other: Name {
    other == name or identical(@packs.get(other), (old @packs).get(other))
  }

  claim identical(self, if fails { old self } else { Book { ..old self, packs: @packs } })

  pack = @packs.get(name) else fail Refusal.unknown_pack
  group = joined_pack(@bonds, pack.keys(), newcomer)
  prove every id in group { id == newcomer or @dogs.has(id) }
  @establish(name, group)
}

// Does the same for the trial pack.
pub fn Book.admit_to_trial(edit self, newcomer: DogId) {
  spec coming = joined_pack(old @bonds, (old @trial).keys(), newcomer)
  claim succeeds == (@dogs.has(newcomer) and is_harmonious(@bonds, coming))
  claim if succeeds {
    every id: DogId { @trial.has(id) == coming.has(id) }
  }

  claim identical(self, if fails { old self } else { Book { ..old self, trial: @trial } })

  group = joined_pack(@bonds, @trial.keys(), newcomer)
  prove every id in group { id == newcomer or @dogs.has(id) }
  @join_trial(group)
}

pub fn Book.disband(edit self, name: Name) {
  claim not @packs.has(name) and identical(self, Book { ..old self, packs: @packs })
  claim every other: Name {
    other == name or identical(@packs.get(other), (old @packs).get(other))
  }

  @packs.retain((other, _) => other != name)
}

// The dogs that are ticked for a day and aren't away, in the order that they were added.
pub fn Book.coming_on(self, day: Day) -> List<DogId> {
  claim every id: DogId {
    result.has(id) == (@week.ticks.has(Tick { day, dog: id }) and not @week.away.has(id))
  }

  claim result.all_distinct(id => id)

  @dogs.keys().filter(id => @week.comes(day, id)).sorted()
}

pub fn Book.set_ticks(edit self, day: Day, dogs: [DogId], is_ticked: Bool) {
  claim succeeds == every id in dogs { @dogs.has(id) }
  claim if succeeds {
    every tick: Tick {
      @week.ticks.has(tick)
        == if tick.day == day and dogs.has(tick.dog) {
          is_ticked
        } else {
          (old @week).ticks.has(tick)
        }
    }
  }

  claim identical(@week, Week { ..old @week, ticks: @week.ticks })
  claim identical(self, if fails { old self } else { Book { ..old self, week: @week } })

  if not dogs.all(id => @dogs.has(id)) { fail Refusal.unknown_dog }
  ticks = dogs.map(dog => Tick { day, dog })
  if is_ticked {
    @week.ticks.extend(ticks)
  } else {
    @week.ticks.retain(tick => not ticks.has(tick))
  }
}

pub fn Book.set_away(edit self, id: DogId, is_away: Bool) {
  claim succeeds == @dogs.has(id)
  claim if succeeds { @week.away.has(id) == is_away }
  claim every other: DogId {
    other == id or @week.away.has(other) == (old @week).away.has(other)
  }

  // The dog keeps its ticks.
  claim identical(@week, Week { ..old @week, away: @week.away })
  claim identical(self, if fails { old self } else { Book { ..old self, week: @week } })

  if not @dogs.has(id) { fail Refusal.unknown_dog }
  if is_away { @week.away.add(id) } else { @week.away.swap_remove(id) }
}

pub fn Book.set_limit(edit self, limit: Limit) {
  claim identical(self, Book { ..old self, week: Week { ..old @week, limit } })

  @week.limit = limit
}

pub spec fn Book.differs_only_in_walks(self, before: Book, day: Day) -> Bool {
  identical(self, Book { ..before, week: Week { ..before.week, arranged: @week.arranged } })
    and every other: Day {
      other == day or identical(@week.arranged.get(other), before.week.arranged.get(other))
    }
}

pub fn Book.keep_walks(edit self, day: Day, mine: Arrangement) {
  claim succeeds == every id: DogId { @dogs.has(id) or not mine.has(id) }
  claim if fails { identical(self, old self) } else { identical(@week.arranged.get(day), mine) }
  claim @differs_only_in_walks(old self, day)

  if not knows_walks(@dogs, mine) { fail Refusal.unknown_dog }
  @week.arranged[day] = mine
}

pub fn Book.forget_walks(edit self, day: Day) {
  claim not @week.arranged.has(day) and @differs_only_in_walks(old self, day)

  @week.arranged.swap_remove(day)
}
