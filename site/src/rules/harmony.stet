// Which dogs can walk together, and what's wrong when they can't.
import ./bonds { Bond, Bonds, Pair }
import ./dog { DogId }

// Two dogs are at ease on a walk if they're friends, or if the dog that calms them is there too.
pub spec fn are_at_ease(bonds: Bonds, walk: [DogId], a: DogId, b: DogId) -> Bool {
  bond = bonds.between(a, b)
  bond is :friends or (bond is :calmed_by(calmer) and walk.has(calmer))
}

// A walk or a pack is at ease if all its pairs are.
pub spec fn is_at_ease(bonds: Bonds, walk: [DogId]) -> Bool {
  every a in walk {
    every b in walk { a == b or are_at_ease(bonds, walk, a, b) }
  }
}

// A dog outside the pack is welcome if it would be at ease with each member.
pub spec fn is_welcome(bonds: Bonds, pack: [DogId], id: DogId) -> Bool {
  not pack.has(id) and every member in pack { are_at_ease(bonds, pack, member, id) }
}

pub spec fn has_no_quarrel(bonds: Bonds, walk: [DogId]) -> Bool {
  every a in walk {
    every b in walk { bonds.between(a, b) is not :quarrel }
  }
}

// A pair that wouldn't be at ease on some walk. Its bond says why.
pub data Flag { key pair: Pair, bond: Bond }

pub spec fn is_listed(bonds: Bonds, listed: [Flag], a: DogId, b: DogId) -> Bool {
  listed.has(Flag { pair: Pair(a, b), bond: bonds.between(a, b) })
}

fn flag_for(bonds: Bonds, walk: [DogId], pair: Pair) -> Flag? {
  match bonds.of(pair) {
    :friends => none
    :calmed_by(calmer) if walk.has(calmer) => none
    else => Flag { pair, bond: bonds.of(pair) }
  }
}

table gravity(bond: Bond) -> Int {
  :quarrel        => 3
  :lost_calmer(_) => 2
  :strangers      => 1
  else            => 0
}

// Every pair on the walk that isn't at ease, with the gravest first.
pub fn flags(bonds: Bonds, walk: [DogId]) -> List<Flag> {
  claim every a in walk {
    every b in walk {
      flag = Flag { pair: Pair(a, b), bond: bonds.between(a, b) }
      a == b or result.has(flag) == not are_at_ease(bonds, walk, a, b)
    }
  }

  claim every flag in result {
    walk.has(flag.pair.first) and walk.has(flag.pair.second) and flag.bond == bonds.of(flag.pair)
  }

  claim every flag in result { flag.pair.first != flag.pair.second }
  claim result.is_empty() == is_at_ease(bonds, walk)

  pairs_among(walk)
    .filter_map(pair => flag_for(bonds, walk, pair))
    .sorted_by(flag => -gravity(flag.bond))
}

// The walk's flagged pairs that have one of these dogs in them.
pub fn flags_with(bonds: Bonds, walk: [DogId], dogs: [DogId]) -> List<Flag> {
  claim every a in walk {
    every b in walk {
      a == b
        or is_listed(bonds, result, a, b)
          == ((dogs.has(a) or dogs.has(b)) and not are_at_ease(bonds, walk, a, b))
    }
  }

  flags(bonds, walk).filter(flag => dogs.has(flag.pair.first) or dogs.has(flag.pair.second))
}

// The pairs on the walk that quarrel. While there's one, no dog can join it.
pub fn quarrels(bonds: Bonds, walk: [DogId]) -> List<Flag> {
  claim result.is_empty() == has_no_quarrel(bonds, walk)
  claim every flag: Flag {
    result.has(flag)
      == (walk.has(flag.pair.first)
        and walk.has(flag.pair.second)
        and flag.bond is :quarrel
        and bonds.of(flag.pair) is :quarrel)
  }

  pairs = pairs_among(walk).filter(pair => bonds.of(pair) is :quarrel)
  pairs.map(pair => Flag { pair, bond: :quarrel })
}

// Every pair whose calm dog has been removed from the book, whether or not they share a pack.
pub fn left_without_calmer(bonds: Bonds) -> List<Flag> {
  claim every pair: Pair {
    result.has(Flag { pair, bond: bonds.of(pair) }) == (bonds.of(pair) is :lost_calmer(_))
  }

  pairs = bonds.recorded.keys().filter(pair => bonds.of(pair) is :lost_calmer(_))
  pairs.map(pair => Flag { pair, bond: bonds.of(pair) })
}

pub fn pairs_among(dogs: [DogId]) -> List<Pair> {
  claim every pair: Pair {
    result.has(pair)
      == (pair.first != pair.second and dogs.has(pair.first) and dogs.has(pair.second))
  }

  dogs.flat_map(a => dogs.filter(b => a < b).map(b => Pair(a, b)))
}

pub proof fn removing_a_calmer_flags_its_pairs(
  bonds: Bonds,
  walk: [DogId],
  calmer: DogId,
  a: DogId,
  b: DogId,
) {
  require walk.has(a) and walk.has(b) and bonds.between(a, b) == :calmed_by(calmer)
  claim flags(bonds, walk.filter(id => id != calmer))
    .has(Flag { pair: Pair(a, b), bond: :calmed_by(calmer) })
}

// Why a dog can't join a pack as it is, with the gravest reason first.
pub fn objections(bonds: Bonds, pack: [DogId], id: DogId) -> List<Flag> {
  require not pack.has(id)
  claim result.is_empty() == every member in pack { are_at_ease(bonds, pack, member, id) }
  claim every member in pack {
    is_listed(bonds, result, member, id) == not are_at_ease(bonds, pack, member, id)
  }

  claim every flag in result {
    flag.pair.has(id) and pack.has(flag.pair.other_than(id)) and flag.bond == bonds.of(flag.pair)
  }

  claim every flag in result { gravity(flag.bond) <= gravity(result[0].bond) }

  pack
    .filter_map(member => flag_for(bonds, pack, Pair(member, id)))
    .sorted_by(flag => -gravity(flag.bond))
}

// The candidates that could be added to the pack, each on its own.
pub fn joinable(bonds: Bonds, pack: [DogId], candidates: [DogId]) -> List<DogId> {
  claim every id: DogId {
    result.has(id)
      == (candidates.has(id) and is_welcome(bonds, pack, id) and has_no_quarrel(bonds, pack))
  }

  if not quarrels(bonds, pack).is_empty() { return [] }
  candidates.filter(id => can_join(bonds, pack, id))
}

// This takes no account of how the members get along.
fn can_join(bonds: Bonds, pack: [DogId], id: DogId) -> Bool {
  claim result == is_welcome(bonds, pack, id)

  not pack.has(id) and objections(bonds, pack, id).is_empty()
}

// Whether each of these dogs is at ease with all the others on a walk that includes them.
pub fn are_at_ease_with_all(bonds: Bonds, walk: [DogId], dogs: [DogId]) -> Bool {
  claim result == every id in dogs {
    every other in walk { id == other or are_at_ease(bonds, walk, id, other) }
  }

  dogs.all(id => walk.all(other => id == other or flag_for(bonds, walk, Pair(id, other)) is none))
}

// These dogs, followed by the calm dogs that they need, and by any that those need in turn.
pub fn with_calmers(bonds: Bonds, dogs: [DogId]) -> List<DogId> {
  claim terminates
  claim result.size >= dogs.size and result[..dogs.size] == dogs
  claim every a in result {
    every b in result {
      if bonds.between(a, b) is :calmed_by(calmer) { result.has(calmer) }
    }
  }

  claim every i in dogs.size..result.size { is_needed_by(bonds, result[..i], result[i]) }

  var group: List<DogId> = copy dogs
  while missing_calmer(bonds, group) is some(calmer) {
    decreases bonds.recorded.values().count(bond => bond is :calmed_by(id) and not group.has(id))

    group.push(calmer)
  }

  group
}

pub spec fn is_needed_by(bonds: Bonds, dogs: [DogId], calmer: DogId) -> Bool {
  any a in dogs {
    any b in dogs { bonds.between(a, b) == :calmed_by(calmer) }
  }
}

fn missing_calmer(bonds: Bonds, walk: [DogId]) -> DogId? {
  claim if result is some(calmer) { is_needed_by(bonds, walk, calmer) and not walk.has(calmer) }

  for a in walk {
    for b in walk {
      if bonds.between(a, b) is :calmed_by(calmer) and not walk.has(calmer) { return calmer }
    }
  }

  none
}

// How a dog stands with a pack that's being put together.
pub type Prospect =
  | member
  | welcome
  | waits(quarrels: List<Flag>)  // It would be welcome, but these members quarrel.
  | needs(calmers: List<DogId>)  // It can join only along with these dogs.
  | unsuitable(Flag)

pub fn prospect(bonds: Bonds, pack: [DogId], id: DogId) -> Prospect {
  // A card offers to add its dog only in these two cases.
  claim (result is :welcome) == (is_welcome(bonds, pack, id) and has_no_quarrel(bonds, pack))
  claim if result is :needs(calmers) { is_at_ease(bonds, pack + [id] + calmers) }

  prospect_given(bonds, pack, quarrels(bonds, pack), id)
}

// For judging many dogs, with the pack's quarrels found just once.
pub fn prospect_given(bonds: Bonds, pack: [DogId], unsettled: [Flag], id: DogId) -> Prospect {
  proved require quarrels(bonds, pack) returns _ and unsettled == quarrels(bonds, pack)
  claim (result is :member) == pack.has(id)
  claim (result is :welcome) == (is_welcome(bonds, pack, id) and has_no_quarrel(bonds, pack))
  claim (result is :waits(_)) == (is_welcome(bonds, pack, id) and not has_no_quarrel(bonds, pack))
  claim if result is :waits(listed) { listed == quarrels(bonds, pack) }
  claim if result is :needs(calmers) { is_at_ease(bonds, pack + [id] + calmers) }
  claim if result is :needs(calmers) { pack + [id] + calmers == with_calmers(bonds, pack + [id]) }

  // No dog is invited onto a walk with a quarrel in it.
  claim if result is :welcome | :needs(_) { has_no_quarrel(bonds, pack + [id]) }

  // The reason that's given is a true one, and is a quarrel if there is one.
  claim if result is :unsuitable(flag) {
    any member in pack {
      flag == Flag { pair: Pair(member, id), bond: bonds.between(member, id) }
        and not are_at_ease(bonds, pack, member, id)
    }
  }

  claim (result is :unsuitable(flag) and flag.bond is :quarrel)
    == (not pack.has(id) and any member in pack { bonds.between(member, id) is :quarrel })

  if pack.has(id) { return :member }
  [gravest, ..] = objections(bonds, pack, id) else {
    return if unsettled.is_empty() { :welcome } else { :waits(unsettled) }
  }

  if gravest.bond is :calmed_by(_) {
    group = with_calmers(bonds, pack + [id])
    if flags(bonds, group).is_empty() { return :needs(group[pack.size + 1..]) }
  }

  :unsuitable(gravest)
}

// Whether any candidate could join along with calm dogs, though not on its own.
pub fn can_any_join_together(bonds: Bonds, pack: [DogId], candidates: [DogId]) -> Bool {
  claim result == any id in candidates { prospect(bonds, pack, id) is :needs(_) }

  unsettled = quarrels(bonds, pack)
  candidates.any(id => prospect_given(bonds, pack, unsettled, id) is :needs(_))
}

// Suggests a fuller walk, by adding candidates until no more can join. Each time it takes the one
// that leaves room for the most others, which usually gives the largest pack, but not always.
pub fn filled(bonds: Bonds, pack: [DogId], candidates: [DogId]) -> List<DogId> {
  require flags(bonds, pack).is_empty()
  claim terminates
  claim is_at_ease(bonds, result) and has_no_quarrel(bonds, result)
  claim result.size >= pack.size and result[..pack.size] == pack
  claim every id in result { pack.has(id) or candidates.has(id) }
  claim every id in candidates { not is_welcome(bonds, result, id) }

  var walk: List<DogId> = copy pack
  loop {
    decreases candidates.count(id => not walk.has(id))

    welcome = candidates.filter(id => can_join(bonds, walk, id))
    best = welcome.max_by(id => room_left(bonds, walk, id, welcome)) else return walk
    walk.push(best)
  }
}

fn room_left(bonds: Bonds, pack: [DogId], joining: DogId, candidates: [DogId]) -> Int {
  larger = pack + [joining]
  candidates.count(id => can_join(bonds, larger, id))
}
