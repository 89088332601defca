// Plans the small walks that lead a newcomer into a pack.
import ./bonds { Bonds, Pair }
import ./dog { DogId }
import ./harmony { Flag, are_at_ease, is_listed }

const small_walk = 3
const largest_walk = 4

// The last few introductions may be larger, to get the newcomer used to a crowd.
const larger_walks = 2

// `meeting` is the pair of strangers, and any others among `dogs` are there for company.
pub data Walk { key meeting: Pair, dogs: List<DogId> }

pub fn Walk.company(self) -> List<DogId> {
  // The page names a walk's dogs by this, so a calm dog that it left out would stay home.
  claim every id: DogId { result.has(id) == (@dogs.has(id) and not @meeting.has(id)) }

  @dogs.filter(id => not @meeting.has(id))
}

pub type Plan =
  | walks(List<Walk>)
  | blocked(List<Flag>)  // No introduction can mend these.

// Who walks together in the end: the pack, the newcomer, and any calm dogs that they need.
pub fn joined_pack(bonds: Bonds, pack: [DogId], newcomer: DogId) -> List<DogId> {
  claim result.has(newcomer) and every id in pack { result.has(id) }
  claim has_its_calmers(bonds, result)

  // Nobody else comes.
  claim every i in 0..result.size {
    result[i] == newcomer
      or pack.has(result[i])
      or harmony.is_needed_by(bonds, result[..i], result[i])
  }

  harmony.with_calmers(bonds, if pack.has(newcomer) { copy pack } else { pack + [newcomer] })
}

spec fn has_its_calmers(bonds: Bonds, group: [DogId]) -> Bool {
  every a in group {
    every b in group {
      if bonds.between(a, b) is :calmed_by(calmer) { group.has(calmer) }
    }
  }
}

// Any group in which the pack and the newcomer have their calm dogs has all of the joined pack.
pub proof fn no_calm_dog_could_be_spared(
  bonds: Bonds,
  pack: [DogId],
  newcomer: DogId,
  group: [DogId],
) {
  require has_its_calmers(bonds, group)
    and group.has(newcomer)
    and every id in pack { group.has(id) }
  claim every id in joined_pack(bonds, pack, newcomer) { group.has(id) }

  joined = joined_pack(bonds, pack, newcomer)
  needs_no_outsider(bonds, group, joined, joined.size)
}

// The reasons on a dog's card: its own, and then those of any calm dogs that it needs from outside.
pub fn reasons_against(bonds: Bonds, pack: [DogId], id: DogId) -> List<Flag> {
  require not pack.has(id)
  spec coming = joined_pack(bonds, pack, id)

  // If the card asks only for calm dogs, fetching them will do.
  claim if not result.is_empty() and result.all(flag => flag.bond is :calmed_by(_)) {
    every a in coming {
      every b in coming { pack.has(a) or a == b or are_at_ease(bonds, coming, a, b) }
    }
  }

  claim every member in pack {
    is_listed(bonds, result, member, id) == not are_at_ease(bonds, pack, member, id)
  }

  claim every calmer in coming {
    calmer == id or pack.has(calmer) or every other in coming {
      calmer == other
        or is_listed(bonds, result, calmer, other)
          == (needs_a_calmer(bonds, pack, id) and not are_at_ease(bonds, coming, calmer, other))
    }
  }

  own = harmony.objections(bonds, pack, id)
  prove own.any(flag => flag.bond is :calmed_by(_)) == needs_a_calmer(bonds, pack, id)
  if not own.any(flag => flag.bond is :calmed_by(_)) { return own }

  group = joined_pack(bonds, pack, id)
  calmers = group.filter(dog => dog != id and not pack.has(dog))
  own + harmony.flags_with(bonds, group, calmers)
}

spec fn needs_a_calmer(bonds: Bonds, pack: [DogId], id: DogId) -> Bool {
  any member in pack {
    bonds.between(member, id) is :calmed_by(calmer) and not pack.has(calmer)
  }
}

spec fn has_obstacle(bonds: Bonds, group: [DogId]) -> Bool {
  any a in group {
    any b in group { bonds.between(a, b) is :quarrel | :lost_calmer(_) }
  }
}

// No two of the dogs quarrel, and no pair is without the calm dog that it needs.
pub spec fn is_safe(bonds: Bonds, walk: [DogId]) -> Bool {
  every a in walk {
    every b in walk {
      match bonds.between(a, b) {
        :calmed_by(calmer) => walk.has(calmer)
        :quarrel | :lost_calmer(_) => false
        else => true
      }
    }
  }
}

// Whether two dogs have still never met, once these walks have been taken.
spec fn are_strangers_after(bonds: Bonds, taken: [Walk], a: DogId, b: DogId) -> Bool {
  a != b
    and bonds.between(a, b) is :strangers
    and every walk in taken { not (walk.dogs.has(a) and walk.dogs.has(b)) }
}

spec fn Walk.has_one_new_pair(self, bonds: Bonds, taken: [Walk]) -> Bool {
  @dogs.has(@meeting.first) and @dogs.has(@meeting.second) and every a in @dogs {
    every b in @dogs {
      are_strangers_after(bonds, taken, a, b) == (Pair(a, b) == @meeting)
    }
  }
}

// Plans a walk for each pair of strangers in the group. `others` may come along for company.
pub fn plan(bonds: Bonds, group: [DogId], others: [DogId]) -> Plan {
  claim terminates

  // There's always a plan, unless two of the group quarrel or have lost their calm dog.
  claim (result is :blocked(_)) == has_obstacle(bonds, group)

  // A blocked plan lists just those pairs.
  claim if result is :blocked(listed) {
    every flag: Flag {
      listed.has(flag)
        == (group.has(flag.pair.first)
          and group.has(flag.pair.second)
          and flag.bond == bonds.of(flag.pair)
          and flag.bond is :quarrel | :lost_calmer(_))
    }
  }

  // No walk is left just when the group is at ease, which is when a newcomer is admitted.
  claim (result is :walks([])) == harmony.is_at_ease(bonds, group)
    or not has_its_calmers(bonds, group)

  // Two dogs that quarrel never share a walk, and no pair walks without its calm dog.
  claim if result is :walks(walks) {
    every walk in walks { is_safe(bonds, walk.dogs) }
  }

  // Each walk is small, and has exactly one pair that has never met.
  claim if result is :walks(walks) {
    every i in 0..walks.size {
      walks[i].dogs.size <= 4 and walks[i].has_one_new_pair(bonds, walks[..i])
    }
  }

  // Only the last two may have four dogs.
  claim if result is :walks(walks) {
    every i in 0..walks.size - 2 { walks[i].dogs.size <= 3 }
  }

  // The pairs that are introduced are just the group's own strangers.
  claim if result is :walks(walks) {
    every pair: Pair {
      walks.any(walk => walk.meeting == pair)
        == (harmony.pairs_among(group).has(pair) and bonds.of(pair) is :strangers)
    }
  }

  // After the last walk, everyone in the group has met.
  claim if result is :walks(walks) {
    every a in group {
      every b in group { not are_strangers_after(bonds, walks, a, b) }
    }
  }

  obstacles = obstacles_in(bonds, group)
  if not obstacles.is_empty() { return :blocked(obstacles) }

  scores = difficulties(bonds)
  meetings = meetings_in(bonds, group, scores)
  insiders = group.sorted_by(id => difficulty(scores, id))
  outsiders = others.sorted_by(id => difficulty(scores, id))
  planned = List.filled_by(meetings.size, i => {
    room = if meetings.size - i <= larger_walks { largest_walk } else { small_walk }
    walk_for(meetings[i], bonds, meetings[..i], insiders, outsiders, room)
  })

  proof have_met(bonds, planned, meetings)
  prove every i in 0..planned.size { is_safe(bonds, planned[i].dogs) } by {
    gentle_is_safe(bonds, planned[i], meetings[..i])
  }

  prove every i in 0..planned.size { planned[i].has_one_new_pair(bonds, planned[..i]) } by {
    only_the_meeting_is_new(bonds, planned, meetings, i)
  }

  :walks(planned)
}

// If each pair that a plan introduces gets along, the pack is at ease with its newcomer.
pub proof fn walks_that_go_well_end_at_ease(
  before: Bonds,
  after: Bonds,
  pack: [DogId],
  newcomer: DogId,
  others: [DogId],
) {
  require plan(before, joined_pack(before, pack, newcomer), others) is :walks(walks)
    and every pair: Pair {
      after.of(pair)
        == if walks.any(walk => walk.meeting == pair) { :friends } else { before.of(pair) }
    }

  claim harmony.is_at_ease(after, joined_pack(after, pack, newcomer))

  // The dogs that then join are the ones that the plan named.
  claim every id: DogId {
    joined_pack(after, pack, newcomer).has(id) == joined_pack(before, pack, newcomer).has(id)
  }

  planned = joined_pack(before, pack, newcomer)
  joined = joined_pack(after, pack, newcomer)
  needs_no_outsider(after, planned, joined, joined.size)
  needs_no_outsider(before, joined, planned, planned.size)
}

// Starting from dogs of a group that has its calm dogs, each one that's needed is in that group
// too.
proof fn needs_no_outsider(bonds: Bonds, group: [DogId], dogs: [DogId], count: Int) {
  require has_its_calmers(bonds, group) and 0 <= count <= dogs.size
  require every i in 0..dogs.size {
    group.has(dogs[i]) or harmony.is_needed_by(bonds, dogs[..i], dogs[i])
  }

  claim every id in dogs[..count] { group.has(id) }

  if count > 0 { needs_no_outsider(bonds, group, dogs, count - 1) }
}

fn obstacles_in(bonds: Bonds, group: [DogId]) -> List<Flag> {
  claim result.is_empty() == not has_obstacle(bonds, group)

  found = harmony.flags(bonds, group).filter(flag => flag.bond is :quarrel | :lost_calmer(_))
  prove if found.first() is some(flag) {
    bonds.between(flag.pair.first, flag.pair.second) is :quarrel | :lost_calmer(_)
  }

  found
}

// Every pair of strangers in the group, once, with the easiest meeting first.
fn meetings_in(bonds: Bonds, group: [DogId], scores: Difficulties) -> List<Pair> {
  claim every pair: Pair {
    result.has(pair) == (harmony.pairs_among(group).has(pair) and bonds.of(pair) is :strangers)
  }

  claim every i in 0..result.size {
    every j in 0..i { result[i] != result[j] }
  }

  strangers = Set.of(harmony.pairs_among(group).filter(pair => bonds.of(pair) is :strangers))
  strangers.keys()
    .sorted_by(pair => difficulty(scores, pair.first) + difficulty(scores, pair.second))
}

// How hard each dog is to meet. One that has only friends isn't listed.
type Difficulties = Map<DogId, Int>

fn difficulty(scores: Difficulties, id: DogId) -> Int { scores.get(id) else 0 }

// A dog is easier to meet for each pair that it calms, and harder for each dog that it's uneasy
// with. Friendships don't count, so a walk that goes well doesn't reshuffle the rest of the plan.
fn difficulties(bonds: Bonds) -> Difficulties {
  var scores = Difficulties()
  for pair, bond in bonds.recorded {
    if bond is :friends { continue }
    scores.get_or_insert(pair.first, 0) += 1
    scores.get_or_insert(pair.second, 0) += 1
    if bond is :calmed_by(calmer) { scores.get_or_insert(calmer, 0) -= 2 }
  }

  scores
}

// The walk for one meeting, once the pairs in `met` have been introduced. `group` and `others` have
// their easiest dogs first.
fn walk_for(
  meeting: Pair,
  bonds: Bonds,
  met: [Pair],
  group: [DogId],
  others: [DogId],
  room: Int,
) -> Walk {
  require small_walk <= room <= largest_walk
  claim result.meeting == meeting and result.dogs.size <= room and result.is_gentle(bonds, met)

  var walk = Walk { meeting, dogs: [meeting.first, meeting.second] }
  walk.invite(group, bonds, met, room)

  // A friend from outside the pack comes only if nobody in it can.
  if walk.dogs.size < small_walk { walk.invite(others, bonds, met, small_walk) }
  walk
}

// The two strangers are on the walk, and every other pair is at ease or has been introduced.
spec fn Walk.is_gentle(self, bonds: Bonds, met: [Pair]) -> Bool {
  @dogs.has(@meeting.first) and @dogs.has(@meeting.second) and every a in @dogs {
    every b in @dogs {
      a == b or Pair(a, b) == @meeting or met.has(Pair(a, b)) or are_at_ease(bonds, @dogs, a, b)
    }
  }
}

// Adds each candidate in turn that knows everyone on the walk, while there's room.
fn Walk.invite(edit self, candidates: [DogId], bonds: Bonds, met: [Pair], room: Int) {
  proved require @is_gentle(bonds, met)
  claim @is_gentle(bonds, met) and @meeting == old @meeting
  claim @dogs.size <= max(room, old @dogs.size)

  for id in candidates {
    if @dogs.size >= room { return }
    if @dogs.has(id) { continue }
    if harmony.objections(bonds, @dogs, id).all(flag => met.has(flag.pair)) { @dogs.push(id) }
  }
}

proof fn have_met(bonds: Bonds, taken: [Walk], meetings: [Pair]) {
  require taken.size == meetings.size
  require every i in 0..taken.size {
    taken[i].dogs.has(meetings[i].first) and taken[i].dogs.has(meetings[i].second)
  }

  claim every a: DogId {
    every b: DogId {
      not (meetings.has(Pair(a, b)) and are_strangers_after(bonds, taken, a, b))
    }
  }
}

// Any other strangers on a walk met on an earlier one, and no earlier one had this walk's meeting.
proof fn only_the_meeting_is_new(bonds: Bonds, walks: [Walk], meetings: [Pair], at: Int) {
  require walks.size == meetings.size and 0 <= at < walks.size
  require every i in 0..walks.size {
    walks[i].meeting == meetings[i] and walks[i].is_gentle(bonds, meetings[..i])
  }

  require every i in 0..at { meetings[i] != meetings[at] }
  require meetings[at].first != meetings[at].second and bonds.of(meetings[at]) is :strangers
  claim walks[at].has_one_new_pair(bonds, walks[..at])
}

proof fn gentle_is_safe(bonds: Bonds, walk: Walk, met: [Pair]) {
  require walk.is_gentle(bonds, met) and bonds.of(walk.meeting) is :strangers
  require every pair in met { bonds.of(pair) is :strangers }
  claim is_safe(bonds, walk.dogs)
}
