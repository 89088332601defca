import ./examples { ada, all_friends, bo, cleo, dot, drawn_bonds, elmo, everyone, fig }

fn walks_into(bonds: Bonds, pack: [DogId], newcomer: DogId) -> List<Walk> {
  :walks(walks) = plan(bonds, joined_pack(bonds, pack, newcomer), everyone) else panic("blocked")
  walks
}

test "a newcomer meets one dog at a time, on walks that grow" {
  pack = [ada, bo, cleo, dot]
  expect walks_into(all_friends(pack), pack, fig).map(walk => walk.dogs)
    == [[ada, fig], [bo, fig, ada], [cleo, fig, ada, bo], [dot, fig, ada, bo]]
}

test "the calm dog is met first, and the one with the most quarrels last" {
  pack = [ada, bo, cleo]
  var bonds = all_friends(pack)
  bonds.record(Pair(ada, bo), :calmed_by(cleo))
  bonds.record(Pair(ada, elmo), :quarrel)
  expect walks_into(bonds, pack, fig).map(walk => walk.meeting.first) == [cleo, bo, ada]
}

test "a friend of both comes to the first walk, even from outside the pack" {
  var bonds = all_friends([ada, bo, elmo])
  bonds.record(Pair(elmo, fig), :friends)
  expect walks_into(bonds, [ada, bo], fig).map(walk => walk.dogs)
    == [[ada, fig, elmo], [bo, fig, ada]]
}

test "a calm dog that the newcomer needs is introduced to the pack too" {
  var bonds = all_friends([ada, bo])
  bonds.record(Pair(ada, fig), :calmed_by(elmo))
  bonds.record(Pair(elmo, fig), :friends)
  bonds.record(Pair(ada, elmo), :friends)
  expect joined_pack(bonds, [ada, bo], fig) == [ada, bo, fig, elmo]
  expect walks_into(bonds, [ada, bo], fig).map(walk => walk.meeting)
    == [Pair(bo, elmo), Pair(bo, fig)]
}

test "a quarrel with one member blocks the way in" {
  var bonds = all_friends([ada, bo])
  bonds.record(Pair(bo, fig), :quarrel)
  expect plan(bonds, [ada, bo, fig], everyone)
    == :blocked([Flag { pair: Pair(bo, fig), bond: :quarrel }])
}

test "there's nothing to plan for an empty pack, or for a dog that knows everyone" {
  expect walks_into(Bonds(), [], fig) == []
  expect walks_into(all_friends([ada, bo, fig]), [ada, bo], fig) == []
}

test "each walk that goes well leaves the rest of the plan, until the pack is at ease" (seed: u32) {
  var bonds = drawn_bonds(seed)
  group = joined_pack(bonds, [ada, bo, cleo], fig)
  :walks(walks) = plan(bonds, group, everyone) else return
  for i, walk in walks {
    expect Set.of(walk.dogs).size == walk.dogs.size
    expect harmony.flags(bonds, walk.dogs) == [Flag { pair: walk.meeting, bond: :strangers }]
    bonds.record(walk.meeting, :friends)
    expect plan(bonds, group, everyone) == :walks(walks[i + 1..])
  }

  expect harmony.flags(bonds, group) == []
}

// It's large enough to run out of time if each walk goes through every bond for every dog.
test "planning is quick in a book of a thousand dogs" {
  dogs = List.filled_by(1000, number => DogId(number))
  var bonds = Bonds()
  for i, dog in dogs {
    for friend in dogs[max(0, i - 27)..i] { bonds.record(Pair(dog, friend), :friends) }
  }

  newcomer = DogId(1000)
  for pack in dogs.chunks(20) {
    expect plan(bonds, pack + [newcomer], dogs) is :walks(walks) and walks.size == 20
  }
}
