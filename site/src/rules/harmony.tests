import ./examples { ada, all_friends, bo, cleo, dot, drawn_bonds, elmo, everyone }

test "a pack of none or one has nothing wrong with it" {
  expect flags(Bonds(), []) == [] and flags(Bonds(), [ada]) == []
  expect prospect(Bonds(), [], ada) == :welcome
}

test "a walk without its calm dog flags each pair that relied on it, once" {
  var bonds = all_friends([ada, bo, cleo, dot])
  bonds.record(Pair(ada, bo), :calmed_by(dot))
  bonds.record(Pair(bo, cleo), :calmed_by(dot))
  expect flags(bonds, [ada, bo, cleo, dot]) == []
  expect flags(bonds, [ada, bo, cleo]).map(flag => flag.pair) == [Pair(ada, bo), Pair(bo, cleo)]
}

test "a quarrel is given as the reason ahead of a stranger" {
  var bonds = all_friends([ada, bo])
  expect prospect(bonds, [ada, bo], cleo)
    == :unsuitable(Flag { pair: Pair(ada, cleo), bond: :strangers })
  bonds.record(Pair(bo, cleo), :quarrel)
  expect prospect(bonds, [ada, bo], cleo)
    == :unsuitable(Flag { pair: Pair(bo, cleo), bond: :quarrel })
}

test "a calm dog is offered too, with the one that it needs, unless either would quarrel" {
  var bonds = all_friends([ada, bo, cleo, dot])
  bonds.record(Pair(ada, bo), :calmed_by(cleo))
  expect prospect(bonds, [ada], bo) == :needs([cleo])
  bonds.record(Pair(ada, cleo), :calmed_by(dot))
  expect prospect(bonds, [ada], bo) == :needs([cleo, dot])
  bonds.record(Pair(ada, dot), :quarrel)
  expect prospect(bonds, [ada], bo)
    == :unsuitable(Flag { pair: Pair(ada, bo), bond: :calmed_by(cleo) })
}

test "three dogs that each calm the other two can join together" {
  var bonds = Bonds()
  bonds.record(Pair(ada, bo), :calmed_by(cleo))
  bonds.record(Pair(bo, cleo), :calmed_by(ada))
  bonds.record(Pair(ada, cleo), :calmed_by(bo))
  expect prospect(bonds, [ada], bo) == :needs([cleo])
}

test "filling a pack passes over a friend who would shut the others out" {
  var bonds = all_friends([ada, cleo, dot, elmo])
  bonds.record(Pair(ada, bo), :friends)
  expect filled(bonds, [ada], everyone).sorted() == [ada, cleo, dot, elmo]
}

test "a dog's reason is one of the flags that it would raise" (seed: u32) {
  bonds = drawn_bonds(seed)
  pack = filled(bonds, [ada], everyone)
  for id in everyone {
    if prospect(bonds, pack, id) is :unsuitable(flag) {
      expect flag.pair.has(id) and flags(bonds, pack + [id]).has(flag)
    }
  }
}
