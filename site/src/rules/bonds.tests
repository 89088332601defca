import json
import ./examples { ada, bo, cleo, dot }

test "dogs are strangers until something is recorded, in either order" {
  var bonds = Bonds()
  expect bonds.between(ada, bo) == :strangers
  bonds.record(Pair(bo, ada), :quarrel)
  expect bonds.between(ada, bo) == :quarrel
  bonds.record(Pair(ada, bo), :strangers)
  expect bonds.recorded.is_empty()
}

test "forgetting a calm dog flags every pair that relied on it, and no other" {
  var bonds = Bonds()
  bonds.record(Pair(ada, bo), :calmed_by(cleo))
  bonds.record(Pair(ada, dot), :calmed_by(cleo))
  bonds.record(Pair(bo, dot), :calmed_by(ada))
  bonds.record(Pair(ada, cleo), :friends)
  bonds.forget(cleo, "Cleo")
  expect bonds.between(ada, bo) == :lost_calmer("Cleo")
  expect bonds.between(ada, dot) == :lost_calmer("Cleo")
  expect bonds.between(bo, dot) == :calmed_by(ada)
  expect bonds.between(ada, cleo) == :strangers
}

test "saved bonds aren't read if a pair calms itself, or is spelled backward" {
  saved = `{"recorded":[[{"first":1,"second":2},{"calmed_by":3}]]}`
  expect json.decode<Bonds>(saved).between(bo, ada) == :calmed_by(cleo)
  expect json.try_decode<Bonds>(saved.replace("3", "2")) is none
  expect json.try_decode<Bonds>(saved.replace("1", "4")) is none
}
