// How each two dogs get along.
import json { Json }
import ./dog { DogId }

// Two dogs, in no particular order. Keeping the lower id first gives each pair one spelling.
pub data Pair { first: DogId, second: DogId } where first <= second

pub fn Pair.new(a: DogId, b: DogId) -> Pair {
  claim (result.first, result.second) == (a, b) or (result.first, result.second) == (b, a)

  if a <= b { Pair { first: a, second: b } } else { Pair { first: b, second: a } }
}

pub fn Pair.has(self, id: DogId) -> Bool { @first == id or @second == id }

pub fn Pair.other_than(self, id: DogId) -> DogId {
  if @first == id { @second } else { @first }
}

pub type Bond =
  | strangers
  | friends
  | quarrel
  | calmed_by(DogId)         // They behave only when this third dog comes too.
  | lost_calmer(name: Text)  // They relied on a dog that has since been removed from the book.

// A bond is between two different dogs, and only a third one can calm them.
pub fn Bond.suits(self, pair: Pair) -> Bool {
  pair.first != pair.second and not (self is :calmed_by(calmer) and pair.has(calmer))
}

pub type Bonds { pub readonly recorded: Map<Pair, Bond> = Map() }
  claim every pair, bond in @recorded { bond.suits(pair) and bond is not :strangers }

pub Bonds is Json

pub fn Bonds.new() -> Bonds {
  claim every pair: Pair { result.of(pair) is :strangers }

  Bonds {}
}

pub fn Bonds.of(self, pair: Pair) -> Bond { @recorded.get(pair) else :strangers }

pub fn Bonds.between(self, a: DogId, b: DogId) -> Bond { @of(Pair(a, b)) }

pub proof fn bonds_are_mutual(bonds: Bonds, a: DogId, b: DogId) {
  claim bonds.between(a, b) == bonds.between(b, a)
}

pub fn Bonds.record(edit self, pair: Pair, bond: Bond) {
  require bond.suits(pair)
  claim @of(pair) == bond
  claim every other: Pair { other == pair or @of(other) == (old self).of(other) }

  if bond is :strangers { @recorded.swap_remove(pair) } else { @recorded[pair] = bond }
}

pub fn Bonds.relying_on(self, calmer: DogId) -> List<Pair> {
  claim every pair: Pair { result.has(pair) == (@of(pair) == :calmed_by(calmer)) }

  @recorded.keys().filter(pair => @of(pair) == :calmed_by(calmer))
}

// Drops a dog's own bonds, and flags each pair that it calmed with its name.
pub fn Bonds.forget(edit self, id: DogId, name: Str) {
  claim every pair: Pair {
    before = (old self).of(pair)
    if pair.has(id) {
      @of(pair) is :strangers
    } else if before == :calmed_by(id) {
      @of(pair) == :lost_calmer(name)
    } else {
      @of(pair) == before
    }
  }

  reliant = @relying_on(id)
  for done, pair in reliant {
    invariant every other: Pair {
      @of(other)
        == if reliant[..done].has(other) { :lost_calmer(name) } else { (old self).of(other) }
    }

    @record(pair, :lost_calmer(name))
  }

  @recorded.retain((pair, _) => not pair.has(id))
}
