// Dogs and bonds that the tests of the rules share.
import random
import ./bonds { Bond, Bonds, Pair }
import ./dog { DogId }

pub const ada = DogId(0)
pub const bo = DogId(1)
pub const cleo = DogId(2)
pub const dot = DogId(3)
pub const elmo = DogId(4)
pub const fig = DogId(5)
pub const everyone: List<DogId> = [ada, bo, cleo, dot, elmo, fig]

pub fn all_friends(dogs: [DogId]) -> Bonds {
  var bonds = Bonds()
  for i, a in dogs {
    for b in dogs[..i] { bonds.record(Pair(a, b), :friends) }
  }

  bonds
}

// Draws a bond for every pair. Most are workable, or hardly any group could walk at all.
pub fn drawn_bonds(seed: u32) -> Bonds {
  var bonds = Bonds(), rng = random.new(seed)
  for i, a in everyone {
    for b in everyone[..i] {
      bond: Bond = match rng.below(20) {
        0 => :quarrel
        1 => :lost_calmer("Gus")
        2..=6 => :calmed_by(everyone[rng.below(everyone.size)])
        7..=12 => :strangers
        else => :friends
      }

      if bond.suits(Pair(a, b)) { bonds.record(Pair(a, b), bond) }
    }
  }

  bonds
}
