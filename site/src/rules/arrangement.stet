// The walks that the walker has arranged for one weekday.
import json { Json }
import ./dog { DogId }

// A dog keeps its place here while it isn't coming.
pub type Arrangement { pub readonly walks: List<Set<DogId>> }
  // No dog is on two walks.
  // allow(slow-guard): checking a round before it's shown takes as long.
  claim every walk in @walks {
    every id in walk { @walks.count(other => other.has(id)) == 1 }
  }

pub Arrangement is Json

pub fn Arrangement.new(walks: [List<DogId>]) -> Arrangement {
  require walks.all(walk => walk.all(id => walks.count(other => other.has(id)) == 1))

  Arrangement { walks: walks.map(walk => Set.of(walk)) }
}

pub fn Arrangement.has(self, id: DogId) -> Bool { @walks.any(walk => walk.has(id)) }

pub spec fn Arrangement.joins(self, a: DogId, b: DogId) -> Bool {
  any walk in @walks { walk.has(a) and walk.has(b) }
}

// A walk goes with its last dog.
pub fn Arrangement.without(self, gone: DogId) -> Arrangement {
  claim every a: DogId {
    every b: DogId {
      result.joins(a, b) == (@joins(a, b) and a != gone and b != gone)
    }
  }

  walks = @walks.map(walk => walk.filter(id => id != gone))
  kept = walks.filter(walk => not walk.is_empty())
  prove every id: DogId {
    walks.count(walk => walk.has(id))
      == if id == gone { 0 } else { @walks.count(walk => walk.has(id)) }
  }

  prove every id: DogId {
    kept.count(walk => walk.has(id)) == walks.count(walk => walk.has(id))
  }

  Arrangement { walks: kept }
}

// Each of these dogs that has no place yet gets a walk of its own, after the others.
pub fn Arrangement.including(self, dogs: Set<DogId>) -> Arrangement {
  claim every a: DogId {
    every b: DogId {
      result.joins(a, b) == (@joins(a, b) or (a == b and dogs.has(a)))
    }
  }

  newcomers = dogs.keys().filter(id => not @has(id))
  Arrangement { walks: @walks + newcomers.map(id => Set.of([id])) }
}

// The walks that are left when only these dogs come.
pub fn Arrangement.among(self, dogs: [DogId]) -> List<List<DogId>> {
  @walks.map(walk => dogs.filter(id => walk.has(id))).filter(walk => not walk.is_empty())
}

// Puts a dog on another's walk, or with none, on a new one that goes last.
pub fn Arrangement.moved(self, dog: DogId, beside: DogId?) -> Arrangement {
  require if beside is some(other) { other != dog and @has(other) } else { true }
  claim every a: DogId {
    every b: DogId { a == dog or b == dog or result.joins(a, b) == @joins(a, b) }
  }

  claim every id: DogId {
    result.joins(dog, id) == (id == dog or (beside is some(other) and @joins(other, id)))
  }

  rest = @without(dog)
  other = beside else return rest.including(Set.of([dog]))
  Arrangement {
    walks: rest.walks.map(walk => if walk.has(other) { walk.union(Set.of([dog])) } else { walk }),
  }
}
