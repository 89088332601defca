// The walks that the walker has arranged for one weekday.
import json { Json }
import ./dog { DogId }

// A dog keeps its place here while it isn't coming.
pub type Arrangement { pub readonly walks: List<Set<DogId>> }
  // No dog is on two walks.
  // allow(slow-guard): checking a round before it's shown takes as long.
  claim every walk in @walks {
    every id in walk { @walks.count(other => other.has(id)) == 1 }
  }

pub Arrangement is Json

pub fn Arrangement.new(walks: [List<DogId>]) -> Arrangement {
  require walks.all(walk => walk.all(id => walks.count(other => other.has(id)) == 1))
  claim every a: DogId {
    every b: DogId { result.joins(a, b) == share_a_walk(walks, a, b) }
  }

  sets = walks.map(walk => Set.of(walk))

  prove every i in 0..walks.size {
    every id: DogId { sets[i].has(id) == walks[i].has(id) }
  }

  Arrangement { walks: sets }
}

pub fn Arrangement.has(self, id: DogId) -> Bool { @walks.any(walk => walk.has(id)) }

// Whether two dogs have their places on the same walk. A dog that has a place joins itself.
pub spec fn Arrangement.joins(self, a: DogId, b: DogId) -> Bool {
  any walk in @walks { walk.has(a) and walk.has(b) }
}

pub spec fn share_a_walk(walks: [List<DogId>], a: DogId, b: DogId) -> Bool {
  any walk in walks { walk.has(a) and walk.has(b) }
}

pub spec fn Arrangement.is_left_from(self, before: Arrangement, gone: DogId) -> Bool {
  opaque
  every a: DogId {
    every b: DogId {
      @joins(a, b) == (before.joins(a, b) and a != gone and b != gone)
    }
  }
}

// A walk goes with its last dog.
pub fn Arrangement.without(self, gone: DogId) -> Arrangement {
  claim result.is_left_from(self, gone)

  walks = @walks.map(walk => walk.filter(id => id != gone))
  kept = walks.filter(walk => not walk.is_empty())
  prove every id: DogId {
    walks.count(walk => walk.has(id))
      == if id == gone { 0 } else { @walks.count(walk => walk.has(id)) }
  }

  prove every id: DogId {
    kept.count(walk => walk.has(id)) == walks.count(walk => walk.has(id))
  }

  prove every i in 0..walks.size {
    every id: DogId { walks[i].has(id) == (@walks[i].has(id) and id != gone) }
  }

  prove every a: DogId {
    every b: DogId {
      (any walk in walks { walk.has(a) and walk.has(b) })
        == (@joins(a, b) and a != gone and b != gone)
    }
  }

  prove every a: DogId {
    every b: DogId {
      kept.count(walk => walk.has(a) and walk.has(b))
        == walks.count(walk => walk.has(a) and walk.has(b))
    }
  }

  Arrangement { walks: kept }
}

// Each of these dogs that has no place yet gets a walk of its own, after the others.
pub fn Arrangement.including(self, dogs: Set<DogId>) -> Arrangement {
  claim every a: DogId {
    every b: DogId {
      result.joins(a, b) == (@joins(a, b) or (a == b and dogs.has(a)))
    }
  }

  newcomers = dogs.keys().filter(id => not @has(id))
  alone = newcomers.map(id => Set.of([id]))
  prove every i in 0..alone.size {
    every id: DogId { alone[i].has(id) == (id == newcomers[i]) }
  }

  prove every id: DogId {
    alone.count(walk => walk.has(id)) == newcomers.count(other => other == id)
  }

  prove every id: DogId {
    newcomers.count(other => other == id) == if dogs.has(id) and not @has(id) { 1 } else { 0 }
  }

  prove every id: DogId {
    @walks.count(walk => walk.has(id)) == if @has(id) { 1 } else { 0 }
  }

  Arrangement { walks: @walks + alone }
}

// The walks that are left when only these dogs come.
pub fn Arrangement.among(self, dogs: [DogId]) -> List<List<DogId>> {
  claim every id: DogId {
    result.count(walk => walk.has(id)) == if dogs.has(id) and @has(id) { 1 } else { 0 }
  }

  claim every a: DogId {
    every b: DogId {
      share_a_walk(result, a, b) == (@joins(a, b) and dogs.has(a) and dogs.has(b))
    }
  }

  claim every walk in result { not walk.is_empty() }
  claim if dogs.all_distinct(id => id) {
    every walk in result { walk.all_distinct(id => id) }
  }

  walks = @walks.map(walk => dogs.filter(id => walk.has(id)))
  kept = walks.filter(walk => not walk.is_empty())
  prove every i in 0..walks.size {
    every id: DogId { walks[i].has(id) == (@walks[i].has(id) and dogs.has(id)) }
  }

  prove every id: DogId {
    walks.count(walk => walk.has(id))
      == if dogs.has(id) { @walks.count(walk => walk.has(id)) } else { 0 }
  }

  prove every a: DogId {
    every b: DogId {
      share_a_walk(walks, a, b) == (@joins(a, b) and dogs.has(a) and dogs.has(b))
    }
  }

  kept
}

pub spec fn Arrangement.is_moved_from(
  self,
  before: Arrangement,
  dog: DogId,
  beside: DogId?,
) -> Bool {
  has_arrived = every id: DogId {
    @joins(dog, id) == (id == dog or (beside is some(other) and before.joins(other, id)))
  }

  has_arrived and every a: DogId {
    every b: DogId { a == dog or b == dog or @joins(a, b) == before.joins(a, b) }
  }
}

// Puts a dog on another's walk, or with none, on a new one that goes last.
pub fn Arrangement.moved(self, dog: DogId, beside: DogId?) -> Arrangement {
  require if beside is some(other) { other != dog and @has(other) } else { true }
  claim result.is_moved_from(self, dog, beside)

  rest = @without(dog)
  other = beside else return rest.including(Set.of([dog]))
  walks = rest.walks.map(walk => if walk.has(other) { walk.union(Set.of([dog])) } else { walk })
  prove rest.joins(other, other) and not rest.joins(dog, dog)
  prove every i in 0..walks.size {
    every id: DogId {
      walks[i].has(id) == rest.walks[i].has(if id == dog { other } else { id })
    }
  }

  prove every id: DogId {
    walks.count(walk => walk.has(id))
      == rest.walks.count(walk => walk.has(if id == dog { other } else { id }))
  }

  prove every id: DogId { rest.walks.count(walk => walk.has(id)) <= 1 }
  prove every id: DogId { walks.count(walk => walk.has(id)) <= 1 }
  Arrangement { walks }
}
