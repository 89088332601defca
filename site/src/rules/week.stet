// Which dogs come on which days, how many the walker can hold, and the walks that she has arranged.
// Only book/days.stet changes them.
import json { Json }
import ./arrangement { Arrangement }
import ./dog { DogId }

pub table Day | label: Str {
  monday      | "Monday"
  tuesday     | "Tuesday"
  wednesday   | "Wednesday"
  thursday    | "Thursday"
  friday      | "Friday"
  saturday    | "Saturday"
  sunday      | "Sunday"
}

// The most dogs on a walk.
pub type Limit = Int where 1 <= it <= 20

pub data Tick { day: Day, dog: DogId }

pub data Week {
  ticks: Set<Tick> = Set(),
  away: Set<DogId> = Set(),
  limit: Limit = 8,
  arranged: Map<Day, Arrangement> = Map(),
}

pub Week is Json

pub fn Week.is_ticked(self, day: Day, dog: DogId) -> Bool { @ticks.has(Tick { day, dog }) }

pub fn Week.comes(self, day: Day, dog: DogId) -> Bool {
  @is_ticked(day, dog) and not @away.has(dog)
}
