// Every change to the week: its ticks, away marks, limit and arranged walks.
part of book

// The dogs that are ticked for a day and aren't away, in the order that they were added.
pub fn Book.coming_on(self, day: Day) -> List<DogId> {
  claim every id: DogId {
    result.has(id) == (@week.ticks.has(Tick { day, dog: id }) and not @week.away.has(id))
  }

  claim result.all_distinct(id => id)

  @dogs.keys().filter(id => @week.comes(day, id)).sorted()
}

pub fn Book.set_ticks(edit self, day: Day, dogs: [DogId], is_ticked: Bool) {
  claim succeeds == every id in dogs { @dogs.has(id) }
  claim if succeeds {
    every tick: Tick {
      @week.ticks.has(tick)
        == if tick.day == day and dogs.has(tick.dog) {
          is_ticked
        } else {
          (old @week).ticks.has(tick)
        }
    }
  }

  claim identical(@week, Week { ..old @week, ticks: @week.ticks })
  claim identical(self, if fails { old self } else { Book { ..old self, week: @week } })

  if not dogs.all(id => @dogs.has(id)) { fail Refusal.unknown_dog }
  ticks = dogs.map(dog => Tick { day, dog })
  if is_ticked {
    @week.ticks.extend(ticks)
  } else {
    @week.ticks.retain(tick => not ticks.has(tick))
  }
}

pub fn Book.set_away(edit self, id: DogId, is_away: Bool) {
  claim succeeds == @dogs.has(id)
  claim if succeeds { @week.away.has(id) == is_away }
  claim every other: DogId {
    other == id or @week.away.has(other) == (old @week).away.has(other)
  }

  // The dog keeps its ticks.
  claim identical(@week, Week { ..old @week, away: @week.away })
  claim identical(self, if fails { old self } else { Book { ..old self, week: @week } })

  if not @dogs.has(id) { fail Refusal.unknown_dog }
  if is_away { @week.away.add(id) } else { @week.away.swap_remove(id) }
}

pub fn Book.set_limit(edit self, limit: Limit) {
  claim identical(self, Book { ..old self, week: Week { ..old @week, limit } })

  @week.limit = limit
}

pub fn Book.keep_walks(edit self, day: Day, mine: Arrangement) {
  claim succeeds == every id: DogId { @dogs.has(id) or not mine.has(id) }
  claim if fails { identical(self, old self) } else { identical(@week.arranged.get(day), mine) }
  claim @differs_only_in_walks(old self, day)

  if not knows_walks(@dogs, mine) { fail Refusal.unknown_dog }
  @week.arranged[day] = mine
}

pub fn Book.forget_walks(edit self, day: Day) {
  claim not @week.arranged.has(day) and @differs_only_in_walks(old self, day)

  @week.arranged.swap_remove(day)
}

pub spec fn Book.differs_only_in_walks(self, before: Book, day: Day) -> Bool {
  identical(self, Book { ..before, week: Week { ..before.week, arranged: @week.arranged } })
    and every other: Day {
      other == day or identical(@week.arranged.get(other), before.week.arranged.get(other))
    }
}

// Takes out all that the week has of a dog that's leaving the book.
fn forget_days(edit week: Week, id: DogId) {
  week.ticks.retain(tick => tick.dog != id)
  week.away.retain(dog => dog != id)
  week.arranged = arranged_without(week.arranged, id)
}

fn arranged_without(arranged: Map<Day, Arrangement>, id: DogId) -> Map<Day, Arrangement> {
  claim every day: Day { result.has(day) == arranged.has(day) }
  claim every day, mine in result { mine.is_left_from(arranged[day], id) }

  var kept = Map<Day, Arrangement>()
  for day, mine in arranged { kept[day] = mine.without(id) }

  kept
}
