// A newcomer's ways into the trial pack and the established packs.
import ./book { Book }
import ./dog { DogId, Name }
import ./harmony { has_no_quarrel, is_at_ease }
import ./introductions { Plan, Walk }

pub type Destination = trial | established(Name)

pub fn Destination.label(self) -> Text {
  if self is :established(name) { name } else { "Trial pack" }
}

// `group` is who walks together once the plan is done, and `extras` are the calm dogs among them
// that would have to join the pack too.
pub data Route { key pack: Destination, group: List<DogId>, extras: List<DogId>, plan: Plan }

// A route into each established pack that the dog isn't in yet.
pub fn all_for(book: Book, newcomer: DogId) -> List<Route> {
  claim every name, pack in book.packs {
    result.any(route => route.pack == :established(name)) == not pack.has(newcomer)
  }

  claim result.all_distinct(route => route.pack)
  claim every route in result {
    route.pack is :established(name)
      and book.packs.get(name) is some(pack)
      and route.leads_into(book, pack.keys(), newcomer)
  }

  // Whatever is suggested, from the first small walk to the whole pack's, has no quarrel in it.
  claim every route in result {
    if route.plan is :walks(walks) {
      has_no_quarrel(book.bonds, route.group)
        and every walk in walks { has_no_quarrel(book.bonds, walk.dogs) }
    }
  }

  others = book.packs.filter((_, pack) => not pack.has(newcomer))
  others.map((name, pack) => route_into(book, :established(name), pack.keys(), newcomer))
}

// There's no route into a trial pack that's empty, or that has the dog already.
pub fn into_trial(book: Book, newcomer: DogId) -> Route? {
  claim (result is none) == (book.trial.is_empty() or book.trial.has(newcomer))

  // It introduces only dogs that would end up in the trial pack.
  spec coming = introductions.joined_pack(book.bonds, book.trial.keys(), newcomer)
  claim if result is some(route) {
    route.group == coming and every walk in route.walks() {
      coming.has(walk.meeting.first) and coming.has(walk.meeting.second)
    }
  }

  // Every rule for plans holds for it.
  claim if result is some(route) {
    route.pack is :trial and route.leads_into(book, book.trial.keys(), newcomer)
  }

  if book.trial.is_empty() or book.trial.has(newcomer) { return none }
  route_into(book, :trial, book.trial.keys(), newcomer)
}

// The group is the pack with the newcomer and the calm dogs that they need, and the plan is that
// group's.
spec fn Route.leads_into(self, book: Book, members: [DogId], newcomer: DogId) -> Bool {
  @group == introductions.joined_pack(book.bonds, members, newcomer)
    and @plan == introductions.plan(book.bonds, @group, book.dogs.keys())
    and every id: DogId {
      @extras.has(id) == (@group.has(id) and id != newcomer and not members.has(id))
    }
}

fn route_into(book: Book, pack: Destination, members: [DogId], newcomer: DogId) -> Route {
  claim result.pack == pack and result.leads_into(book, members, newcomer)

  // The last walk, with the whole pack, is suggested too, so it has to be as safe as the others.
  claim result.plan is :blocked(_) or introductions.is_safe(book.bonds, result.group)

  // The last press is offered just when it would be accepted.
  claim (result.plan is :walks([])) == is_at_ease(book.bonds, result.group)

  group = introductions.joined_pack(book.bonds, members, newcomer)
  extras = group.filter(id => id != newcomer and not members.has(id))
  Route { pack, group, extras, plan: introductions.plan(book.bonds, group, book.dogs.keys()) }
}

// The route into the wanted pack. Failing that, it's the open one with the fewest walks, or else a
// blocked one, which at least says what's wrong.
pub fn pick(routes: [Route], wanted: Destination?) -> Route? {
  claim (result is none) == routes.is_empty()
  claim if result is some(picked) {
    routes.has(picked)
      and if routes.any(route => route.pack == wanted) {
        picked.pack == wanted
      } else {
        every route in routes {
          if route.plan is :walks(walks) {
            picked.plan is :walks(fewest) and fewest.size <= walks.size
          }
        }
      }
  }

  if routes.first_where(route => route.pack == wanted) is some(found) { return found }
  routes.min_by(route => (route.plan is :blocked(_), route.walks().size))
}

pub fn Route.walks(self) -> List<Walk> {
  claim @plan == :walks(result) or (@plan is :blocked(_) and result.is_empty())

  if @plan is :walks(walks) { walks } else { [] }
}

// Everyone who has a part in the route, including friends who only come for company.
pub fn Route.cast(self) -> Set<DogId> { Set.of(@group + @walks().flat_map(walk => walk.dogs)) }
