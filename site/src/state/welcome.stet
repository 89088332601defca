// The introductions that are being planned for the centered dog.
import widgets/toasts
import ../rules/bonds { Bond, Pair }
import ../rules/dog { DogId }
import ../rules/routes { Destination, Route }
import ../rules/wording
import ./focus
import ./notebook

var chosen_packs = Map<DogId, Destination>()

// The dogs for which the walker has asked for a plan into the trial pack.
var trial_hopefuls = Set<DogId>()

pub live trial_route: Route? = if focus.center is some(id) and @trial_hopefuls.has(id) {
  routes.into_trial(notebook.book, id)
} else {
  none
}

pub live choices: List<Route> = if focus.mode is :introductions and focus.center is some(id) {
  established = routes.all_for(notebook.book, id)
  if @trial_route is some(first) { [first] + established } else { established }
} else {
  []
}

live chosen_pack: Destination? = if focus.center is some(id) { @chosen_packs.get(id) } else { none }

pub live route = routes.pick(@choices, @chosen_pack)

pub fn choose(pack: Destination) {
  if focus.center is some(id) { @chosen_packs[id] = pack }
}

// Turns to the centered dog's introductions into the trial pack.
pub fn plan_into_trial(id: DogId) {
  @trial_hopefuls.add(id)
  @chosen_packs[id] = :trial
  focus.show(:introductions)
}

// Another book gives the same ids to other dogs, whether it comes from this tab, another, or Undo.
task forget_the_last_book {
  restart on notebook.edition

  @trial_hopefuls.clear()
  @chosen_packs.clear()
}

pub fn record_outcome(pack: Destination, meeting: Pair, outcome: Bond) {
  // A walk that went badly shouldn't silently switch the plan to another pack.
  choose(pack)
  notebook.attempt(book => book.record(meeting, outcome))
}

pub fn join(pack: Destination, newcomer: DogId) {
  has_joined = notebook.attempt(book => match pack {
    :trial => book.admit_to_trial(newcomer)
    :established(name) => book.admit(name, newcomer)
  })

  if has_joined {
    toasts.show(wording.arrival(notebook.book, pack, newcomer), kind: :success)
    focus.show(:pack)
  }
}
