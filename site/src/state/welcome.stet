// The introductions that are being planned for the centered dog.
import widgets/toasts
import ../rules/bonds { Bond, Pair }
import ../rules/choices { Choice }
import ../rules/dog { DogId }
import ../rules/routes { Destination, Route }
import ../rules/wording
import ./focus
import ./notebook

live choice: Choice? = if focus.center is some(id) { notebook.choice_for(id) } else { none }

pub live trial_route: Route? = if focus.center is some(id) and @choice?.has_trial_plan == true {
  routes.into_trial(notebook.book, id)
} else {
  none
}

pub live choices: List<Route> = if focus.mode is :introductions and focus.center is some(id) {
  established = routes.all_for(notebook.book, id)
  if @trial_route is some(first) { [first] + established } else { established }
} else {
  []
}

pub live route = routes.pick(@choices, @choice?.pack)

pub fn choose(pack: Destination) {
  if focus.center is some(id) { notebook.choose(id, pack) }
}

// Turns to the centered dog's introductions into the trial pack.
pub fn plan_into_trial(id: DogId) {
  notebook.choose(id, :trial)
  focus.show(:introductions)
}

pub fn record_outcome(pack: Destination, meeting: Pair, outcome: Bond) {
  // A walk that went badly shouldn't silently switch the plan to another pack.
  choose(pack)
  notebook.attempt(book => book.record(meeting, outcome))
}

pub fn join(pack: Destination, newcomer: DogId) {
  has_joined = notebook.attempt(book => match pack {
    :trial => book.admit_to_trial(newcomer)
    :established(name) => book.admit(name, newcomer)
  })

  if has_joined {
    toasts.show(wording.arrival(notebook.book, pack, newcomer), kind: :success)
    focus.show(:pack)
  }
}
