// The introductions that are being planned for the centered dog.
import widgets/toasts
import ../rules/bonds { Bond, Pair }
import ../rules/choices { Choice }
import ../rules/dog { DogId }
import ../rules/routes { Destination, Route }
import ../rules/wording
import ./chosen_packs
import ./focus
import ./notebook
import ./stay

live mark = notebook.numbering.for_chosen_packs()

live choice: Choice? = if focus.center is some(id) {
  chosen_packs.of(@mark, notebook.book, id)
} else {
  none
}

live trial_route: Route? = if focus.center is some(id) and @choice?.has_trial_plan == true {
  routes.into_trial(notebook.book, id)
} else {
  none
}

// The centered dog's route into each pack that it could join.
pub live listed_routes: List<Route> = if focus.mode is :introductions and focus.center is some(id) {
  established = routes.all_for(notebook.book, id)
  if @trial_route is some(first) { [first] + established } else { established }
} else {
  []
}

pub live route = routes.pick(@listed_routes, stay.pack_to_show(@listed_routes, @choice?.pack))

live in_view = stay.sight_of(@route, @listed_routes)

task note_what_she_sees {
  run while focus.mode is :introductions
  restart on @in_view

  stay.note_sight(@in_view)
}

pub fn open() { stay.open(@trial_route is not none) }

fn choose_for(id: DogId, pack: Destination) {
  chosen_packs.choose(@mark, notebook.book, id, pack, notebook.is_book_unsaved)
}

pub fn choose(pack: Destination) {
  if focus.center is some(id) { choose_for(id, pack) }
}

// Turns to the centered dog's introductions into the trial pack.
pub fn plan_into_trial(id: DogId) {
  choose_for(id, :trial)
  focus.show(:introductions)
}

pub fn record_outcome(pack: Destination, meeting: Pair, outcome: Bond) {
  // A walk that went badly shouldn't silently switch the plan to another pack.
  choose(pack)
  notebook.attempt(book => book.record(meeting, outcome))
}

pub fn join(pack: Destination, newcomer: DogId) {
  has_joined = notebook.attempt(book => match pack {
    :trial => book.admit_to_trial(newcomer)
    :established(name) => book.admit(name, newcomer)
  })

  if has_joined {
    toasts.show(wording.arrival(notebook.book, pack, newcomer), kind: :success)
    stay.note_welcome()
    focus.show(:pack)
  }
}
