// The introductions that are being planned for the centered dog.
import widgets/toasts
import ../rules/bonds { Bond, Pair }
import ../rules/dog { DogId, Name }
import ../rules/routes { Route }
import ./focus
import ./notebook

var chosen_packs = Map<DogId, Name>()

pub live choices: List<Route> = if focus.mode is :introductions and focus.center is some(id) {
  routes.all_for(notebook.book, id)
} else {
  []
}

live chosen_pack: Name? = if focus.center is some(id) { @chosen_packs.get(id) } else { none }

pub live route = routes.pick(@choices, @chosen_pack)

pub fn choose(pack: Name) {
  if focus.center is some(id) { @chosen_packs[id] = pack }
}

// Turns to the centered dog's introductions, into a pack of this stranger's if there is one.
pub fn plan_to_meet(stranger: DogId) {
  focus.show(:introductions)
  if @choices.first_where(choice => choice.group.has(stranger)) is some(found) {
    choose(found.pack)
  }
}

pub fn record_outcome(pack: Name, meeting: Pair, outcome: Bond) {
  // A walk that went badly shouldn't silently switch the plan to another pack.
  choose(pack)
  notebook.attempt(book => book.record(meeting, outcome))
}

pub fn join(pack: Name, newcomer: DogId) {
  if notebook.attempt(book => book.admit(pack, newcomer)) {
    toasts.show("{notebook.book.name_of(newcomer)} now walks with {pack}.", kind: :success)
    focus.show(:pack)
  }
}
