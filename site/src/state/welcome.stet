// The introductions that are being planned for the centered dog.
import widgets/toasts
import ../rules/bonds { Bond, Pair }
import ../rules/book { Book }
import ../rules/choices { Choice }
import ../rules/dog { DogId }
import ../rules/routes { Destination, Route }
import ../rules/wording
import ./chosen_packs
import ./focus
import ./notebook

// A dog that the walker saw in Introductions, with the pack that was showing and the others.
data Sight { edition: Int, dog: DogId, pack: Destination?, packs: List<Destination> }

var last_seen: Sight? = none

// What she came back to. Its pack stays while she looks at that dog, unless one is chosen.
var resumed: Sight? = none

live mark = notebook.numbering.for_chosen_packs()

live choice: Choice? = if focus.center is some(id) {
  chosen_packs.of(@mark, notebook.book, id)
} else {
  none
}

pub live trial_route: Route? = if focus.center is some(id) and @choice?.has_trial_plan == true {
  routes.into_trial(notebook.book, id)
} else {
  none
}

pub live choices: List<Route> = if focus.mode is :introductions and focus.center is some(id) {
  established = routes.all_for(notebook.book, id)
  if @trial_route is some(first) { [first] + established } else { established }
} else {
  []
}

live has_chosen = @choices.any(route => route.pack == @choice?.pack)

pub live route =
  routes.pick(@choices, if @has_chosen { @choice?.pack } else { if_centered(@resumed)?.pack })

live in_view = focus.center.map(dog => Sight {
  edition: notebook.numbering.for_work_in_hand(),
  dog,
  pack: @route?.pack,
  packs: @choices.map(route => route.pack),
})

fn if_centered(sight: Sight?) -> Sight? {
  if sight?.dog == focus.center and sight?.edition == notebook.numbering.for_work_in_hand() {
    sight
  } else {
    none
  }
}

task note_what_she_sees {
  run while focus.mode is :introductions
  restart on @in_view

  @resumed = if_centered(@resumed)
  if @in_view is not none { @last_seen = @in_view }
}

// Goes back to what she last saw, if that's the centered dog and it hasn't been welcomed since.
pub fn resume() -> Bool {
  @resumed = if_centered(@last_seen)
  if @resumed is some(sight) and sight.has_joined(notebook.book) { @resumed = none }
  @resumed is not none
}

// The book is all that this tab knows of a welcome in another.
fn Sight.has_joined(self, book: Book) -> Bool {
  @packs.any(pack => match pack {
    :trial => @pack == pack and book.trial.has(@dog)
    :established(name) => book.packs.get(name)?.has(@dog) == true
  })
}

fn choose_for(id: DogId, pack: Destination) {
  chosen_packs.choose(@mark, notebook.book, id, pack, notebook.is_book_unsaved)
}

pub fn choose(pack: Destination) {
  if focus.center is some(id) { choose_for(id, pack) }
}

// Turns to the centered dog's introductions into the trial pack.
pub fn plan_into_trial(id: DogId) {
  choose_for(id, :trial)
  focus.show(:introductions)
}

pub fn record_outcome(pack: Destination, meeting: Pair, outcome: Bond) {
  // A walk that went badly shouldn't silently switch the plan to another pack.
  choose(pack)
  notebook.attempt(book => book.record(meeting, outcome))
}

pub fn join(pack: Destination, newcomer: DogId) {
  has_joined = notebook.attempt(book => match pack {
    :trial => book.admit_to_trial(newcomer)
    :established(name) => book.admit(name, newcomer)
  })

  if has_joined {
    toasts.show(wording.arrival(notebook.book, pack, newcomer), kind: :success)
    @last_seen = none
    focus.show(:pack)
  }
}
