// What the Introductions tab opens at.
//
// It comes back to the dog and the pack that it last showed, if that dog is centered and hasn't
// been welcomed since. Otherwise it turns to a dog that's in no pack, unless the centered one is in
// none or has a plan into the trial pack.
import ../rules/book { Book }
import ../rules/dog { DogId }
import ../rules/routes { Destination, Route }
import ./focus
import ./notebook

// A dog in Introductions, with the pack that was showing and all that were listed.
pub type Sight { dog: DogId, key_then: Int, pack: Destination?, listed: List<Destination> }

// `kept_pack` is the one that the walker came back to, for as long as she looks at this dog.
data Stay { last_seen: Sight, kept_pack: Destination?, was_welcomed_here: Bool = false }

var stay: Stay? = none

live key_now = notebook.numbering.for_work_in_hand()

live is_centered =
  @stay is some(stay) and stay.last_seen.dog == focus.center and stay.last_seen.key_then == @key_now

live kept_pack: Destination? = if @is_centered { @stay?.kept_pack } else { none }

pub fn open(has_trial_plan: Bool) {
  if @is_centered and @stay is some(stay) and not stay.is_over(notebook.book) {
    return keep(copy stay.last_seen.pack)
  }

  keep(none)
  newcomers = notebook.book.newcomers()
  needs_introductions = has_trial_plan or newcomers.any(id => id == focus.center)
  if not needs_introductions and newcomers.first() is some(first) { focus.center_on(first) }
}

fn keep(pack: Destination?) {
  if edit @stay is some(stay) { stay.kept_pack = pack }
}

// A stay is over once its dog has been welcomed. A welcome in this tab counts even if it's been
// undone, but the book is all that this tab knows of one in another.
fn Stay.is_over(self, book: Book) -> Bool {
  @was_welcomed_here or @last_seen.listed.any(pack => match pack {
    :trial => @last_seen.pack == pack and book.trial.has(@last_seen.dog)
    :established(name) => book.packs.get(name)?.has(@last_seen.dog) == true
  })
}

// A pack that's chosen, in any tab, comes before the one that she came back to.
pub fn pack_to_show(listed: [Route], chosen: Destination?) -> Destination? {
  if listed.any(route => route.pack == chosen) { chosen } else { @kept_pack }
}

// It's none while no dog is centered.
pub fn sight_of(shown: Route?, listed: [Route]) -> Sight? {
  focus.center.map(dog => Sight {
    dog,
    key_then: @key_now,
    pack: shown?.pack,
    listed: listed.map(route => route.pack),
  })
}

pub fn note_sight(sight: Sight?) {
  if sight is some(last_seen) {
    @stay = Stay { last_seen, kept_pack: @kept_pack }
  } else {
    keep(none)
  }
}

pub fn note_welcome() {
  if edit @stay is some(stay) { stay.was_welcomed_here = true }
}
