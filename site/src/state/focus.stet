// What the walker is looking at.
import ../rules/dog { DogId }
import ./notebook

pub table Mode  | label: Str {
  pack          | "Build a pack"
  friendships   | "Friendships"
  introductions | "Introductions"
  rounds        | "Rounds"
}

// A dog that was centered, with the key that its id had then.
data Pick { dog: DogId, key_then: Int }

pub var mode = Mode.pack
var chosen: Pick? = notebook.trial.last().map(id => Pick(id))

// The dog in the middle of the web. Without one, the web shows everyone alike.
pub live center: DogId? = if @chosen is some(pick) and pick.still_holds() { pick.dog } else { none }

fn Pick.new(dog: DogId) -> Pick { Pick { dog, key_then: notebook.numbering.for_center(dog) } }

fn Pick.still_holds(self) -> Bool {
  notebook.book.dogs.has(@dog) and notebook.numbering.for_center(@dog) == @key_then
}

pub fn show(wanted: Mode) { @mode = wanted }

pub fn center_on(id: DogId?) { @chosen = id.map(dog => Pick(dog)) }

// Adds a companion to the trial pack, and moves on to it.
pub fn follow(id: DogId) {
  centered = @center
  notebook.attempt(book => book.follow(centered, id))
  center_on(id)
}

pub fn fill_trial() {
  centered = @center
  notebook.attempt(book => book.fill_trial(centered))
}
