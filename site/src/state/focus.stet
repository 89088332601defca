// What the walker is looking at.
import ../rules/dog { DogId }
import ./notebook

var chosen: DogId? = notebook.trial.last()

// The dog in the middle of the web. Without one, the web shows everyone alike.
pub live center: DogId? = if @chosen is some(id) and notebook.book.dogs.has(id) { id } else { none }

pub fn center_on(id: DogId?) { @chosen = id }
