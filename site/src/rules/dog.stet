// What the walker writes down about one dog.
import json { Json }

pub type DogId = distinct Int
pub DogId is Json

pub type Name = Text where not it.is_blank(), "can't be blank"

pub table Breed | label: Str {
  mixed         | "Mixed breed"
  beagle        | "Beagle"
  collie        | "Border collie"
  dachshund     | "Dachshund"
  dalmatian     | "Dalmatian"
  bulldog       | "French bulldog"
  greyhound     | "Greyhound"
  husky         | "Husky"
  poodle        | "Poodle"
  pug           | "Pug"
  retriever     | "Retriever"
  schnauzer     | "Schnauzer"
  shepherd      | "Shepherd"
}

pub table Coat | label: Str {
  white        | "White"
  cream        | "Cream"
  golden       | "Golden"
  red          | "Red"
  brown        | "Brown"
  gray         | "Gray"
  black        | "Black"
}

// The breed and the coat only decide how the dog is drawn.
pub data Dog { name: Name, breed: Breed = :mixed, coat: Coat = :golden, note: Text = "" }
pub Dog is Json

// This dog with the changes from a form, which began as `opened`. It's none if one of the same
// fields has been changed in another way since then.
pub fn Dog.merged(self, opened: Dog, typed: Dog) -> Dog? {
  claim if self == opened { result == typed }
  claim if typed == opened { result == self }

  Dog {
    name: try merge(opened.name, @name, typed.name),
    breed: try merge(opened.breed, @breed, typed.breed),
    coat: try merge(opened.coat, @coat, typed.coat),
    note: try merge(opened.note, @note, typed.note),
  }
}

fn merge<T: Equal + Copy>(opened: T, saved: T, typed: T) -> T? {
  // Neither change is lost.
  claim if result is some(kept) {
    (saved == opened or kept == saved) and (typed == opened or kept == typed)
  }

  if typed == opened or typed == saved { return saved }
  if saved == opened { typed } else { none }
}
