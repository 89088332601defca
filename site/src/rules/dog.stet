// What the walker writes down about one dog.
import json { Json }

pub type DogId = distinct Int
pub DogId is Json

pub type Name = Text where not it.is_blank(), "can't be blank"

pub table Breed | label: Str {
  mixed         | "Mixed breed"
  beagle        | "Beagle"
  collie        | "Border collie"
  dachshund     | "Dachshund"
  dalmatian     | "Dalmatian"
  bulldog       | "French bulldog"
  greyhound     | "Greyhound"
  husky         | "Husky"
  poodle        | "Poodle"
  pug           | "Pug"
  retriever     | "Retriever"
  schnauzer     | "Schnauzer"
  shepherd      | "Shepherd"
}

pub table Coat | label: Str {
  white        | "White"
  cream        | "Cream"
  golden       | "Golden"
  red          | "Red"
  brown        | "Brown"
  gray         | "Gray"
  black        | "Black"
}

// The breed and the coat only decide how the dog is drawn.
pub data Dog { name: Name, breed: Breed = :mixed, coat: Coat = :golden, note: Text = "" }
pub Dog is Json
