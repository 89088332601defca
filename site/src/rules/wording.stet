// Puts the rules' findings into words.
import ./bonds { Bond, Pair }
import ./book { Book, Refusal }
import ./dog { DogId }
import ./harmony { Flag }
import ./routes { Destination }
import ./shown_round { Fault, ShownRound }
import ./week { Day }

// Gives "Tango", "Tango and Luna" or "Tango, Luna and Rocco".
pub fn names(book: Book, ids: [DogId]) -> Text {
  all = ids.map(id => book.name_of(id))
  if all.size < 2 { return all.join("") }
  "{all[..all.size - 1].join(", ")} and {all[all.size - 1]}"
}

pub fn bond_label(book: Book, bond: Bond) -> Text {
  match bond {
    :friends => "Friends"
    :quarrel => "They quarrel"
    :strangers => "Never met"
    :calmed_by(calmer) => "Only with {book.name_of(calmer)}"
    :lost_calmer(name) => "Relied on {name}, who has left"
  }
}

// A few words to go under one of the flagged pair.
pub fn reason(book: Book, flag: Flag, id: DogId) -> Text {
  other = book.name_of(flag.pair.other_than(id))
  match flag.bond {
    :quarrel => "Quarrels with {other}"
    :strangers => "Hasn't met {other}"
    :calmed_by(calmer) => "Needs {book.name_of(calmer)} too"
    :lost_calmer(_) => "Uneasy with {other}"
    :friends => panic("friends are never flagged")
  }
}

pub fn sentence(book: Book, flag: Flag) -> Text {
  both = names(book, [flag.pair.first, flag.pair.second])
  match flag.bond {
    :quarrel => "{both} quarrel."
    :strangers => "{both} have never met."
    :calmed_by(calmer) => "{both} behave only when {book.name_of(calmer)} comes too."
    :lost_calmer(name) => "{both} relied on {name}, who has left."
    :friends => panic("friends are never flagged")
  }
}

// Names the newcomer first, if it's one of the pair.
pub fn meeting(book: Book, pair: Pair, newcomer: DogId) -> Text {
  guest = if pair.has(newcomer) { newcomer } else { pair.first }
  "{book.name_of(guest)} meets {book.name_of(pair.other_than(guest))}"
}

pub fn company(book: Book, dogs: [DogId]) -> Text {
  if dogs.is_empty() { "Just the two of them" } else { "With {names(book, dogs)} for company" }
}

pub fn arrival(book: Book, pack: Destination, newcomer: DogId) -> Text {
  match pack {
    :trial => "{book.name_of(newcomer)} has joined the trial pack."
    :established(name) => "{book.name_of(newcomer)} now walks with {name}."
  }
}

pub fn round_summary(round: ShownRound, day: Day) -> Text {
  if round.walks.is_empty() { return "Nobody comes on {day.label}." }
  dogs = round.walks.sum(walk => walk.size).with_noun("dog", "dogs")
  count = "{dogs} in {round.walks.size.with_noun("walk", "walks")}."
  if round.source is :walker { return "{count} Arranged by you." }
  if round.is_surely_shortest { count } else { "{count} There may be a shorter round." }
}

pub fn why_set_aside(book: Book, fault: Fault) -> Text {
  match fault {
    :crowded(dogs) =>
      "The walk with {names(book, dogs)} has {dogs.size} dogs, and the limit is {book.week.limit}."
    :uneasy(flag) => sentence(book, flag)
  }
}

pub fn why_not_moved(book: Book, fault: Fault) -> Text {
  match fault {
    :crowded(_) => "That walk is full, at the limit of {book.week.limit}."
    :uneasy(flag) => sentence(book, flag)
  }
}

pub fn reliance(book: Book, pair: Pair, calmer: DogId) -> Text {
  "{names(book, [pair.first, pair.second])} rely on {book.name_of(calmer)}."
}

pub table refusal(why: Refusal) -> Str {
  :name_taken    => "Another dog has that name. Add an initial to tell them apart."
  :unknown_dog   => "That dog is no longer in your book."
  :unknown_pack  => "That pack has been disbanded."
  :too_few_dogs  => "A pack needs at least two dogs."
  :not_at_ease   => "Those dogs can't walk together."
  :book_replaced => "Your book has been replaced, so nothing was changed."
  :book_changed  => "Another tab has changed your book. Take a look, and then try again."
  :dog_changed   => "Another tab has changed the same detail. Cancel to see what it says now."
  :no_ids_left   => "This book can't take any more dogs."
  :walk_full     => "That walk is full."
  :no_such_move  => "The round has changed. Take a look, and then try again."
}
