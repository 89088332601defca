// A made-up round of dogs, so that there's something to explore on the first visit.
import ./bonds { Bond, Pair }
import ./book { Book }
import ./dog { Breed, Coat, Dog, DogId }
import ./harmony
import ./week { Day }

table Cast | breed: Breed | coat: Coat | note: Str {
  tango    | :retriever   | :golden    | "Eleven years old, and nothing ruffles him."
  luna     | :collie      | :black     | "Herds the others at every crossing."
  rocco    | :bulldog     | :gray      | "Believes that he's a much bigger dog."
  milanesa | :dachshund   | :red       | "Stops at every bakery on Santa Fe."
  frida    | :poodle      | :white     | "Won't step in a puddle."
  negra    | :mixed       | :black     | "Came in from the street, and has seen it all."
  fernet   | :shepherd    | :brown     | "Barks at the number 60 bus."
  alfajor  | :pug         | :cream     | "Has to be carried for the last two blocks."
  pampa    | :greyhound   | :gray      | "Shy, until there's room to run."
  chispa   | :beagle      | :golden    | "Follows her nose, and forgets the rest."
  borges   | :schnauzer   | :gray      | "Likes paths that fork."
  canela   | :mixed       | :red       | "Greets every doorman in San Telmo."
  truco    | :dalmatian   | :white     | "Bluffs."
  lobo     | :husky       | :black     | "Sings along with sirens."
  mora     | :mixed       | :brown     | "Just adopted. She only knows Canela, from next door."
  pipa     | :poodle      | :red       | "Eight months old, and all springs."
}

const packs: List<(Text, List<Cast>)> = [
  ("Bosques de Palermo", [:tango, :luna, :rocco, :milanesa, :frida]),
  ("Parque Centenario", [:negra, :fernet, :alfajor, :pampa, :chispa]),
  ("Parque Lezama", [:borges, :canela, :truco, :lobo]),
]

const workdays: List<Day> = [:monday, :tuesday, :wednesday, :thursday, :friday]

// Packmates are friends too, unless they're among the calmed pairs.
const friendships: List<(Cast, List<Cast>)> = [
  (:tango, [:negra, :canela, :pampa, :chispa]),
  (:luna, [:negra, :canela, :pampa, :truco]),
  (:frida, [:borges, :canela]),
  (:pampa, [:canela, :truco]),
  (:alfajor, [:milanesa, :pipa]),
  (:chispa, [:lobo]),
  (:mora, [:canela]),
]

const quarrels: List<(Cast, Cast)> = [
  (:rocco, :fernet), (:luna, :lobo), (:milanesa, :pampa), (:pipa, :fernet),
]

const calmed_pairs: List<(Cast, Cast, Cast)> = [
  (:rocco, :luna, :tango),
  (:rocco, :milanesa, :tango),
  (:fernet, :chispa, :negra),
  (:luna, :chispa, :negra),
]

pub fn sample_book() -> Book {
  write_sample() catch _ { panic("the sample keeps the book's rules") }
}

fn write_sample() -> Book {
  var book = Book()
  ids = Map.of(Cast.all, who => (who, book.add_dog(who.dog())))
  for (name, members) in packs {
    dogs = members.map(who => ids[who])
    for pair in harmony.pairs_among(dogs) { book.record(pair, :friends) }
    book.establish(name, dogs)
    for day in workdays { book.set_ticks(day, dogs, true) }
  }

  for (who, friends) in friendships {
    for friend in friends { book.record(Pair(ids[who], ids[friend]), :friends) }
  }

  for (a, b) in quarrels { book.record(Pair(ids[a], ids[b]), :quarrel) }
  for (a, b, calmer) in calmed_pairs { book.record(Pair(ids[a], ids[b]), :calmed_by(ids[calmer])) }
  book.join_trial([ids[:tango], ids[:luna]])
  book
}

fn Cast.dog(self) -> Dog {
  Dog { name: @name[..1].upper_ascii() + @name[1..], breed: @breed, coat: @coat, note: @note }
}

test "the sample's packs are all at ease, and it has two newcomers" {
  book = sample_book()
  for _, pack in book.packs { expect harmony.flags(book.bonds, pack.keys()) == [] }
  expect book.newcomers().map(id => book.name_of(id)) == ["Mora", "Pipa"]
}

test "the sample's packs come from Monday to Friday" {
  book = sample_book()
  expect Day.all.map(day => book.coming_on(day).size) == [14, 14, 14, 14, 14, 0, 0]
  expect not book.newcomers().any(id => book.coming_on(:monday).has(id))
}
