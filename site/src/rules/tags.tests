import ./bonds { Bond }
import ./examples { ada, all_coming, bo, drawn_book, everyone, fig }
import ./routes

// Each thing that could truly be said against a dog's walking with the trial pack.
fn true_reasons(book: Book, id: DogId) -> List<Text> {
  var reasons = List<Text>()
  for member in book.trial {
    if member == id { continue }
    name = book.dogs[member].name
    match book.bonds.between(id, member) {
      :friends => continue
      :quarrel => reasons.push("Quarrels with {name}")
      :strangers => reasons.push("Hasn't met {name}")
      :lost_calmer(_) => reasons.push("Uneasy with {name}")
      :calmed_by(calmer) => if not book.trial.has(calmer) {
        reasons.push("Needs {book.dogs[calmer].name} too")
      }
    }
  }

  reasons
}

test "a flagged or faded dog's caption is a true reason, or names all the calm dogs that it needs" {
  for seed in 0..600 {
    book = drawn_book(u32(seed))
    tags = for_trial(book, none)
    for id in book.trial.keys() + [fig] {
      reasons = true_reasons(book, id)
      if harmony.prospect(book.bonds, book.trial.keys(), id) is :needs(_) {
        calmers = all_coming(book, book.trial)[book.trial.size + 1..]
        expect everyone.filter(dog => tags[id].caption.contains(book.name_of(dog)))
          == calmers.sorted()
      } else if not reasons.is_empty() {
        expect reasons.has(tags[id].caption)
      }
    }
  }
}

test "the web numbers just the newcomer's own meetings, each with its place in the plan" (
  seed: u32,
) {
  book = drawn_book(seed)
  route = routes.into_trial(book, fig) else panic("Fig is never on trial")
  tags = for_route(book, fig, route)
  for id in everyone {
    expect tags[id].walk
      == route.walks().find_where(walk => walk.meeting == Pair(fig, id)).map(i => i + 1)
  }
}

test "each kind of bond with the centered dog has its own look and words" {
  var book = drawn_book(0)
  cases: List<(Bond, Standing, Text)> = [
    (:friends, :neutral, "Friends"),
    (:quarrel, :quarreling, "They quarrel"),
    (:strangers, :faded, "Never met"),
    (:calmed_by(fig), :neutral, "Only with Fig"),
    (:lost_calmer("Gus"), :flagged, "Relied on Gus, who has left"),
  ]
  for (bond, standing, caption) in cases {
    book.record(Pair(ada, bo), bond)
    expect for_bonds(book, ada)[bo] == Tag { standing, caption }
  }
}
