// What the web says about each dog.
import ./bonds { Pair }
import ./book { Book }
import ./dog { DogId }
import ./harmony
import ./routes { Route }
import ./week { Day }
import ./wording

pub type Standing = neutral | member | flagged | welcome | faded | quarreling | planned

// `walk` is the number of the introduction at which the centered dog meets this one, or of its walk
// in a round.
pub data Tag { standing: Standing = :neutral, caption: Text = "", walk: Int? = none }

// Which established packs each dog walks with.
pub fn for_overview(book: Book) -> Map<DogId, Tag> {
  Map.of(book.dogs.keys(), id => (id, Tag { caption: packs_of(book, id) }))
}

fn packs_of(book: Book, id: DogId) -> Text {
  names = book.packs.filter((_, pack) => pack.has(id)).keys()
  match names {
    [] => "No pack yet"
    [only] => only
    else => "{names.size} packs"
  }
}

// How each dog stands with the trial pack.
pub fn for_trial(book: Book, center: DogId?) -> Map<DogId, Tag> {
  spec party = book.party(center)
  claim party.is_empty() or every id, _ in book.dogs {
    result.get(id) is some(tag) and tag.standing == standing_with(book, party, id)
  }

  // A + never suggests a walk with a quarrel in it.
  claim every id, tag in result {
    if tag.standing is :welcome { harmony.has_no_quarrel(book.bonds, party + [id]) }
  }

  pack = book.party(center)
  if pack.is_empty() { return for_overview(book) }
  flags = harmony.flags(book.bonds, pack)
  quarrels = harmony.quarrels(book.bonds, pack)
  Map.of(book.dogs.keys(), id => (id, trial_tag(book, pack, flags, quarrels, id)))
}

spec fn standing_with(book: Book, pack: [DogId], id: DogId) -> Standing {
  gets_along = every member in pack {
    member == id or harmony.are_at_ease(book.bonds, pack, member, id)
  }

  if pack.has(id) and not gets_along { return :flagged }
  if pack.has(id) {
    return if book.trial.has(id) { :member } else { :neutral }
  }

  if gets_along and harmony.has_no_quarrel(book.bonds, pack) { return :welcome }
  if pack.any(member => book.bonds.between(member, id) is :quarrel) { :quarreling } else { :faded }
}

fn trial_tag(
  book: Book,
  pack: [DogId],
  flags: [harmony.Flag],
  quarrels: [harmony.Flag],
  id: DogId,
) -> Tag {
  proved require harmony.flags(book.bonds, pack) returns _
    and flags == harmony.flags(book.bonds, pack)
  proved require harmony.quarrels(book.bonds, pack) returns _
    and quarrels == harmony.quarrels(book.bonds, pack)
  claim result.standing == standing_with(book, pack, id)

  if flags.first_where(flag => flag.pair.has(id)) is some(flag) {
    return Tag { standing: :flagged, caption: wording.reason(book, flag, id) }
  }

  match harmony.prospect_given(book.bonds, pack, quarrels, id) {
    :member if book.trial.has(id) => Tag { standing: :member, caption: "In the pack" }
    :member => Tag { caption: "Starts the pack" }
    :welcome => Tag { standing: :welcome, caption: thanks(book, pack, id) }
    :waits(_) => Tag { standing: :faded, caption: "Settle the quarrel first" }
    :needs(calmers) => Tag { standing: :faded, caption: "Needs {wording.names(book, calmers)} too" }
    :unsuitable(flag) => unsuitable(book, flag, id)
  }
}

fn unsuitable(book: Book, flag: harmony.Flag, id: DogId) -> Tag {
  standing: Standing = if flag.bond is :quarrel { :quarreling } else { :faded }
  Tag { standing, caption: wording.reason(book, flag, id) }
}

// Names the members without whom a welcome dog couldn't come.
fn thanks(book: Book, pack: [DogId], id: DogId) -> Text {
  calmers =
    pack.filter(calmer => pack.any(member => book.bonds.between(member, id) == :calmed_by(calmer)))
  if calmers.is_empty() { "" } else { "Calmed by {wording.names(book, calmers)}" }
}

// How each dog gets along with the centered one.
pub fn for_bonds(book: Book, center: DogId) -> Map<DogId, Tag> {
  Map.of(book.dogs.keys(), id => (id, bond_tag(book, center, id)))
}

fn bond_tag(book: Book, center: DogId, id: DogId) -> Tag {
  if id == center { return Tag {} }
  bond = book.bonds.between(center, id)
  standing: Standing = match bond {
    :strangers => :faded
    :quarrel => :quarreling
    :lost_calmer(_) => :flagged
    :friends | :calmed_by(_) => :neutral
  }

  Tag { standing, caption: wording.bond_label(book, bond) }
}

// When the newcomer meets each dog on its route. Those that have no part in it fade.
pub fn for_route(book: Book, newcomer: DogId, route: Route) -> Map<DogId, Tag> {
  var all = for_bonds(book, newcomer)
  cast = route.cast()
  for id in book.dogs.keys() {
    if not cast.has(id) { all[id] = Tag { standing: :faded } }
  }

  for i, walk in route.walks() {
    if not walk.meeting.has(newcomer) { continue }
    caption = if i == 0 { "Next to meet" } else { "On walk {i + 1}" }
    all[walk.meeting.other_than(newcomer)] = Tag { standing: :planned, caption, walk: i + 1 }
  }

  all
}

// Which of a day's walks each dog is on. The others fade.
pub fn for_round(book: Book, day: Day, walks: [List<DogId>]) -> Map<DogId, Tag> {
  claim every id, _ in book.dogs { result.has(id) }
  claim every id, tag in result { tells_walk(tag, walks, id) }

  Map.of(book.dogs.keys(), id => (id, round_tag(book, day, walks, id)))
}

spec fn tells_walk(tag: Tag, walks: [List<DogId>], id: DogId) -> Bool {
  if tag.walk is some(number) {
    tag.standing is :planned and 1 <= number <= walks.size and walks[number - 1].has(id)
  } else {
    tag.standing is :faded and every walk in walks { not walk.has(id) }
  }
}

fn round_tag(book: Book, day: Day, walks: [List<DogId>], id: DogId) -> Tag {
  claim tells_walk(result, walks, id)

  if walks.find_where(walk => walk.has(id)) is some(i) {
    return Tag { standing: :planned, caption: "Walk {i + 1}", walk: i + 1 }
  }

  caption = if book.week.away.has(id) { "Away" } else { "Not on {day.label}" }
  Tag { standing: :faded, caption }
}
