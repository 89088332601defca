// The lines of the web, and their key.
import ../rules/bonds { Bond, Pair }
import ../rules/dog { DogId }
import ../rules/harmony
import ../rules/layout { Layout, Point }
import ../state/focus
import ../state/notebook
import ../state/welcome

// Any more faint threads than this behind a centered dog would only be a haze.
const most_in_background = 120

pub table Strand | label: Str {
  friends        | "Friends"
  calmed         | "Only with a calm dog"
  quarrel        | "Quarrel"
  lost           | "Lost their calm dog"
  strangers      | "Yet to meet"
}

pub table strand_of(bond: Bond) -> Strand {
  :friends        => :friends
  :calmed_by(_)   => :calmed
  :quarrel        => :quarrel
  :lost_calmer(_) => :lost
  :strangers      => :strangers
}

// A thread for each bond, and one for each meeting that's planned.
live strands: Map<Pair, Strand> = {
  bonds = notebook.book.bonds
  meetings = (welcome.route?.walks() else []).map(walk => walk.meeting)
  Map.of(bonds.recorded.keys() + meetings, pair => (pair, strand_of(bonds.of(pair))))
}

// The centered dog's own threads. On its way into a pack, only those to that pack's walks count.
live spokes: Set<Pair> = if focus.center is some(center) {
  others = welcome.route?.cast() else Set.of(notebook.everyone)
  Set.of(others.map(other => Pair(center, other)))
} else {
  Set()
}

live is_crowded = focus.center is not none and @strands.size > most_in_background

live flagged: List<Pair> = {
  in_trial = if focus.mode is :pack { notebook.trial_flags } else { [] }
  (in_trial + harmony.left_without_calmer(notebook.book.bonds)).map(flag => flag.pair)
}

// A thread bows toward the middle, which keeps it clear of the other dogs in its ring. One
// that would cross the middle swerves, or it would seem to end at the centered dog.
fn curve(from: Point, to: Point, has_center: Bool) -> Text {
  var bend = Point { x: (from.x + to.x + 50.0) / 3.0, y: (from.y + to.y + 50.0) / 3.0 }
  are_opposite = (from.x - 50.0) * (to.x - 50.0) + (from.y - 50.0) * (to.y - 50.0) < 0.0
  if has_center and are_opposite {
    is_clockwise = (from.x - 50.0) * (to.y - 50.0) > (from.y - 50.0) * (to.x - 50.0)
    swerve = if is_clockwise { 0.2 } else { -0.2 }
    bend.x += swerve * (to.y - from.y)
    bend.y -= swerve * (to.x - from.x)
  }

  "M{coordinates(from)} Q{coordinates(bend)} {coordinates(to)}"
}

fn coordinates(point: Point) -> Text { "{point.x.to_fixed(2)} {point.y.to_fixed(2)}" }

pub view Threads(places: Layout, pointed_at: DogId?) {
  book = notebook.book

  <svg
    class="threads"
    class.overview={focus.center is none}
    viewBox="0 0 100 100"
    preserveAspectRatio="none"
    aria-hidden="true"
  >
    for pair, strand in @strands {
      is_lit = pointed_at is some(id) and pair.has(id)
      is_in_front = is_lit or @spokes.has(pair) or @flagged.has(pair)
      if @is_crowded and not is_in_front { continue }
      <path
        d={curve(places.percent(pair.first), places.percent(pair.second), focus.center is not none)}
        data-strand={strand}
        data-pair="{book.name_of(pair.first)} {book.name_of(pair.second)}"
        class.spoke={@spokes.has(pair)}
        class.flagged={@flagged.has(pair)}
        class.lit={is_lit}
      />
    }
  </svg>
}

pub view Legend() {
  <ul class="legend" aria-label="Key to the threads">
    for strand in Strand.all {
      if not @strands.values().has(strand) { continue }
      <li>
        <svg viewBox="0 0 28 6" aria-hidden="true">
          <path class="spoke" data-strand={strand} d="M2 3H26"/>
        </svg>
        {strand.label}
      </li>
    }
  </ul>
}
