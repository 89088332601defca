// The lines of the web, and their key.
import ../rules/bonds { Bond, Pair }
import ../rules/dog { DogId }
import ../rules/layout { Layout, Point }
import ../state/focus
import ../state/notebook

pub table Strand | label: Str {
  friends        | "Friends"
  calmed         | "Only with a calm dog"
  quarrel        | "Quarrel"
  lost           | "Lost their calm dog"
  strangers      | "Strangers"
}

pub table strand_of(bond: Bond) -> Strand {
  :friends        => :friends
  :calmed_by(_)   => :calmed
  :quarrel        => :quarrel
  :lost_calmer(_) => :lost
  :strangers      => :strangers
}

// A thread bows toward the middle, which keeps it clear of the other dogs in its ring.
fn curve(from: Point, to: Point) -> Text {
  bend = Point { x: (from.x + to.x + 50.0) / 3.0, y: (from.y + to.y + 50.0) / 3.0 }
  "M{coordinates(from)} Q{coordinates(bend)} {coordinates(to)}"
}

fn coordinates(point: Point) -> Text { "{point.x.to_fixed(2)} {point.y.to_fixed(2)}" }

pub view Threads(places: Layout, pointed_at: DogId?) {
  book = notebook.book

  <svg
    class="threads"
    class.overview={focus.center is none}
    viewBox="0 0 100 100"
    preserveAspectRatio="none"
    aria-hidden="true"
  >
    for pair, bond in book.bonds.recorded {
      <path
        d={curve(places.percent(pair.first), places.percent(pair.second))}
        data-strand={strand_of(bond)}
        data-pair="{book.name_of(pair.first)} {book.name_of(pair.second)}"
        class.spoke={focus.center is some(id) and pair.has(id)}
        class.lit={pointed_at is some(id) and pair.has(id)}
      />
    }
  </svg>
}

pub view Legend() {
  <ul class="legend" aria-label="Key to the threads">
    for strand in Strand.all {
      if not notebook.book.bonds.recorded.any((_, bond) => strand_of(bond) == strand) { continue }
      <li>
        <svg viewBox="0 0 28 6" aria-hidden="true">
          <path class="spoke" data-strand={strand} d="M2 3H26"/>
        </svg>
        {strand.label}
      </li>
    }
  </ul>
}
