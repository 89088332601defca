// The web: a button for each dog, over a thread for each bond.
import extra/zoomable { Zoomable }
import ../rules/bonds { Bond, Pair }
import ../rules/book { Book }
import ../rules/dog { Dog, DogId }
import ../rules/layout { Layout, Point }
import ../state/focus
import ../state/notebook
import ./portrait { Portrait }
import ./threads { Threads }

fn arrange(book: Book, center: DogId?) -> Layout {
  // Packmates sit side by side, which keeps most threads short.
  dogs = Set.of(book.packs.values().flat_map(pack => pack.keys()) + book.newcomers()).keys()
  middle = center else return layout.overview(dogs)
  near = dogs.filter(id => book.bonds.between(middle, id) is not :strangers)
  layout.around(middle, near, dogs.filter(id => id != middle and not near.has(id)))
}

pub view Web() {
  var pointed_at: DogId? = none
  live places = arrange(notebook.book, focus.center)

  <Zoomable label="The web of dogs" fills={true} most={4.0}>
    <div class="web" style.--columns={@places.width} style.--rows={@places.height}>
      <Threads places={@places} pointed_at={@pointed_at}/>
      for id, dog in notebook.book.dogs {
        <Knot
          id={id}
          dog={dog}
          place={@places.percent(id)}
          on.point={@pointed_at = if value { id } else { none }}
        />
      }
    </div>
  </Zoomable>
}

view Knot(id: DogId, dog: Dog, place: Point, on.point: Bool) {
  <button
    class="plain knot"
    aria-label="Center {dog.name}"
    aria-current={focus.center == id}
    data-dog={dog.name}
    style.--x="{place.x}%"
    style.--y="{place.y}%"
    on.click={focus.center_on(id)}
    on.pointerenter={on.point(true)}
    on.pointerleave={on.point(false)}
  >
    <span class="medal"><Portrait dog={dog}/></span>
    <span class="words"><b>{dog.name}</b></span>
  </button>
}
