// The web: a button for each dog, over a thread for each bond.
import icons { Icon }
import extra/zoomable { Zoomable }
import ../rules/book { Book }
import ../rules/dog { Dog, DogId }
import ../rules/layout { Layout, Point }
import ../rules/routes { Route }
import ../rules/tags { Tag }
import ../state/focus
import ../state/notebook
import ../state/round
import ../state/welcome
import ./portrait { Portrait }
import ./threads { Threads }

// The inner ring has the dogs that the centered one has met, or those on its way into a pack.
fn arrange(book: Book, center: DogId?, route: Route?) -> Layout {
  // Packmates sit side by side, which keeps most threads short.
  dogs = Set.of(book.packs.values().flat_map(pack => pack.keys()) + book.newcomers()).keys()
  middle = center else return layout.overview(dogs)
  inner =
    route?.cast() else Set.of(dogs.filter(id => book.bonds.between(middle, id) is not :strangers))
  near = dogs.filter(id => id != middle and inner.has(id))
  layout.around(middle, near, dogs.filter(id => id != middle and not near.has(id)))
}

pub view Web() {
  var pointed_at: DogId? = none
  live places = arrange(notebook.book, focus.center, welcome.route)
  live tags_by_dog = if focus.mode is :pack {
    tags.for_trial(notebook.book, focus.center)
  } else if focus.mode is :rounds {
    tags.for_round(notebook.book, round.day, round.current.walks)
  } else if welcome.route is some(route) and focus.center is some(newcomer) {
    tags.for_route(notebook.book, newcomer, route)
  } else if focus.center is some(id) {
    tags.for_bonds(notebook.book, id)
  } else {
    tags.for_overview(notebook.book)
  }

  <Zoomable label="The web of dogs" fills={true} most={4.0}>
    <div class="web" style.--columns={@places.width} style.--rows={@places.height}>
      <Threads places={@places} pointed_at={@pointed_at}/>
      for id, dog in notebook.book.dogs {
        <Knot
          id={id}
          dog={dog}
          tag={@tags_by_dog[id]}
          place={@places.percent(id)}
          on.point={@pointed_at = if value { id } else { none }}
        />
      }
    </div>
  </Zoomable>
}

view Knot(id: DogId, dog: Dog, tag: Tag, place: Point, on.point: Bool) {
  fn choose() {
    if tag.standing is :welcome { focus.follow(id) } else { focus.center_on(id) }
  }

  // The frame would zoom at a double click. It still hears fingers, which may be pinching it.
  fn keep_from_frame(press: PointerEvent) {
    if not press.touch { press.stop_propagation() }
  }

  <button
    class="plain knot"
    aria-label={if tag.standing is :welcome { "Follow {dog.name}" } else { "Center {dog.name}" }}
    aria-description={tag.caption}
    aria-current={focus.center == id}
    data-dog={dog.name}
    data-standing={tag.standing}
    style.--x="{place.x}%"
    style.--y="{place.y}%"
    on.click={choose()}
    on.pointerdown={keep_from_frame(event)}
    on.pointerenter={on.point(true)}
    on.pointerleave={on.point(false)}
  >
    <span class="medal">
      <Portrait dog={dog}/>
      match tag.standing {
        :welcome => <span class="pin"><Icon name={icons.plus}/></span>
        :member => <span class="pin"><Icon name={icons.check}/></span>
        :flagged => <span class="pin"><Icon name={icons.flag}/></span>
        else => if tag.walk is some(number) { <span class="pin">{number}</span> }
      }
    </span>
    <span class="words">
      <b>{dog.name}</b>
      if not tag.caption.is_empty() { <small>{tag.caption}</small> }
    </span>
  </button>
}
