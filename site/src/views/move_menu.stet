// A dog on one of a round's walks, as a button that lists where it could be moved.
import widgets/menus
import widgets/toasts
import ../rules/dog { DogId }
import ../rules/moves
import ../rules/wording
import ../state/notebook
import ../state/round
import ./portrait { Portrait }

pub view MoveMenu(id: DogId, walk: [DogId]) {
  dog = notebook.book.dogs.get(id) else return

  <menus.Menu
    id="move-{id}"
    class="plain mover line"
    aria-label="Move {dog.name}"
    popup_label="Move {dog.name} to"
  >
    view label() {
      <Portrait dog={dog}/>
      <span class="grow"><b>{dog.name}</b><span class="verb">"Move"</span></span>
    }
    for i, other in round.current.walks key i {
      if not other.has(id) {
        <MoveItem label="Walk {i + 1}" id={id} from={walk} to={other}/>
      }
    }
    if walk.size > 1 {
      <MoveItem label="A walk of its own" id={id} from={walk} to={[]}/>
    } else if round.current.walks.size == 1 {
      <menus.MenuItem disabled={true} on.click={}>"There's no other walk."</menus.MenuItem>
    }
  </menus.Menu>
}

// One that's ruled out can still be chosen, and then gives its reason again.
view MoveItem(label: Str, id: DogId, from: [DogId], to: [DogId]) {
  live reason = moves.obstacle(notebook.book, id, from, to)
    .map(fault => wording.why_not_moved(notebook.book, fault))
  live detail = @reason else wording.names(notebook.book, to)

  fn choose() {
    if @reason is some(why) { return toasts.show(why, kind: :warning) }
    (day, dog, beside) = (round.day, id, copy to.first())
    if notebook.attempt(book => moves.move_dog(edit book, day, dog, beside)) {
      Window.focus("move-{dog}")
    }
  }

  <menus.MenuItem aria-label={label} aria-description={@detail} on.click={choose()}>
    <span class="destination" class.faded={@reason is not none}>
      <span>{label}</span>
      if not @detail.is_empty() { <small>{@detail}</small> }
    </span>
  </menus.MenuItem>
}
