// The panel in which the walker records how the centered dog gets along with each other one.
import icons { Icon }
import widgets/dialog
import widgets/menus
import ../rules/bonds { Bond, Pair }
import ../rules/dog { DogId }
import ../rules/harmony
import ../rules/wording
import ../state/focus
import ../state/notebook
import ./dog_form { DogForm }
import ./dog_picker { DogPicker }
import ./flags { Flags }
import ./huddle { Nameplate }
import ./portrait { Portrait }
import ./threads { strand_of }

pub view FriendshipsPanel() {
  <LostCalmers/>
  if focus.center is some(id) {
    // A dog's form goes with its book. If changes are left out, it stays while its dog is centered.
    <Profile id={id} key={(notebook.numbering.for_work_in_hand(), id)}/>
    <BondKey/>
    // An open list of calm dogs closes if the book is replaced or changes are left out, since its
    // pair's ids may then mean other dogs.
    <ul class="bonds bare" aria-label="Bonds" key={(notebook.numbering.for_open_lists(), id)}>
      for other in notebook.everyone {
        if other != id { <BondRow pair={Pair(id, other)} other={other}/> }
      }
    </ul>
  } else {
    <section class="stack">
      <h2>{notebook.everyone.size.with_noun("dog", "dogs")}</h2>
      <p class="muted">"Choose a dog, or add one, to record who it gets along with."</p>
      <DogPicker dogs={notebook.everyone} label="All the dogs"/>
    </section>
  }
}

view LostCalmers() {
  flags = harmony.left_without_calmer(notebook.book.bonds)

  if flags.is_empty() { return }
  <section class="lost stack">
    <Flags flags={flags}/>
    <small class="muted">
      "They won't be suggested together until you record how they get along now."
    </small>
  </section>
}

action remove(id: DogId) {
  skip if running

  shown = copy notebook.book
  name = shown.name_of(id)
  reliant = shown.bonds.relying_on(id).size
  var detail = "{name} will leave the web and every pack."
  if reliant > 0 {
    detail += " {reliant.with_noun("pair relies", "pairs rely")} on {name}, and will be flagged."
  }

  if await dialog.confirm(
    "Remove {name}?",
    detail: detail,
    accept: "Remove",
    is_destructive: true,
  ) {
    notebook.attempt_on(shown, book => book.remove_dog(id))
  }
}

view Profile(id: DogId) {
  var is_editing = false

  book = notebook.book
  dog = book.dogs.get(id) else return

  <section class="profile stack">
    <header class="line">
      <Portrait dog={dog}/>
      <div class="grow"><h2>{dog.name}</h2><small>{dog.breed.label}</small></div>
      <button
        class="icon ghost"
        aria-label="Edit {dog.name}"
        data-tip="Edit"
        on.click={@is_editing = true}
      >
        <Icon name={icons.pencil}/>
      </button>
      <button
        class="icon ghost"
        aria-label="Remove {dog.name}"
        data-tip="Remove"
        on.click={remove(id)}
      >
        <Icon name={icons.trash_2}/>
      </button>
    </header>
    if not dog.note.is_empty() { <p class="note">{dog.note}</p> }
    for pair in book.bonds.relying_on(id) key pair {
      <p class="calms line">
        <Icon name={icons.leaf}/>
        <span class="grow">
          "Keeps the peace between {wording.names(book, [pair.first, pair.second])}."
        </span>
      </p>
    }
  </section>
  if @is_editing { <DogForm id={id} on.close={@is_editing = false}/> }
}

fn record(pair: Pair, bond: Bond) { notebook.attempt(book => book.record(pair, bond)) }

// A finger gets no tooltips, so the icons are explained once above the list.
view BondKey() {
  <small class="key muted" aria-hidden="true">
    <span><Icon name={icons.heart}/>"Friends"</span>
    <span><Icon name={icons.leaf}/>"With a calm dog"</span>
    <span><Icon name={icons.zap}/>"Quarrel"</span>
    <span><Icon name={icons.circle_dashed}/>"Never met"</span>
  </small>
}

view BondRow(pair: Pair, other: DogId) {
  dog = notebook.book.dogs.get(other) else return
  bond = notebook.book.bonds.of(pair)

  <li class="line" data-strand={strand_of(bond)}>
    <Portrait dog={dog}/>
    <div class="grow">
      <b>{dog.name}</b><small>{wording.bond_label(notebook.book, bond)}</small>
    </div>
    <div class="choices">
      <BondButton pair={pair} bond={:friends} label="Friends with {dog.name}">
        <Icon name={icons.heart}/>
      </BondButton>
      <CalmerMenu pair={pair} label="Needs a calm dog with {dog.name}"/>
      <BondButton pair={pair} bond={:quarrel} label="Quarrels with {dog.name}">
        <Icon name={icons.zap}/>
      </BondButton>
      <BondButton pair={pair} bond={:strangers} label="Has never met {dog.name}">
        <Icon name={icons.circle_dashed}/>
      </BondButton>
    </div>
  </li>
}

view BondButton(pair: Pair, bond: Bond, label: Str, children: view()) {
  is_chosen = notebook.book.bonds.of(pair) == bond

  <button
    class="icon ghost"
    class.chosen={is_chosen}
    aria-label={label}
    aria-pressed={is_chosen}
    data-tip={label}
    on.click={record(pair, bond)}
  >
    children()
  </button>
}

view CalmerMenu(pair: Pair, label: Str) {
  bond = notebook.book.bonds.of(pair)

  <menus.Menu
    class="icon ghost"
    class.chosen={bond is :calmed_by(_)}
    aria-label={label}
    data-tip={label}
    popup_label="Who has to come too?"
    disabled={notebook.everyone.size < 3}
  >
    view label() { <Icon name={icons.leaf}/> }
    <small class="question muted" aria-hidden="true">"Who has to come too?"</small>
    for calmer in notebook.everyone {
      if pair.has(calmer) { continue }
      <menus.RadioItem
        checked={bond == :calmed_by(calmer)}
        on.click={record(pair, :calmed_by(calmer))}
      >
        <Nameplate id={calmer}/>
      </menus.RadioItem>
    }
  </menus.Menu>
}
