// The established packs, and the form that makes the trial pack one of them.
import icons { Icon }
import unicode
import widgets/toasts
import ../rules/dog { DogId, Name }
import ../rules/harmony
import ../rules/wording
import ../state/focus
import ../state/notebook
import ./flags { Flags }
import ./huddle { Huddle }

pub view EstablishedPacks() {
  <section class="packs stack" tabindex="-1">
    <h2>"Established packs"</h2>
    if notebook.book.packs.is_empty() {
      <p class="muted">"None yet. Save a trial pack once you're happy with it."</p>
    }
    for name, pack in notebook.book.packs { <Pack name={name} dogs={pack.keys()}/> }
  </section>
}

fn try_out(name: Name) {
  notebook.attempt(book => book.try_pack(name))
  focus.center_on(notebook.trial.first())
}

fn disband(name: Name) {
  if notebook.attempt(book => book.disband(name)) {
    toasts.show("{name} was disbanded. Undo brings it back.")
  }
}

view Pack(name: Name, dogs: [DogId]) {
  <article class="stack" aria-label={name}>
    <div class="line">
      <Huddle dogs={dogs}/>
      <div class="grow"><b>{name}</b><small>{wording.names(notebook.book, dogs)}</small></div>
      <button
        class="small"
        aria-label="Try {name}"
        data-tip="Make this the trial pack"
        on.click={try_out(name)}
      >
        "Try"
      </button>
      <button
        class="icon ghost small"
        aria-label="Disband {name}"
        data-tip="Disband"
        on.click={disband(name)}
      >
        <Icon name={icons.trash_2}/>
      </button>
    </div>
    <Flags flags={harmony.flags(notebook.book.bonds, dogs)}/>
  </article>
}

pub view SaveForm() {
  var typed = ""
  live name = Name.of(unicode.trim(@typed))

  fn save() {
    chosen = copy (@name else return)
    if notebook.attempt(book => book.establish_trial(chosen)) { @typed = "" }
  }

  <form class="line" on.submit={save()}>
    <input
      class="grow"
      aria-label="Name of the pack"
      placeholder="Name this pack to keep it"
      value={edit @typed}
    />
    <button class="primary" disabled={@name is none}>
      if notebook.book.pack_named(@typed) is none { "Save pack" } else { "Replace pack" }
    </button>
  </form>
}
