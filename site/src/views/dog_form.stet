// The dialog for adding a dog, or for changing one.
import icons { Icon }
import unicode
import widgets/dialog
import ../rules/dog { Breed, Coat, Dog, DogId, Name }
import ../rules/wording
import ../state/focus
import ../state/notebook
import ./portrait { Likeness }

var is_adding = false

pub view AddDogButton(label: Str, ...button) {
  <button on.click={@is_adding = true} ...><Icon name={icons.plus}/>{label}</button>
}

// It's drawn apart from its buttons, since another tab's change can take one of those away.
pub view NewDogForm() {
  if @is_adding { <DogForm id={none} on.close={@is_adding = false}/> }
}

// Without an id, it adds a new dog.
pub view DogForm(id: DogId?, on.close) {
  var opened: Dog? = if id is some(known) { notebook.book.dogs.get(known) } else { none }
  var name: Text = @opened?.name else ""
  var breed = @opened?.breed else Breed.mixed
  var coat = @opened?.coat else Coat.golden
  var note = @opened?.note else ""
  var problem = ""

  fn submit() {
    valid_name = Name.of(unicode.trim(@name)) else {
      @problem = "Give the dog a name."
      return
    }

    typed = Dog { name: valid_name, breed: @breed, coat: @coat, note: unicode.trim(@note) }
    save(id, @opened, typed) catch why {
      @problem = wording.refusal(why)
      return
    }

    on.close()
  }

  title = if @opened is some(dog) { "Edit {dog.name}" } else { "A new dog" }

  <dialog.AlertDialog aria-label={title} on.close={on.close()}>
    <form class="stack" on.submit={submit()}>
      <header class="line">
        <Likeness breed={@breed} coat={@coat}/><h2 class="grow">{title}</h2>
      </header>
      <label>
        "Name" <input autofocus autocomplete="off" value={edit @name} on.input={@problem = ""}/>
      </label>
      if not @problem.is_empty() { <p class="danger" role="alert">{@problem}</p> }
      <LooksPicker breed={edit @breed} coat={edit @coat}/>
      <label>
        "Note"
        <input autocomplete="off" placeholder="Anything worth remembering" value={edit @note}/>
      </label>
      <footer>
        <button class="primary">
          if id is none { "Add to the web" } else { "Save changes" }
        </button>
        <button type="button" on.click={on.close()}>"Cancel"</button>
      </footer>
    </form>
  </dialog.AlertDialog>
}

fn save(id: DogId?, opened: Dog?, typed: Dog) {
  if id is some(known) {
    before = opened else panic("only a dog in the book can be edited")
    return notebook.change(notebook.book, book => book.revise_dog(known, before, typed))
  }

  focus.center_on(notebook.change(notebook.book, book => book.add_dog(typed)))
  focus.show(:friendships)
}

view LooksPicker(edit breed: Breed, edit coat: Coat) {
  <fieldset>
    <legend>"Looks most like: {@breed.label}"</legend>
    for choice in Breed.all {
      <label class="swatch">
        <input
          type="radio"
          name="breed"
          aria-label={choice.label}
          checked={@breed == choice}
          on.change={@breed = choice}
        />
        <Likeness breed={choice} coat={@coat}/>
      </label>
    }
  </fieldset>
  <fieldset>
    <legend>"Coat: {@coat.label}"</legend>
    for choice in Coat.all {
      <label class="swatch">
        <input
          type="radio"
          name="coat"
          aria-label={choice.label}
          checked={@coat == choice}
          on.change={@coat = choice}
        />
        <Likeness breed={@breed} coat={choice}/>
      </label>
    }
  </fieldset>
}
