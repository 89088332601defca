// The controls along the top of the page.
import icons { Icon }
import text_search
import widgets/combobox
import ../rules/dog { DogId }
import ../state/focus
import ../state/history
import ../state/notebook
import ./book_menu { BookMenu }
import ./dog_form { AddDogButton }
import ./huddle { Nameplate }

pub view Toolbar() {
  <div class="toolbar line">
    <div class="grow"><Finder/></div>
    <AddDogButton label="New dog"/>
    <button
      class="icon ghost"
      aria-label="Undo"
      data-tip="Undo"
      disabled={not history.can_undo}
      on.click={notebook.step_back()}
    >
      <Icon name={icons.undo_2}/>
    </button>
    <button
      class="icon ghost"
      aria-label="Redo"
      data-tip="Redo"
      disabled={not history.can_redo}
      on.click={notebook.step_forward()}
    >
      <Icon name={icons.redo_2}/>
    </button>
    <BookMenu/>
  </div>
}

view Finder() {
  var query = ""
  live matches =
    notebook.everyone.filter(id => text_search.contains(notebook.book.name_of(id), @query.trim()))

  fn pick(id: DogId) {
    focus.center_on(id)
    @query = ""
  }

  <combobox.Combobox
    aria-label="Find a dog"
    placeholder="Find a dog"
    mode={:auto_highlight}
    no_options="No dog has that name."
    text={@query}
    options={@matches}
    on.input={@query = value}
    on.pick={pick(value)}
  >
    view row(id) { <Nameplate id={id}/> }
  </combobox.Combobox>
}
