// Takes what's typed as the most dogs on a walk.
//
// A press elsewhere ends the typing as its button goes down. A new limit would then move the page
// from under the pointer, so it waits until the button is up, which is just before the click.
import browser
import unicode
import widgets/toasts
import ../rules/book { Book }
import ../rules/week { Limit }
import ./notebook

data Entry { typed: Text, shown: Book }

var waiting: Entry? = none
var is_button_down = false

// A press that has found another tab's change was aimed at the book before it.
var is_press_refused = false

// What the field shows.
pub live text: Text = @waiting?.typed else "{notebook.book.week.limit}"

// A finger's tap ends with a mouse's events, and some presses never get their mouseup.
task follow_presses {
  window.on_mousedown(_ => press(), capture: true)
  window.on_mouseup(_ => release(), capture: true)
  window.on_pointerup(_ => release(), capture: true)
  window.on_pointercancel(_ => release(), capture: true)
  window.on_contextmenu(_ => release(), capture: true)
  window.on_click(event => drop_if_refused(event), capture: true)
}

pub fn enter(typed: Str) {
  entry = Entry { typed, shown: notebook.book }
  if @is_button_down { @waiting = entry } else { _ = set_limit(entry) }
}

fn press() {
  @is_button_down = true
  @is_press_refused = false
}

fn release() {
  @is_button_down = false
  if @waiting.take() is some(entry) { @is_press_refused = not set_limit(entry) }
}

// A click that a key makes has no count, and is no part of that press.
fn drop_if_refused(click: browser.PointerEvent) {
  if @is_press_refused and click.detail > 0 {
    click.prevent_default()
    click.stop_propagation()
  }
}

// Returns false if the book is no longer the one that was shown.
fn set_limit(entry: Entry) -> Bool {
  if unicode.trim(entry.typed).to_int() is some(number) and Limit.of(number) is some(limit) {
    return notebook.attempt_on(entry.shown, book => book.set_limit(limit))
  }

  toasts.show("The most dogs on a walk has to be a whole number from 1 to 20.", kind: :warning)
  true
}
