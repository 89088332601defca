// A web of dog friendships, for building a pack and introducing a newcomer to one.
import icons { Icon }
import widgets/dialog
import widgets/shortcuts
import widgets/tabs
import widgets/toasts
import widgets/tooltips
import ./state/focus { Mode }
import ./state/notebook
import ./state/round
import ./state/welcome
import ./views/book_menu { SampleNotice }
import ./views/dog_form { AddDogButton, NewDogForm }
import ./views/friendships { FriendshipsPanel }
import ./views/introductions { IntroductionsPanel }
import ./views/rounds { RoundsPanel }
import ./views/street { Street }
import ./views/threads { Legend }
import ./views/toolbar { Toolbar }
import ./views/trial { TrialPanel }
import ./views/unreadable { UnreadableWarning }
import ./views/unsaved { UnsavedWarnings }
import ./views/web { Web }

type Command = undo | redo

const commands = [
  shortcuts.Command { id: Command.undo, label: "Undo", keys: "mod+z" },
  shortcuts.Command { id: Command.redo, label: "Redo", keys: "mod+shift+z" },
]

view Page() {
  var listener = shortcuts.Listener()

  fn press(key: KeyEvent) {
    command = @listener.press(key, commands) else return
    match command {
      :undo => notebook.step_back()
      :redo => notebook.step_forward()
    }
  }

  <div class="page" on.keydown={press(event)}>
    <header><h1><Icon name={icons.paw_print}/>"Who Walks With Whom"</h1><Toolbar/></header>
    <main>
      <div class="notice"><UnsavedWarnings/><UnreadableWarning/></div>
      if notebook.book.dogs.is_empty() {
        <EmptyBook/>
      } else {
        <Stage/>
        <Sidebar/>
      }
    </main>
    <NewDogForm/>
    <dialog.ConfirmDialog/>
    <toasts.ToastList/>
    <tooltips.Tooltips/>
  </div>
}

view EmptyBook() {
  <section class="empty-book stack">
    <Street dogs={[]}/>
    <h2>"A walker with nobody to walk"</h2>
    <p class="muted">"Add your dogs, and note who gets along. The web grows from there."</p>
    <AddDogButton label="Add your first dog" class="primary"/>
  </section>
}

live hint: Text = match focus.mode {
  :pack if not notebook.book.trial_quarrels().is_empty() =>
    "Leave a quarreling dog home before you add any others."
  :pack if focus.center is not none or not notebook.trial.is_empty() =>
    "Follow a dog with a + to add it to the pack. Choose a faded one to see why it can't come."
  :friendships if focus.center is not none =>
    "The inner ring has the dogs that this one has met. Choose any dog to center it."
  :introductions => "Choose any dog to plan its way into a pack."
  :rounds => "Each dog that comes has the number of its walk. Choose any dog to center it."
  else => "Choose a dog to center it and see its companions."
}

view Stage() {
  <section class="stage" class.last={focus.mode is :rounds} aria-label="Web">
    <p class="hint">{@hint}</p>
    <div class="frame"><Web/></div>
    <footer>
      <button class="small" disabled={focus.center is none} on.click={focus.center_on(none)}>
        <Icon name={icons.orbit}/>"Whole web"
      </button>
      <Legend/>
    </footer>
  </section>
}

fn switch_to(mode: Mode) {
  if mode is :introductions { welcome.open() }
  if mode is :rounds { round.open() }
  focus.show(mode)
}

view Sidebar() {
  <aside>
    <tabs.Tabs
      id="mode"
      class="modes"
      aria-label="What to do"
      items={Mode.all}
      selected={focus.mode}
      on.select={switch_to(value)}
    >
      view label(mode) { {mode.label} }
    </tabs.Tabs>
    <tabs.Panel id="mode" class="panel" key={focus.mode}>
      match focus.mode {
        :pack => <TrialPanel/>
        :friendships => <FriendshipsPanel/>
        :introductions => <IntroductionsPanel/>
        :rounds => <RoundsPanel/>
      }
      <SampleNotice/>
    </tabs.Panel>
  </aside>
}
