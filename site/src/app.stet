// A web of dog friendships, for building a pack and introducing a newcomer to one.
import icons { Icon }
import widgets/shortcuts
import widgets/toasts
import widgets/tooltips
import ./state/focus
import ./state/notebook
import ./views/threads { Legend }
import ./views/toolbar { Toolbar }
import ./views/trial { TrialPanel }
import ./views/web { Web }

type Command = undo | redo

const commands = [
  shortcuts.Command { id: Command.undo, label: "Undo", keys: "mod+z" },
  shortcuts.Command { id: Command.redo, label: "Redo", keys: "mod+shift+z" },
]

view Page() {
  var listener = shortcuts.Listener()

  fn press(key: KeyEvent) {
    command = @listener.press(key, commands) else return
    match command {
      :undo => notebook.step_back()
      :redo => notebook.step_forward()
    }
  }

  <div class="page" on.keydown={press(event)}>
    <header><h1><Icon name={icons.paw_print}/>"Who Walks With Whom"</h1><Toolbar/></header>
    <main>
      <section class="stage" aria-label="Web">
        <div class="frame"><Web/></div>
        <footer>
          <Legend/>
          <button class="small" disabled={focus.center is none} on.click={focus.center_on(none)}>
            <Icon name={icons.orbit}/>"Whole web"
          </button>
        </footer>
      </section>
      <aside><div class="panel"><TrialPanel/></div></aside>
    </main>
    <toasts.ToastList/>
    <tooltips.Tooltips/>
  </div>
}
