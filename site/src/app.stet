// A web of dog friendships, for building a pack and introducing a newcomer to one.
import icons { Icon }
import widgets/toasts
import widgets/tooltips
import ./state/focus
import ./views/threads { Legend }
import ./views/trial { TrialPanel }
import ./views/web { Web }

view Page() {
  <div class="page">
    <header><h1><Icon name={icons.paw_print}/>"Who Walks With Whom"</h1></header>
    <main>
      <section class="stage" aria-label="Web">
        <div class="frame"><Web/></div>
        <footer>
          <Legend/>
          <button class="small" disabled={focus.center is none} on.click={focus.center_on(none)}>
            <Icon name={icons.orbit}/>"Whole web"
          </button>
        </footer>
      </section>
      <aside><div class="panel"><TrialPanel/></div></aside>
    </main>
    <toasts.ToastList/>
    <tooltips.Tooltips/>
  </div>
}
