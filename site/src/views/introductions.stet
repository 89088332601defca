// The panel that chooses a newcomer and a pack to introduce it to.
import ../rules/routes { Route }
import ../state/focus
import ../state/notebook
import ../state/welcome
import ./dog_picker { DogPicker }
import ./huddle { Huddle }
import ./itinerary { Itinerary }

pub view IntroductionsPanel() {
  <section class="stack">
    <header class="line">
      <h2 class="grow">
        if focus.center is some(id) {
          "A way in for {notebook.book.name_of(id)}"
        } else {
          "Who's new?"
        }
      </h2>
      <DogPicker dogs={notebook.book.newcomers()} label="Dogs that aren't in a pack yet"/>
    </header>
    if focus.center is none {
      <p class="muted">"Center any dog to plan its way into a pack."</p>
    } else if welcome.listed_routes.is_empty() and notebook.book.packs.is_empty() {
      <p class="muted">"There's no pack to join yet. Build one and save it first."</p>
    } else if welcome.listed_routes.is_empty() {
      <p class="muted">"This dog already walks with every pack."</p>
    }
    <div class="routes" role="group" aria-label="Packs to join">
      for route in welcome.listed_routes { <RouteButton route={route}/> }
    </div>
  </section>
  if welcome.route is some(route) and focus.center is some(id) {
    <Itinerary route={route} newcomer={id}/>
  }
}

view RouteButton(route: Route) {
  <button
    class="plain line"
    aria-pressed={welcome.route?.pack == route.pack}
    on.click={welcome.choose(route.pack)}
  >
    <Huddle dogs={route.group}/>
    <b class="grow">{route.pack.label()}</b>
    match route.plan {
      :blocked(_) => <span class="badge danger">"Blocked"</span>
      :walks([]) => <span class="badge success">"Ready"</span>
      :walks(walks) => <span class="badge">
        {walks.size.with_noun("small walk", "small walks")}
      </span>
    }
  </button>
}
