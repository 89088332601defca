// The walks that lead a newcomer into one pack, and the buttons that record how each went.
import icons { Icon }
import ../rules/bonds { Bond }
import ../rules/dog { DogId }
import ../rules/introductions { Walk }
import ../rules/routes { Destination, Route }
import ../rules/wording
import ../state/notebook
import ../state/welcome
import ./flags { Flags }
import ./huddle { Huddle }
import ./street { Street }

pub view Itinerary(route: Route, newcomer: DogId) {
  match route.plan {
    :blocked(obstacles) => {
      <section class="blocked stack">
        <Flags flags={obstacles}/>
        <p class="muted">
          if route.pack is :trial { "Change the trial pack. " } else { "Choose another pack. " }
          "Or if things have changed, record that under Friendships."
        </p>
      </section>
    }
    :walks(walks) => {
      <ol class="walks bare" aria-label="Walks" tabindex="-1">
        for i, walk in walks {
          <li class="stack" class.card={i == 0}>
            <Meeting number={i + 1} walk={walk} newcomer={newcomer}/>
            if i == 0 {
              <Street dogs={walk.dogs}/>
              <Outcomes pack={route.pack} walk={walk}/>
            }
          </li>
        }
        <Arrival route={route} newcomer={newcomer}/>
      </ol>
      if not walks.is_empty() {
        <small class="muted">
          "Each walk has just one pair of strangers, and counts on the walks before it going well."
        </small>
      }
    }
  }
}

view Meeting(number: Int, walk: Walk, newcomer: DogId) {
  <div class="line">
    <span class="step">{number}</span>
    <div class="grow">
      <b>{wording.meeting(notebook.book, walk.meeting, newcomer)}</b>
      <small>{wording.company(notebook.book, walk.company())}</small>
    </div>
    <Huddle dogs={walk.dogs}/>
  </div>
}

view Outcomes(pack: Destination, walk: Walk) {
  fn record(outcome: Bond) { welcome.record_outcome(pack, walk.meeting, outcome) }

  <div class="outcomes" role="group" aria-label="How did it go?">
    <button class="primary" on.click={record(:friends)}>
      <Icon name={icons.heart}/>"They got along"
    </button>
    <button on.click={record(:quarrel)}><Icon name={icons.zap}/>"They quarreled"</button>
    for calmer in walk.company() {
      <button on.click={record(:calmed_by(calmer))}>
        <Icon name={icons.leaf}/>"Only with {notebook.book.name_of(calmer)}"
      </button>
    }
  </div>
}

view Arrival(route: Route, newcomer: DogId) {
  book = notebook.book
  is_ready = route.walks().is_empty()

  <li class="stack" class.card={is_ready}>
    <div class="line">
      <span class="step"><Icon name={icons.paw_print}/></span>
      <div class="grow">
        <b>
          if is_ready { "Everyone has met" } else { "Then the whole pack" }
        </b>
        <small>{wording.names(book, route.group)}</small>
      </div>
    </div>
    if not route.extras.is_empty() {
      <p class="warning">
        "{wording.names(book, route.extras)} would join too, to keep the peace."
      </p>
    }
    if is_ready {
      <Street dogs={route.group}/>
      <div class="outcomes">
        <button class="primary" on.click={welcome.join(route.pack, newcomer)}>
          "Welcome {book.name_of(newcomer)} to the pack"
        </button>
      </div>
    }
  </li>
}
