// The panel that shows a day's walks.
import icons { Icon }
import ../rules/dog { DogId }
import ../rules/rounds
import ../rules/week { Day }
import ../rules/wording
import ../state/focus
import ../state/notebook
import ../state/round
import ./attendance { Attendance }
import ./flags { Flags }
import ./move_menu { MoveMenu }

pub view RoundsPanel() {
  // On a phone the other panels are below the web, but the walks are at the top.
  task show_the_walks { Window.scroll("html", 0, 0) }

  <div class="days segmented" role="group" aria-label="Day">
    for day in Day.all {
      <button aria-label={day.label} aria-pressed={round.day == day} on.click={round.choose(day)}>
        {day.label[..3]}
      </button>
    }
  </div>
  <section class="round stack" tabindex="-1">
    <h2>"{round.day.label}'s round"</h2>
    <p class="muted" role="status">{wording.round_summary(round.current, round.day)}</p>
    <OwnWalks day={round.day}/>
    // An open Move closes if the book is replaced or changes are left out, since its dog's id may
    // then mean another dog.
    <ol class="stack bare" aria-label="Walks" key={notebook.numbering.for_open_lists()}>
      // allow(old-index): the number is only shown, and a move names its walks by their dogs.
      for i, dogs in round.current.walks key dogs { <WalkRow number={i + 1} dogs={dogs}/> }
    </ol>
    <KeptApart/>
  </section>
  <Attendance day={round.day}/>
}

// Says why the walker's own walks aren't shown, if they aren't, and offers to forget them.
view OwnWalks(day: Day) {
  if round.current.source is :page { return }
  if round.current.source is :set_aside(faults) {
    <div class="set-aside alert warning" role="alert">
      <div>
        <p><b>"Your walks for {day.label} are set aside."</b></p>
        for i, fault in faults key i { <p>{wording.why_set_aside(notebook.book, fault)}</p> }
      </div>
    </div>
  }
  <button class="again small" on.click={work_out_again(day)}>
    <Icon name={icons.rotate_ccw}/>"Work it out again"
  </button>
}

fn work_out_again(day: Day) { notebook.attempt(book => book.forget_walks(day)) }

fn try_out(dogs: [DogId]) {
  if notebook.attempt(book => book.try_walk(dogs)) {
    focus.center_on(dogs.first())
    focus.show(:pack)
  }
}

view WalkRow(number: Int, dogs: [DogId]) {
  book = notebook.book

  <li class="walk stack">
    <div class="line">
      <span class="step">{number}</span>
      <div class="grow">
        <ul class="dogs bare" aria-label="Dogs on walk {number}">
          for id in dogs { <li><MoveMenu id={id} walk={dogs}/></li> }
        </ul>
        if dogs.size == 1 { <small>"Walks alone"</small> }
      </div>
      <button
        class="small"
        aria-label="Try walk {number}"
        data-tip="Make this the trial pack"
        on.click={try_out(dogs)}
      >
        "Try"
      </button>
    </div>
    for (pair, calmer) in rounds.reliances(book.bonds, dogs) key pair {
      <p class="relies line">
        <Icon name={icons.leaf}/><span class="grow">{wording.reliance(book, pair, calmer)}</span>
      </p>
    }
  </li>
}

view KeptApart() {
  flags = rounds.kept_apart(notebook.book.bonds, round.coming)

  if flags.is_empty() { return }
  <section class="apart stack"><h3>"Kept apart"</h3><Flags flags={flags}/></section>
}
