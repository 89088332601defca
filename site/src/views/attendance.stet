// The controls for who comes on the chosen day, and for the most dogs on a walk.
import ../rules/dog { DogId, Name }
import ../rules/week { Day }
import ../state/limit
import ../state/notebook
import ./huddle { Huddle, Nameplate }

pub view Attendance(day: Day) {
  <section class="attendance stack">
    <LimitField/>
    <h2>"Who comes on {day.label}"</h2>
    for name, pack in notebook.book.packs { <PackRow day={day} name={name} dogs={pack.keys()}/> }
    <ul class="bare" aria-label="Dogs" tabindex="-1">
      for id in notebook.everyone { <DogRow day={day} id={id}/> }
    </ul>
  </section>
}

view LimitField() {
  // A half-typed limit goes with its book. It names no dog, so it stays if changes are left out.
  <label class="limit line" key={notebook.numbering.for_work_in_hand()}>
    <span class="grow">"Most dogs on a walk"</span>
    <input
      inputmode="numeric"
      autocomplete="off"
      value={limit.text}
      on.change={limit.enter(value)}
    />
  </label>
}

fn set_ticks(day: Day, dogs: [DogId], is_ticked: Bool) {
  notebook.attempt(book => book.set_ticks(day, dogs, is_ticked))
}

fn set_away(id: DogId, is_away: Bool) { notebook.attempt(book => book.set_away(id, is_away)) }

view PackRow(day: Day, name: Name, dogs: [DogId]) {
  <div class="line">
    <Huddle dogs={dogs}/>
    <b class="grow">{name}</b>
    <button
      class="small"
      aria-label="Tick all of {name}"
      disabled={dogs.all(id => notebook.book.week.is_ticked(day, id))}
      on.click={set_ticks(day, dogs, true)}
    >
      "Tick all"
    </button>
  </div>
}

view DogRow(day: Day, id: DogId) {
  dog = notebook.book.dogs.get(id) else return
  is_away = notebook.book.week.away.has(id)

  <li class="line" class.away={is_away}>
    <label class="grow">
      <input
        type="checkbox"
        aria-label="{dog.name} comes"
        checked={notebook.book.week.is_ticked(day, id)}
        on.change={set_ticks(day, [id], checked)}
      />
      <Nameplate id={id}/>
    </label>
    <label class="muted">
      "Away"
      <input
        type="checkbox"
        role="switch"
        aria-label="{dog.name} is away"
        checked={is_away}
        on.change={set_away(id, checked)}
      />
    </label>
  </li>
}
