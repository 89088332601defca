// The panel in which the trial pack takes shape.
import icons { Icon }
import ../rules/dog { DogId }
import ../rules/harmony { Flag }
import ../rules/introductions
import ../rules/routes
import ../rules/wording
import ../state/focus
import ../state/notebook
import ../state/welcome
import ./flags { Flags }
import ./packs { EstablishedPacks, SaveForm }
import ./portrait { Portrait }
import ./street { Street }

live flags = notebook.trial_flags

live joinable = harmony.joinable(notebook.book.bonds, notebook.trial, notebook.everyone)

// The calm dogs that a flagged pair is missing, if they're able to come.
live missed = @joinable.filter(id => @flags.any(flag => flag.bond == :calmed_by(id)))

live summary: Text = {
  dogs = notebook.trial.size.with_noun("dog", "dogs")
  if notebook.trial.is_empty() {
    "Center a dog, and then follow its companions."
  } else if not @flags.is_empty() {
    "Not ready to walk: {@flags.size.with_noun("pair is", "pairs are")} flagged."
  } else if not @joinable.is_empty() {
    "{dogs}, at ease. {@joinable.size.with_noun("other", "others")} could come next."
  } else if harmony.can_any_join_together(notebook.book.bonds, notebook.trial, notebook.everyone) {
    "{dogs}, at ease. Others can only come together."
  } else {
    "{dogs}, at ease. Nobody else fits."
  }
}

pub view TrialPanel() {
  <section class="trial stack">
    <header class="line">
      <h2 class="grow">"Trial pack"</h2>
      <button
        class="small"
        disabled={@joinable.is_empty() or not @flags.is_empty()}
        on.click={focus.fill_trial()}
      >
        <Icon name={icons.sparkles}/>"Fill it for me"
      </button>
      <button class="small ghost" disabled={notebook.trial.is_empty()} on.click={start_over()}>
        "Clear"
      </button>
    </header>
    <Street dogs={notebook.trial} flags={@flags}/>
    <p class="muted" role="status">{@summary}</p>
    <ul class="members bare" aria-label="Dogs in the trial pack" tabindex="-1">
      for id in notebook.trial { <Member id={id}/> }
    </ul>
    <Flags flags={@flags}/>
    for calmer in @missed {
      <button on.click={join([calmer])}>"Bring {notebook.book.name_of(calmer)} along"</button>
    }
    if notebook.trial.size > 1 and @flags.is_empty() { <SaveForm/> }
  </section>
  if focus.center is some(id) and not @missed.has(id) { <Candidate id={id}/> }
  <EstablishedPacks/>
}

fn start_over() {
  notebook.attempt(book => book.clear_trial())
  focus.center_on(none)
}

fn join(dogs: [DogId]) { notebook.attempt(book => book.join_trial(dogs)) }

fn leave(id: DogId) { notebook.attempt(book => book.leave_trial(id)) }

view Member(id: DogId) {
  dog = notebook.book.dogs.get(id) else return

  <li class="line" class.flagged={@flags.any(flag => flag.pair.has(id))}>
    <Portrait dog={dog}/>
    <span class="grow">{dog.name}</span>
    <button class="icon ghost small" aria-label="Leave {dog.name} home" on.click={leave(id)}>
      <Icon name={icons.x}/>
    </button>
  </li>
}

// All that stands between the centered dog and the trial pack, and what can be done about it.
view Candidate(id: DogId) {
  (book, trial) = (notebook.book, notebook.trial)
  dog = book.dogs.get(id) else return
  prospect = harmony.prospect(book.bonds, trial, id)

  if prospect is :member { return }

  <section class="candidate card stack">
    <header class="line">
      <Portrait dog={dog}/>
      <h3 class="grow">
        if prospect is :welcome { "{dog.name} can come" } else { "Why not {dog.name}?" }
      </h3>
      if prospect is :welcome { <button on.click={join([id])}>"Add to the pack"</button> }
    </header>
    if prospect is :waits(quarrels) {
      <Flags flags={quarrels}/>
    } else {
      <Flags flags={introductions.reasons_against(book.bonds, trial, id)}/>
    }
    if routes.into_trial(book, id) is some(route) and not route.walks().is_empty() {
      <button on.click={welcome.plan_into_trial(id)}>"Plan introductions"</button>
    }
    if prospect is :needs(calmers) {
      <button on.click={join([id] + calmers)}>
        "Add {wording.names(book, [id] + calmers)} together"
      </button>
    }
  </section>
}
