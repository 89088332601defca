import ../rules/dog { DogId }
import ../state/focus
import ./huddle { Nameplate }

// A button for each of these dogs, which centers it.
pub view DogPicker(dogs: [DogId], label: Str) {
  <div class="picker" role="group" aria-label={label}>
    for id in dogs {
      <button aria-pressed={focus.center == id} on.click={focus.center_on(id)}>
        <Nameplate id={id}/>
      </button>
    }
  </div>
}
