// A value that's saved in the browser and shared by its tabs, and kept here while there's no room.
import json { Json }
import storage

// `base` is the saved value that the changes were made to.
data Changes<T> { base: T, value: T }

// `writer` is a slot with the same key and default, which its caller makes so that `stet accept`
// sees its name. Another tab's save wins over unsaved changes, which go to `on.leave_out`.
pub helper keeper<T: Json + Copy + Owned + Equal>(
  writer: storage.slot<T>,
  key: Str,
  default: T,
  on.outside_change,
  on.leave_out: T,
) {
  var changes: Changes<T>? = none
  var is_saving = false

  // A slot stops following the other tabs once a save has failed, so this one never saves.
  live reader = storage.slot(key, default, area: :unsent, on.outside_change: follow())

  pub live value: T = @changes?.value else @reader.value
  pub live is_unsaved = @changes is not none
  pub live is_unreadable = @reader.is_unreadable

  // Whether this tab started from the default because the saved text couldn't be read.
  pub live is_standing_in = @is_unreadable and @reader.found is none

  fn follow() {
    if @is_saving { return }
    if copy @changes is some(mine) {
      // Storage that was cleared, or saved as it was, has no work to give way to.
      if @reader.found is none or @reader.value == mine.base { return }
      @changes = none
      if @value != mine.value { on.leave_out(copy mine.value) }
    }

    on.outside_change()
  }

  pub fn read_again() { @reader.read_again() }

  pub fn forget_changes() { @changes = none }

  // Changes the newest value, and saves it along with any earlier changes, unless it `is_held`.
  pub fn change<R: Owned, E>(make_change: pure fn(edit T) -> R fails E, is_held: Bool = false) -> R
      fails E {
    read_again()
    var changed = copy @value
    answer = make_change(edit changed)
    if not is_held { save(changed) }
    saved = @reader.value
    @changes = if changed == saved { none } else { Changes { base: saved, value: changed } }
    answer
  }

  // The writer's own value may be out of date, so it's replaced and never changed.
  fn save(value: T) {
    @is_saving = true
    writer.set(value)
    read_again()
    @is_saving = false
  }
}
