import icons { Icon }
import ../rules/harmony { Flag }
import ../rules/wording
import ../state/notebook

// Says what's wrong with each flagged pair.
pub view Flags(flags: [Flag]) {
  if flags.is_empty() { return }
  <ul class="flags bare">
    for flag in flags {
      <li class="line">
        <Icon name={icons.flag}/><span class="grow">{wording.sentence(notebook.book, flag)}</span>
      </li>
    }
  </ul>
}
