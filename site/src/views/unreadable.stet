// The ways back to a saved book that couldn't be read.
import browser
import icons { Icon }
import ../state/notebook
import ../state/unreadable

const excerpt_bytes = 48

pub view UnreadableWarning() {
  text = unreadable.current else return

  <div class="alert warning stack" role="alert">
    <p>
      if notebook.is_sample_standing_in {
        "Your saved book couldn't be read, so these are sample dogs."
      } else {
        "Your saved book couldn't be read, so what you see is only in this tab."
      }
    </p>
    <button on.click={download(text, "unreadable-book.json")}>
      <Icon name={icons.download}/>"Download the unreadable book"
    </button>
  </div>
}

pub view UnreadableBooks() {
  if unreadable.texts.is_empty() { return }
  <ul class="unreadable stack bare" aria-label="Books that couldn't be read">
    for i, text in unreadable.texts key i {
      <li>
        <button on.click={download(text, "unreadable-book-{i + 1}.json")}>
          <Icon name={icons.download}/>"Download unreadable book {i + 1}"
        </button>
        <small class="muted">
          {text.char_count().with_noun("character", "characters")}
          if not text.is_empty() { ": {text.first_bytes(excerpt_bytes)}" }
        </small>
      </li>
    }
  </ul>
}

fn download(text: Str, name: Str) { Files.download(File([text], name)) }
