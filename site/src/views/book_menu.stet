// Backing up the whole book, and replacing it.
import browser
import icons { Icon }
import json
import uploads
import widgets/dialog
import widgets/menus
import widgets/toasts
import ../rules/book { Book }
import ../rules/sample { sample_book }
import ../state/focus
import ../state/notebook
import ./unreadable { UnreadableBooks }

live original = sample_book()

pub view BookMenu() {
  <menus.Popover
    class="icon ghost opener"
    aria-label="Your book"
    data-tip="Your book"
    popup_label="Backups and starting over"
  >
    view label() { <Icon name={icons.book_open}/> }
    <div class="stack">
      <p class="muted">"Your book of dogs is kept in this browser, and nowhere else."</p>
      <button disabled={notebook.is_sample_standing_in} on.click={download()}>
        <Icon name={icons.download}/>"Download a backup"
      </button>
      <uploads.FileButton
        accept=".json"
        multiple={false}
        on.files={for file in value { restore(file) }}
      >
        <Icon name={icons.upload}/>"Restore a backup"
      </uploads.FileButton>
      <button on.click={replace_book(Book(), "an empty one")}>
        <Icon name={icons.eraser}/>"Start an empty book"
      </button>
      <button on.click={replace_book(@original, "the sample")}>
        <Icon name={icons.dog}/>"Load the sample dogs"
      </button>
      <UnreadableBooks/>
    </div>
  </menus.Popover>
}

// Shows for as long as the dogs are the made-up ones.
pub view SampleNotice() {
  if notebook.book.dogs != @original.dogs { return }
  <small class="muted">
    "These are sample dogs. "
    <button class="link" on.click={replace_book(Book(), "an empty one")}>
      "Start your own book"
    </button>
  </small>
}

fn download() {
  // This tab may find out only now that the saved book can't be read.
  newest = notebook.read_newest()
  if notebook.is_sample_standing_in {
    toasts.show("No backup was made, since your saved book couldn't be read.", kind: :warning)
  } else {
    download_backup(newest)
  }

  menus.close_popover()
}

pub fn download_backup(book: Book) {
  Files.download(File([json.encode(book)], "who-walks-with-whom.json"))
}

action restore(file: File) {
  queue if running

  if await Files.read_text(file) is some(text) and json.try_decode<Book>(text) is some(backup) {
    replace_book(backup, "this backup")
  } else {
    toasts.show("That file isn't a backup from this page, so nothing was changed.", kind: :error)
  }
}

action replace_book(replacement: Book, description: Text) {
  skip if running

  menus.close_popover()
  shown = copy notebook.book
  if not shown.dogs.is_empty() {
    question = "Replace this book with {description}?"
    detail = "All its dogs, friendships and packs will go."
    if not await dialog.confirm(question, detail: detail, accept: "Replace", is_destructive: true) {
      return
    }
  }

  notebook.replace_with(shown, replacement)
  focus.center_on(notebook.trial.last())
}
