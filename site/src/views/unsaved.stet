// The warnings about changes that aren't saved.
import icons { Icon }
import ../rules/book { Book }
import ../state/left_out
import ../state/notebook
import ./book_menu { download_backup }

pub view UnsavedWarnings() {
  if notebook.has_unsaved_changes {
    <div class="unsaved alert warning stack" role="alert">
      <p>"Your changes couldn't be saved on this device."</p>
      if notebook.is_book_unsaved {
        <BackupButton book={notebook.book} label="Download a backup with them"/>
      } else {
        <small>"Your latest plans are only in this tab, and backups don't hold them."</small>
      }
    </div>
  }
  for number, book in left_out.books {
    <div class="unsaved alert warning stack" role="alert">
      <p>"Another tab has changed your book, so your unsaved changes were left out."</p>
      <div class="row">
        <BackupButton book={book} label="Download the book that had them"/>
        <button on.click={left_out.dismiss(number)}>"Dismiss"</button>
      </div>
    </div>
  }
}

view BackupButton(book: Book, label: Str) {
  <button on.click={download_backup(book)}><Icon name={icons.download}/>{label}</button>
}
