// The versions of the book that Undo and Redo can turn to. They last until the page is reloaded.
import extra/undo
import ../rules/book { Book }

var versions = undo.History<Book>.new(max_steps: 200)

pub live can_undo = @versions.can_undo()
pub live can_redo = @versions.can_redo()

pub fn record(before: Book) { @versions.record(before) }

pub fn clear() { @versions.clear() }

// Each of these swaps `book` for another version, and returns false if there's none.
pub fn step_back(edit book: Book) -> Bool { @versions.undo(edit book) }

pub fn step_forward(edit book: Book) -> Bool { @versions.redo(edit book) }
