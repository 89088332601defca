// The day that the walker is looking at in Rounds, and its round. Nothing here changes the book.
import locale
import time
import ../rules/shown_round
import ../rules/week { Day }
import ./notebook

pub var day = Day.monday
var last_opened: time.Date? = none

pub live coming = notebook.book.coming_on(@day)
pub live current = shown_round.shown_on(notebook.book, @day)

pub fn choose(wanted: Day) {
  claim never uses Storage

  @day = wanted
}

// A day that she chose lasts through a visit to another tab, but not into tomorrow.
pub fn open() {
  claim never uses Storage

  today = locale.local_date(Clock.now()) else panic("the clock has a date")
  if today != @last_opened { @day = Day.all[today.weekday() - 1] }
  @last_opened = today
}
