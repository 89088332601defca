// Compares a dog's card and its plan with a plain model of them, on drawn books.
import test_tabs { BrowserTab, css, open_tab }
import ../rules/bonds { Pair }
import ../rules/book { Book }
import ../rules/dog { DogId }
import ../rules/examples { all_coming, drawn_book, fig, pairs_of }
import ../rules/harmony { Flag }
import ../rules/wording
import ./doing { click_all }
import ./elsewhere { save_book }
import ./reading { flags_in, saved_book, standing, trial_pack }

with test_tabs

fn show_figs_card(tab: BrowserTab, book: Book) {
  save_book(tab, book)
  tab.reload()
  click_all(tab, ["Friendships", "Center Fig", "Build a pack"])
}

fn is_at_ease(book: Book, pair: Pair, walk: [DogId]) -> Bool {
  book.bonds.of(pair) is :friends or walk.any(id => book.bonds.of(pair) == :calmed_by(id))
}

fn quarrels(book: Book) -> List<Pair> {
  pairs_of(book.trial.keys()).filter(pair => book.bonds.of(pair) is :quarrel)
}

fn can_come(book: Book) -> Bool {
  trial = book.trial.keys()
  quarrels(book).is_empty() and trial.all(id => is_at_ease(book, Pair(id, fig), trial))
}

// A calm dog that the trial pack is missing, and that can come, gets "Bring Fig along" instead.
fn has_card(book: Book) -> Bool {
  trial = book.trial.keys()
  is_missed = pairs_of(trial).any(pair => book.bonds.of(pair) == :calmed_by(fig))
  not (is_missed and can_come(book))
}

fn reasons(book: Book) -> List<Text> {
  (trial, coming) = (book.trial.keys(), all_coming(book, book.trial))
  var uneasy = trial.map(id => Pair(id, fig)).filter(pair => not is_at_ease(book, pair, trial))
  if uneasy.any(pair => book.bonds.of(pair) is :calmed_by(_)) {
    calmers = coming.filter(id => id != fig and not trial.has(id))
    for pair in pairs_of(coming) {
      if calmers.any(id => pair.has(id)) and not is_at_ease(book, pair, coming) {
        uneasy.push(pair)
      }
    }
  }

  if uneasy.is_empty() { uneasy = quarrels(book) }
  uneasy.map(pair => wording.sentence(book, Flag { pair, bond: book.bonds.of(pair) }))
}

test "a card gives each reason once, and a plan that goes well mends them and changes nothing else" {
  set_time_limit(16m)
  tab = open_tab("/")
  for seed in 0..120 {
    book = drawn_book(u32(seed))
    show_figs_card(tab, book)
    coming = all_coming(book, book.trial)
    strangers = pairs_of(coming).filter(pair => book.bonds.of(pair) is :strangers)
    is_blocked = pairs_of(coming).any(pair => book.bonds.of(pair) is :quarrel | :lost_calmer(_))
    is_offered = has_card(book) and not is_blocked and not strangers.is_empty()
    expect tab.is_visible(css(".candidate")) == has_card(book)
    expect flags_in(tab, ".candidate").sorted() == reasons(book).sorted()
    expect tab.is_visible("Plan introductions") == is_offered
    expect tab.is_visible("Follow Fig") == can_come(book)
    if not quarrels(book).is_empty() {
      expect standing(tab, "welcome") == [] and tab.is_disabled("Fill it for me")
      expect tab.count(css(".trial > button, .candidate button")) == 0
    }

    if not is_offered { continue }

    tab.click("Plan introductions")
    for _ in strangers { tab.click("They got along") }
    tab.click("Welcome Fig to the pack")
    expect trial_pack(tab).sorted() == coming.map(id => book.name_of(id)).sorted()
    expect flags_in(tab, ".trial") == []

    var introduced = copy book.bonds
    for pair in strangers { introduced.record(pair, :friends) }
    saved = saved_book(tab)
    expect saved.bonds == introduced and saved.packs == book.packs
  }
}
