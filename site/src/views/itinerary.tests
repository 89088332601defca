// Compares the plans into established packs with a plain model of them, on drawn books.
import test_tabs { BrowserTab, css, open_tab }
import ../rules/bonds { Pair }
import ../rules/book { Book }
import ../rules/dog { Name }
import ../rules/examples { ada, all_coming, bo, cleo, dot, drawn_book, everyone, fig, pairs_of }
import ./doing { click_all }
import ./elsewhere { save_book }
import ./reading { company, flags_in, plan_walks, saved_book }

with test_tabs

// Fig is in Dusk already, and not in these.
const open_packs: List<Name> = ["Dawn", "Noon"]

fn book_with_packs(seed: u32) -> Book {
  var book = drawn_book(seed)
  drawn = copy book.bonds
  for pair in pairs_of(everyone) { book.record(pair, :friends) }
  book.disband("Trial pack")
  book.establish("Dawn", [ada, bo, cleo])
  book.establish("Dusk", [ada, fig])
  book.establish("Noon", [cleo, dot])
  for pair in pairs_of(everyone) { book.record(pair, drawn.of(pair)) }
  book
}

fn strangers_in(book: Book, dogs: [DogId]) -> List<Pair> {
  pairs_of(dogs).filter(pair => book.bonds.of(pair) is :strangers)
}

fn obstacles_in(book: Book, dogs: [DogId]) -> List<Pair> {
  pairs_of(dogs).filter(pair => book.bonds.of(pair) is :quarrel | :lost_calmer(_))
}

fn badge(book: Book, coming: [DogId]) -> Text {
  if not obstacles_in(book, coming).is_empty() { return "Blocked" }
  count = strangers_in(book, coming).size
  if count == 0 { "Ready" } else { count.with_noun("small walk", "small walks") }
}

fn named_in(book: Book, text: Str) -> List<DogId> {
  everyone.filter(id => text.contains(book.name_of(id)))
}

fn follow_plan(tab: BrowserTab, book: Book, pack: Name) {
  coming = all_coming(book, book.packs[pack])
  var expected = copy book
  for _ in strangers_in(book, coming) {
    (meeting, others) = (named_in(book, plan_walks(tab)[0]), named_in(book, company(tab)[0]))
    expect strangers_in(expected, meeting + others) == pairs_of(meeting) and meeting.size == 2
    expect obstacles_in(book, meeting + others) == []
    tab.click("They got along")
    expected.record(pairs_of(meeting)[0], :friends)
  }

  expect plan_walks(tab) == ["Everyone has met"]
    and named_in(book, company(tab)[0]) == coming.sorted()
  expect named_in(book, tab.texts(css(".walks .warning")).join(""))
    == coming.filter(id => id != fig and not book.packs[pack].has(id)).sorted()
  tab.click("Welcome Fig to the pack")

  var packs = copy book.packs
  packs[pack] = Set.of(coming)
  saved = saved_book(tab)
  expect saved.packs == packs and saved.bonds == expected.bonds and saved.trial == book.trial
}

test "each pack without the dog has its plan, which leads into that pack and no other" {
  set_time_limit(8m)
  tab = open_tab("/")
  var badges_tried = Set<Text>()
  for seed in 0..40 {
    book = book_with_packs(u32(seed))
    save_book(tab, book)
    tab.reload()
    click_all(tab, ["Introductions", "Center Fig"])
    expect tab.texts(css(".routes b")) == ["Dawn", "Noon"]
    expect tab.texts(css(".routes .badge"))
      == open_packs.map(name => badge(book, all_coming(book, book.packs[name])))

    pack = open_packs[seed % 2]
    coming = all_coming(book, book.packs[pack])
    obstacles = obstacles_in(book, coming)
    tab.click(css(".routes b", text: pack))
    listed = flags_in(tab, ".blocked").flat_map(line => pairs_of(named_in(book, line)))
    expect Set.of(listed) == Set.of(obstacles) and listed.size == obstacles.size
    if obstacles.is_empty() { follow_plan(tab, book, pack) } else { expect plan_walks(tab) == [] }
    badges_tried.add(badge(book, coming))
  }

  for kind in ["Blocked", "Ready", "1 small walk", "3 small walks"] {
    expect badges_tried.has(kind)
  }
}
