// What's meant for one dog mustn't pass to another that has its id, in this book or the next.
import json
import test_tabs { BrowserTab, css, open_tab, role }
import ../rules/bonds { Pair }
import ../rules/book { Book }
import ../rules/dog { Dog }
import ./doing { add_dog, choose_backup, click_all, load_sample, open_after, restore_backup }
import ./elsewhere { open_elsewhere, save_book, sleep_through }
import ./reading { centered, chosen, messages, plans, saved_book }

with test_tabs

test "a new dog doesn't inherit the plan of an undone one" {
  tab = open_tab("/")
  add_dog(tab, "Ada")
  click_all(tab, ["Build a pack", "Plan introductions", "Undo"])
  add_dog(tab, "Bo")
  tab.click("Introductions")
  expect centered(tab) == ["Bo"] and chosen(tab) == ["Parque Lezama"] and plans(tab).size == 3
}

test "a book doesn't inherit the plans of the one that it replaces" {
  tab = open_after(["Center Mora", "Plan introductions"])
  click_all(tab, ["Your book", "Load the sample dogs", "Replace", "Center Mora"])
  expect chosen(tab) == ["Parque Lezama"] and plans(tab).size == 3
}

test "Undo or Redo across a replaced book leaves its plans behind" {
  tab = open_after(["Follow Frida"])
  load_sample(tab)
  crossing = each("Undo", "Redo")
  if crossing == "Redo" { tab.click("Undo") }
  click_all(tab, ["Center Mora", "Plan introductions"])
  expect chosen(tab) == ["Trial pack"]
  tab.click(crossing)
  expect centered(tab) == ["Mora"] and chosen(tab) == ["Parque Lezama"] and plans(tab).size == 3
}

test "another tab's replacement leaves the plans behind, even if its dogs look the same" {
  tab = open_after(["Center Mora", "Plan introductions"])
  for _ in 0..2 {
    expect chosen(tab) == ["Trial pack"]
    load_sample(open_tab("/"))
    expect centered(tab) == ["Mora"] and chosen(tab) == ["Parque Lezama"] and plans(tab).size == 3
    click_all(tab, ["Build a pack", "Plan introductions"])
  }
}

test "a chosen pack doesn't pass to the next book either" {
  tab = open_after(["Introductions"])
  tab.click(css(".routes b", text: "Bosques de Palermo"))
  load_sample(tab)
  tab.click("Center Mora")
  expect chosen(tab) == ["Parque Lezama"]
}

test "a plan stays with its dog when another tab renames it, and undoes that" {
  tab = open_after(["Center Mora", "Plan introductions"])
  other = open_after(["Friendships", "Center Mora", "Edit Mora"])
  other.type("Name", "Morita")
  other.click("Save changes")
  expect centered(tab) == ["Morita"] and chosen(tab) == ["Trial pack"]
  other.click("Undo")
  expect centered(tab) == ["Mora"] and chosen(tab) == ["Trial pack"]
}

test "a restored backup is another book, even if it was taken from this one" {
  tab = open_after(["Center Mora", "Plan introductions"])
  other = open_after(["Your book", "Download a backup"])
  choose_backup(other, other.downloads()[0].body)
  expect chosen(tab) == ["Trial pack"]
  other.click("Replace")
  expect chosen(tab) == ["Parque Lezama"] and plans(tab).size == 3
}

test "a sleeping tab doesn't pass an undone dog's plan to the next new dog" {
  other = open_elsewhere([])
  tab = open_tab("/")
  add_dog(other, "Ada")
  save_book(tab, saved_book(other))
  click_all(tab, ["Center Ada", "Plan introductions"])
  other.click("Undo")
  add_dog(other, "Bo")
  save_book(tab, saved_book(other))
  tab.click("Center Bo")
  expect chosen(tab) == ["Parque Lezama"] and plans(tab).size == 3
}

test "a removal that was asked about before the book was replaced removes nobody" {
  tab = open_after(["Friendships", "Center Tango", "Remove Tango"])
  other = open_after(["Start your own book", "Replace"])
  add_dog(other, "Ada")
  tab.click("Remove")
  expect other.texts(css(".knot b")) == ["Ada"]
}

test "a replacement that was asked about one book doesn't erase the next" {
  tab = open_after(["Start your own book"])
  other = open_after(["Start your own book", "Replace"])
  add_dog(other, "Ada")
  tab.click("Replace")
  expect other.texts(css(".knot b")) == ["Ada"]
}

test "a dog's form closes when another tab replaces the book" {
  tab = open_after(["Friendships", "Edit Luna"])
  expect tab.is_visible("Save changes")
  load_sample(open_tab("/"))
  expect not tab.is_visible("Save changes")
}

test "an open list closes when another tab replaces the book" {
  (tab, other) = (open_after(["Rounds", "Move Frida"]), open_tab("/"))
  expect tab.texts(css(".destination")) != []
  load_sample(other)
  expect tab.texts(css(".destination")) == []
}

test "a press doesn't change a replacement that this tab hasn't heard of yet" {
  other = open_elsewhere([])
  load_sample(other)
  theirs = other.stored(:unsent, "book")
  tab = open_after(["Friendships"])
  sleep_through(tab, other)
  tab.click("Friends with Lobo")
  expect tab.stored(:unsent, "book") == theirs
  expect tab.is_visible("Your book has been replaced, so nothing was changed.")

  // The tab has caught up, so the next press counts.
  tab.click("Friends with Lobo")
  expect tab.attribute("Friends with Lobo", "aria-pressed") == "true"
}

test "a list of calm dogs that was opened for one book doesn't overwrite the next one's quarrel" {
  var backup = Book()
  ids = ["Coco", "Sol", "Nube", "Bruno", "Toto"].map(name => backup.add_dog(Dog { name }))
  backup.record(Pair(ids[1], ids[4]), :quarrel)
  tab = open_after(["Friendships", "Needs a calm dog with Frida"])
  is_heard = each(true, false)
  other = if is_heard { open_tab("/") } else { open_elsewhere([]) }
  restore_backup(other, json.encode(backup))
  if not is_heard {
    sleep_through(tab, other)
    tab.click(role(:menuitemradio, "Tango"))
    expect messages(tab) == ["Your book has been replaced, so nothing was changed."]
  }

  expect tab.count(role(:menu)) == 0 and saved_book(tab).bonds == backup.bonds
}

const popups = "[role=menu], [role=listbox], [role=dialog], dialog"

// The panel comes last on the page, and the screen gives each button as "[Edit Ada, on: text]".
fn buttons_in_panel(tab: BrowserTab) -> List<Text> {
  screen = tab.screen()
  panel = screen.cut_text("[Rounds").1 else panic("the tabs are showing")
  buttons = panel.split('[').list()[1..].map(rest => rest.cut(']').0.cut(':').0)
  buttons.filter(text => not text.ends_with(", disabled")).map(text => "{text.cut(',').0}")
}

// It finds the buttons for itself, so that it covers any list or form that's added later.
test "nothing that a panel opens stays open for the book that replaces this one" {
  set_time_limit(6m)
  var book = Book()
  ids = ["Ada", "Bo", "Cleo"].map(name => book.add_dog(Dog { name }))
  book.record(Pair(ids[0], ids[1]), :friends)
  book.establish("Dawn", ids[..2])
  book.join_trial(ids[..1])
  book.set_ticks(:monday, ids, true)
  (mode, openers) =
    each(("Build a pack", 0), ("Friendships", 3), ("Introductions", 0), ("Rounds", 3))

  tab = open_tab("/")
  save_book(tab, book)
  tab.reload()
  tab.click(mode)
  var opened = 0
  for i, button in buttons_in_panel(tab) {
    tab.reload()
    click_all(tab, [mode, button])
    replacement = book.with_edition(i + 1)

    // A question stays, but it's about the old book, so its yes is refused.
    is_question = tab.is_visible("Remove")
    if not is_question and tab.count(css(popups)) > 0 { opened += 1 }
    save_book(tab, replacement)
    if is_question { tab.click("Remove") }
    expect tab.count(css(popups)) == 0 and saved_book(tab) == replacement
  }

  expect opened == openers
}
