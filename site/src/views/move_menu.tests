import json
import test_tabs { BrowserTab, css, open_tab }
import ../rules/round_model { book_of_packs }
import ./doing { open_after }
import ./reading { messages, round_walks, summary }

with test_tabs

fn destinations(tab: BrowserTab) -> List<Text> { tab.texts(css(".destination > span")) }

fn details(tab: BrowserTab) -> List<Text> { tab.texts(css(".destination small")) }

fn move(tab: BrowserTab, name: Str, destination: Str) {
  tab.click("Move {name}")
  tab.click(destination)
}

test "Move lists the other walks, and a walk of its own unless the dog is alone" {
  tab = open_after(["Rounds", "Move Frida"])
  expect destinations(tab) == ["Walk 2", "Walk 3", "A walk of its own"]
  tab.click("A walk of its own")
  expect summary(tab) == "14 dogs in 4 walks. Arranged by you." and tab.is_focused("Move Frida")
  expect tab.texts(css(".walk:nth-child(4) small")) == ["Walks alone"]

  tab.click("Move Frida")
  expect destinations(tab) == ["Walk 1", "Walk 2", "Walk 3"]
  expect details(tab) == [
    "Tango, Luna, Rocco and Milanesa",
    "Frida and Negra have never met.",
    "Frida and Truco have never met.",
  ]
}

test "a day's only dog has nowhere to go" {
  tab = open_after(["Rounds", "Sunday", "Mora comes", "Move Mora"])
  expect destinations(tab) == [] and tab.is_visible("There's no other walk.")
  tab.press("escape")
  expect not tab.is_visible("There's no other walk.")
}

test "a move that would leave a walk uneasy gives its gravest reason, and saves nothing" {
  (name, destination, reason) = each(
    ("Lobo", "Walk 1", "Luna and Lobo quarrel."),
    ("Frida", "Walk 3", "Frida and Truco have never met."),
    ("Negra", "A walk of its own", "Fernet and Chispa behave only when Negra comes too."),
  )

  tab = open_after(["Rounds", "Move {name}"])
  expect details(tab).has(reason)
  tab.click(destination)
  expect messages(tab) == [reason] and summary(tab) == "14 dogs in 3 walks."
  expect tab.is_disabled("Undo") and tab.stored_keys(:unsent) == []
}

test "nine packmates in an older book go from eight and one to five and four" {
  var book = book_of_packs([9])
  book.set_ticks(:monday, book.dogs.keys(), true)
  older = json.encode(book).replace(`,"arranged":[]`, "")
  expect not older.contains("arranged")
  tab = open_tab("/")
  tab.store(:unsent, "book", older)
  tab.click("Rounds")
  walks = [1, 2].map(number => tab.texts(css(".walk:nth-child({number}) b")))
  (full, lone) = if walks[0].size == 8 { (0, 1) } else { (1, 0) }
  expect summary(tab) == "9 dogs in 2 walks." and walks[full].size == 8

  move(tab, walks[lone][0], "Walk {full + 1}")
  expect messages(tab) == ["That walk is full, at the limit of 8."]
  expect tab.is_disabled("Undo") and tab.stored(:unsent, "book") == older

  for name in walks[full][..3] { move(tab, name, "Walk {lone + 1}") }
  expect summary(tab) == "9 dogs in 2 walks. Arranged by you."
  expect [full, lone].map(i => tab.count(css(".walk:nth-child({i + 1}) b"))) == [5, 4]
}

test "a new walk goes last, and the numbers close up when one is emptied" {
  tab = open_after(["Rounds", "Sunday"])
  for name in ["Milanesa", "Frida", "Alfajor", "Borges"] { tab.click("{name} comes") }
  move(tab, "Alfajor", "A walk of its own")
  expect summary(tab) == "4 dogs in 3 walks. Arranged by you."
  move(tab, "Milanesa", "Walk 3")
  expect summary(tab) == "4 dogs in 2 walks. Arranged by you."
  expect round_walks(tab) == ["Frida and Borges", "Milanesa and Alfajor"]
  expect tab.texts(css(".walk .step")) == ["1", "2"]
}

test "two tabs take turns at moving, and an open list follows the other's move" {
  (first, second) = (open_after(["Rounds"]), open_after(["Rounds", "Move Borges"]))
  move(first, "Frida", "A walk of its own")
  second.click("Walk 4")
  expect round_walks(first)[2..] == ["Canela, Truco and Lobo", "Frida and Borges"]
  expect first.is_disabled("Undo")
}
