// The walks that the walker has arranged, as the book changes round them.
import test_tabs { BrowserTab, css }
import ../rules/sample { sample_book }
import ./doing { click_all, load_sample, open_after, restore_backup, type_limit }
import ./reading {
  centenario, flags_in, lezama, members_of, palermo, round_walks, saved_book, set_aside, summary,
  trial_pack,
}

with test_tabs

const my_four: List<Text> = [
  "Tango, Luna, Rocco and Milanesa",
  centenario,
  "Truco and Lobo",
  "Frida, Borges and Canela",
]

fn open_arranged() -> BrowserTab {
  open_after([
    "Rounds", "Move Frida", "A walk of its own", "Move Borges", "Walk 4", "Move Canela", "Walk 4",
  ])
}

test "three moves make four walks, which the web and Try follow, and change nothing else" {
  tab = open_arranged()
  expect summary(tab) == "14 dogs in 4 walks. Arranged by you." and round_walks(tab) == my_four
  for name in ["Frida", "Borges", "Canela"] {
    expect tab.texts(css("[data-dog={name}] .pin")) == ["4"]
  }

  tab.click("Tuesday")
  expect summary(tab) == "14 dogs in 3 walks." and not tab.is_visible("Work it out again")
  tab.click("Build a pack")
  expect members_of(tab, "Parque Lezama") == [lezama] and trial_pack(tab) == ["Tango", "Luna"]
  click_all(tab, ["Rounds", "Monday", "Try walk 4"])
  expect trial_pack(tab) == ["Frida", "Borges", "Canela"]
}

test "each move is one step for Undo and Redo" {
  tab = open_arranged()
  tab.click("Undo")
  expect round_walks(tab)[2..] == ["Canela, Truco and Lobo", "Frida and Borges"]
  click_all(tab, ["Undo", "Undo"])
  expect summary(tab) == "14 dogs in 3 walks." and tab.is_disabled("Undo")
  expect saved_book(tab) == sample_book()
  click_all(tab, ["Redo", "Redo", "Redo"])
  expect round_walks(tab) == my_four
}

test "a move starts from the page's round while my walks are set aside, and replaces them" {
  tab = open_arranged()
  type_limit(tab, "4")
  others = round_walks(tab).map(walk => walk.replace(", Truco and Lobo", " and Truco"))
  click_all(tab, ["Move Lobo", "A walk of its own"])
  expect summary(tab) == "14 dogs in 5 walks. Arranged by you." and set_aside(tab) == []
  type_limit(tab, "8")
  expect round_walks(tab) == others + ["Lobo"]
}

test "my walks last through a reload, another tab and a backup, until they're worked out again" {
  tab = open_arranged()
  tab.reload()
  tab.click("Rounds")
  expect round_walks(tab) == my_four and round_walks(open_after(["Rounds"])) == my_four

  click_all(tab, ["Your book", "Download a backup"])
  load_sample(tab)
  expect summary(tab) == "14 dogs in 3 walks." and not tab.is_visible("Work it out again")
  restore_backup(tab, tab.downloads()[0].body)
  expect round_walks(tab) == my_four

  tab.click("Work it out again")
  expect summary(tab) == "14 dogs in 3 walks." and round_walks(tab) == [palermo, centenario, lezama]
  tab.click("Undo")
  expect summary(tab) == "14 dogs in 4 walks. Arranged by you." and round_walks(tab) == my_four
}

test "an away dog drops out until it's back, a new one walks alone, and a removed one is gone" {
  tab = open_arranged()
  tab.click("Borges is away")
  expect summary(tab) == "13 dogs in 4 walks. Arranged by you."
  expect round_walks(tab) == my_four[..3] + ["Frida and Canela"]
  tab.click("Borges is away")
  expect round_walks(tab) == my_four

  tab.click("Mora comes")
  expect summary(tab) == "15 dogs in 5 walks. Arranged by you."
  expect round_walks(tab) == my_four + ["Mora"]

  click_all(tab, ["Friendships", "Center Truco", "Remove Truco", "Remove", "Rounds"])
  expect round_walks(tab) == [my_four[0], centenario, "Lobo", my_four[3], "Mora"]
}

test "my walks are set aside while one is over the limit, and can be forgotten meanwhile" {
  tab = open_arranged()
  type_limit(tab, "4")
  expect summary(tab) == "14 dogs in 4 walks." and round_walks(tab).has(lezama)
  expect set_aside(tab) == [
    "Your walks for Monday are set aside.",
    "The walk with {centenario} has 5 dogs, and the limit is 4.",
  ]
  type_limit(tab, "5")
  expect round_walks(tab) == my_four and set_aside(tab) == []

  type_limit(tab, "4")
  tab.click("Work it out again")
  expect set_aside(tab) == []
  type_limit(tab, "5")
  expect summary(tab) == "14 dogs in 3 walks." and round_walks(tab) == [palermo, centenario, lezama]
}

test "my walks are set aside while a calm dog is away, or two dogs on one of them quarrel" {
  tab = open_arranged()
  tab.click("Negra is away")
  missed = "Fernet and Chispa behave only when Negra comes too."
  expect set_aside(tab)[1..] == [missed] and flags_in(tab, ".apart").has(missed)
  click_all(tab, ["Friendships", "Center Frida", "Quarrels with Borges", "Rounds"])
  expect set_aside(tab)[1..] == [missed, "Frida and Borges quarrel."]
  expect not round_walks(tab).any(walk => walk.contains("Frida") and walk.contains("Borges"))
  click_all(tab, ["Undo", "Undo"])
  expect round_walks(tab) == my_four
}

test "a move takes no account of an away dog, whose quarrel then sets my walks aside" {
  tab = open_after(["Rounds", "Move Luna", "A walk of its own", "Borges is away", "Lobo is away"])
  click_all(tab, ["Move Luna", "Walk 3"])
  expect round_walks(tab)[2] == "Luna, Canela and Truco"
  expect summary(tab) == "12 dogs in 3 walks. Arranged by you."

  tab.click("Lobo is away")
  expect summary(tab) == "13 dogs in 3 walks."
  expect set_aside(tab) == ["Your walks for Monday are set aside.", "Luna and Lobo quarrel."]

  tab.click("Lobo is away")
  expect round_walks(tab)[2] == "Luna, Canela and Truco" and set_aside(tab) == []
}

test "a walk that nobody comes to loses its number, and is back in its place with its dogs" {
  tab = open_arranged()
  click_all(tab, ["Truco comes", "Lobo comes"])
  expect round_walks(tab) == [my_four[0], centenario, my_four[3]]
  expect tab.texts(css("[data-dog=Frida] .pin")) == ["3"]
  tab.click("Lobo comes")
  expect round_walks(tab) == [my_four[0], centenario, "Lobo", my_four[3]]
}

test "looking at my walks saves nothing, even with a new dog or while they're set aside" {
  tab = open_arranged()
  arranged = saved_book(tab).week.arranged
  click_all(tab, ["Mora comes", "Tango is away", "Tuesday", "Monday"])
  expect saved_book(tab).week.arranged == arranged and set_aside(tab) != []
}

test "a day stays arranged while nobody comes, and after all its dogs have been removed" {
  tab = open_after(["Rounds", "Sunday", "Mora comes", "Canela comes", "Move Mora"])
  click_all(tab, ["A walk of its own", "Friendships"])
  for name in ["Mora", "Canela"] { click_all(tab, ["Center {name}", "Remove {name}", "Remove"]) }
  tab.click("Rounds")
  expect summary(tab) == "Nobody comes on Sunday." and tab.is_visible("Work it out again")
  click_all(tab, ["Luna comes", "Tango comes"])
  expect summary(tab) == "2 dogs in 2 walks. Arranged by you."
  tab.click("Work it out again")
  expect round_walks(tab) == ["Tango and Luna"]
}
