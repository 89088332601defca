import test_tabs { BrowserTab, css, open_tab, wait }
import ../rules/sample { sample_book }
import ./doing { click_all, load_sample, open_after, restore_backup, type_limit }
import ./elsewhere { save_book }
import ./reading {
  centenario, flags_in, lezama, messages, palermo, reliances, round_walks, saved_book, summary,
  trial_pack,
}

with test_tabs

fn tick(tab: BrowserTab, names: [Str]) {
  for name in names { tab.click("{name} comes") }
}

fn ticked(tab: BrowserTab) -> List<Text> {
  tab.texts(css(".attendance .nameplate")).filter(name => tab.is_checked("{name} comes"))
}

test "two newcomers who are ticked each walk alone, until they're unticked" {
  tab = open_after(["Rounds"])
  tick(tab, ["Mora", "Pipa"])
  expect summary(tab) == "16 dogs in 5 walks."
  expect round_walks(tab) == [palermo, centenario, lezama, "Mora", "Pipa"]
  expect tab.texts(css(".walk small")) == ["Walks alone", "Walks alone"]
  tick(tab, ["Mora"])
  expect summary(tab) == "15 dogs in 4 walks."
  tab.click("Tuesday")
  expect summary(tab) == "14 dogs in 3 walks."
}

test "with Tango away his pairs are kept apart every day, and no pack is touched" {
  tab = open_after(["Rounds", "Tango is away"])
  for step in ["Monday", "Friday", "Reload"] {
    if step == "Reload" { tab.reload() }
    tab.click(if step == "Reload" { "Rounds" } else { step })
    expect summary(tab) == "13 dogs in 4 walks." and tab.is_checked("Tango comes")
    expect round_walks(tab) == ["Luna, Milanesa and Frida", "Rocco", centenario, lezama]
    expect flags_in(tab, ".apart") == [
      "Luna and Rocco behave only when Tango comes too.",
      "Rocco and Milanesa behave only when Tango comes too.",
    ]
  }

  tab.click("Build a pack")
  expect trial_pack(tab) == ["Tango", "Luna"] and flags_in(tab, ".packs") == []
  click_all(tab, ["Rounds", "Tango is away"])
  for day in ["Monday", "Friday"] {
    tab.click(day)
    expect round_walks(tab) == [palermo, centenario, lezama]
  }
}

test "ticking a pack ticks its away dog too, whose tick can still be changed" {
  tab = open_after(["Rounds", "Sunday", "Lobo is away", "Tick all of Parque Lezama"])
  expect ticked(tab) == ["Borges", "Canela", "Lobo", "Truco"]
    and summary(tab) == "3 dogs in 1 walk."
  click_all(tab, ["Lobo comes", "Lobo is away"])
  expect ticked(tab) == ["Borges", "Canela", "Truco"] and summary(tab) == "3 dogs in 1 walk."
}

test "the round follows the limit, which is a whole number from 1 to 20" {
  tab = open_after(["Rounds"])
  expect tab.value("Most dogs on a walk") == "8"
  type_limit(tab, "4")
  expect summary(tab) == "14 dogs in 4 walks."
  expect Set.of(round_walks(tab)) == Set.of<Text>([
    "Tango, Luna, Rocco and Frida",
    "Milanesa and Alfajor",
    "Negra, Fernet, Pampa and Chispa",
    lezama,
  ])
    or Set.of(round_walks(tab)) == Set.of<Text>([
      "Tango, Rocco, Milanesa and Frida",
      "Luna and Pampa",
      "Negra, Fernet, Alfajor and Chispa",
      lezama,
    ])
  for (limit, walks) in [("20", 3), ("3", 5), (" 2 ", 7), ("1", 14)] {
    type_limit(tab, limit)
    expect summary(tab) == "14 dogs in {walks} walks." and messages(tab) == []
  }

  for refused in ["0", "21", "2.5", "", "-3", "two", "99999999999999999999"] {
    type_limit(tab, refused)
    expect messages(tab) == ["The most dogs on a walk has to be a whole number from 1 to 20."]
    expect tab.value("Most dogs on a walk") == "1" and saved_book(tab).week.limit == 1
    wait(1m)
    expect messages(tab) == []
  }

  click_all(tab, ["Build a pack", "Try Bosques de Palermo"])
  expect trial_pack(tab).size == 5 and flags_in(tab, ".trial") == []
}

test "a calm dog counts only on its own walk" {
  tab = open_after(["Rounds", "Saturday"])
  tick(tab, ["Tango", "Luna", "Negra", "Pampa", "Chispa"])
  expect summary(tab) == "5 dogs in 1 walk."
    and reliances(tab) == ["Luna and Chispa rely on Negra."]
  type_limit(tab, "4")
  expect round_walks(tab) == ["Tango and Luna", "Negra, Pampa and Chispa"]
  expect reliances(tab) == [] and flags_in(tab, ".apart") == []
  tab.click("Try walk 2")
  expect trial_pack(tab) == ["Negra", "Pampa", "Chispa"]
}

test "packmates part to save a walk, and ticking a pack is one step" {
  tab = open_after(["Rounds", "Sunday"])
  tick(tab, ["Milanesa", "Frida", "Alfajor", "Borges"])
  expect summary(tab) == "4 dogs in 2 walks."
  expect round_walks(tab) == ["Milanesa and Alfajor", "Frida and Borges"]
  tab.click("Tick all of Parque Lezama")
  expect ticked(tab) == ["Alfajor", "Borges", "Canela", "Frida", "Lobo", "Milanesa", "Truco"]
  tab.click("Undo")
  expect ticked(tab) == ["Alfajor", "Borges", "Frida", "Milanesa"]
}

test "a book from before there were rounds opens with no days, and its backup then holds them" {
  tab = open_tab("/")
  tab.store(
    :unsent,
    "book",
    `{"dogs":[[1,{"name":"Ana","breed":"mixed","coat":"golden","note":""}],`
      + `[2,{"name":"Beto","breed":"mixed","coat":"golden","note":""}],`
      + `[3,{"name":"Coco","breed":"mixed","coat":"golden","note":""}]],`
      + `"bonds":{"recorded":[[{"first":2,"second":3},"friends"],`
      + `[{"first":1,"second":2},{"calmed_by":3}],[{"first":1,"second":3},{"calmed_by":2}]]},`
      + `"packs":{},"trial":[],"next_id":4,"edition":77}`,
  )
  tab.reload()
  tab.click("Rounds")
  expect summary(tab) == "Nobody comes on Monday." and tab.value("Most dogs on a walk") == "8"
  tick(tab, ["Ana"])
  expect summary(tab) == "1 dog in 1 walk."
  tick(tab, ["Beto", "Coco"])
  expect summary(tab) == "3 dogs in 1 walk."
  type_limit(tab, "2")
  expect round_walks(tab) == ["Ana", "Beto and Coco"]

  click_all(tab, ["Your book", "Download a backup"])
  load_sample(tab)
  expect summary(tab) == "14 dogs in 3 walks." and tab.value("Most dogs on a walk") == "8"
  restore_backup(tab, tab.downloads()[0].body)
  expect round_walks(tab) == ["Ana", "Beto and Coco"] and tab.value("Most dogs on a walk") == "2"
}

test "a tick, a mark and a limit are each one step for Undo and Redo" {
  tab = open_after(["Rounds"])
  type_limit(tab, "2")
  click_all(tab, ["Tango is away", "Mora comes"])
  changed = saved_book(tab)
  for _ in 0..3 { tab.press("ctrl+z") }
  expect saved_book(tab) == sample_book() and tab.is_disabled("Undo")
  expect tab.value("Most dogs on a walk") == "8" and not tab.is_checked("Mora comes")
  for _ in 0..3 { tab.click("Redo") }
  expect saved_book(tab) == changed
}

test "two tabs share the ticks, marks and limit, but each has its own day" {
  (first, second) = (open_after(["Rounds"]), open_after(["Rounds", "Sunday"]))
  first.click("Tango is away")
  second.click("Tick all of Bosques de Palermo")
  expect summary(first) == "13 dogs in 4 walks." and summary(second) == "4 dogs in 2 walks."
  expect first.is_disabled("Undo")
  type_limit(first, "1")
  expect summary(second) == "4 dogs in 4 walks." and second.value("Most dogs on a walk") == "1"
}

test "a refused tick or limit doesn't stay in its field" {
  tab = open_after(["Rounds"])
  var theirs = sample_book()
  theirs.set_ticks(:sunday, theirs.newcomers(), true)
  save_book(tab, theirs, is_heard: false)
  if each(true, false) { tick(tab, ["Mora"]) } else { type_limit(tab, "3") }
  expect messages(tab) == ["Another tab has changed your book. Take a look, and then try again."]
  expect saved_book(tab) == theirs
  expect not tab.is_checked("Mora comes") and tab.value("Most dogs on a walk") == "8"
}

test "a half-typed limit doesn't pass to a book that replaces this one" {
  (tab, other) = (open_after(["Rounds"]), open_tab("/"))
  tab.type("Most dogs on a walk", "3")
  load_sample(other)
  tab.click("Tuesday")
  expect saved_book(tab).week.limit == 8 and tab.value("Most dogs on a walk") == "8"
}
