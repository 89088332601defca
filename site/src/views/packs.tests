import test_tabs { css, open_tab, role }
import ./doing { open_after }
import ./reading { centenario, centered, flags_in, lezama, members_of, trial_pack }

with test_tabs

test "a trial pack is saved once it has a name" {
  tab = open_tab("/")
  tab.click("Follow Canela")
  tab.type("Name of the pack", "  ")
  expect tab.is_disabled("Save pack")
  tab.type("Name of the pack", " Costanera ")
  tab.click("Save pack")
  expect members_of(tab, "Costanera") == ["Tango, Luna and Canela"]
  expect tab.value("Name of the pack") == ""
}

test "a flagged trial pack can't be saved" {
  tab = open_tab("/")
  tab.click("Follow Rocco")
  expect tab.is_visible("Save pack")
  tab.click("Leave Tango home")
  expect not tab.is_visible("Save pack")
}

test "an established pack changes only when it's replaced by name" {
  tab = open_tab("/")
  tab.click("Try Parque Lezama")
  expect trial_pack(tab) == ["Borges", "Canela", "Truco", "Lobo"] and centered(tab) == ["Borges"]
  tab.click("Leave Lobo home")
  expect members_of(tab, "Parque Lezama") == [lezama]
  tab.type("Name of the pack", " parque lezama ")
  tab.click("Replace pack")
  expect members_of(tab, "Parque Lezama") == ["Borges, Canela and Truco"]
}

test "disbanding a pack keeps its dogs, and can be undone" {
  tab = open_tab("/")
  tab.click("Disband Parque Centenario")
  expect tab.texts(css(".packs b")) == ["Bosques de Palermo", "Parque Lezama"]
  expect tab.count(css(".knot")) == 16
  tab.click("Undo")
  expect members_of(tab, "Parque Centenario") == [centenario]
}

test "an established pack is flagged when a pair in it needs a calm dog from outside, or hasn't met" {
  tab = open_after(["Friendships", "Has never met Milanesa", "Needs a calm dog with Frida"])

  tab.click(role(:menuitemradio, "Canela"))
  tab.click("Build a pack")
  expect flags_in(tab, ".packs")
    == ["Luna and Milanesa have never met.", "Luna and Frida behave only when Canela comes too."]
}
