import test_tabs { css, open_tab, role }
import ./doing { click_all, open_after }
import ./reading { caption, flags_in, trial_pack }

with test_tabs

test "a dog's page lists its bonds, and the pairs that it calms" {
  tab = open_tab("/")
  tab.click("Friendships")
  expect tab.texts(css(".bonds b"))[..5] == ["Alfajor", "Borges", "Canela", "Chispa", "Fernet"]
  expect tab.texts(css(".bonds small"))[..4]
    == ["Never met", "Never met", "Friends", "Only with Negra"]
  tab.click("Center Tango")
  expect tab.texts(css(".calms"))
    == ["Keeps the peace between Luna and Rocco.", "Keeps the peace between Rocco and Milanesa."]
}

test "a bond shows from both sides, and can be taken back" {
  tab = open_tab("/")
  tab.click("Friendships")
  tab.click("Friends with Mora")
  tab.click("Center Mora")
  expect caption(tab, "Luna") == "Friends"
  expect tab.attribute("Friends with Luna", "aria-pressed") == "true"
  expect tab.attribute("Quarrels with Luna", "aria-pressed") == "false"
  tab.click("Has never met Luna")
  expect caption(tab, "Luna") == "Never met" and tab.count(css(".threads .spoke")) == 1
}

test "a new quarrel flags each pack that has both dogs" {
  tab = open_tab("/")
  tab.click("Friendships")
  tab.click("Quarrels with Tango")
  tab.click("Build a pack")
  expect flags_in(tab, ".trial") == ["Tango and Luna quarrel."]
  expect flags_in(tab, ".packs") == ["Tango and Luna quarrel."]
  expect tab.is_disabled("Fill it for me")
}

test "only a third dog can be chosen to calm a pair" {
  tab = open_tab("/")
  tab.click("Friendships")
  tab.click("Needs a calm dog with Frida")
  offered = tab.texts(role(:menuitemradio))
  expect offered.size == 14 and not offered.has("Luna") and not offered.has("Frida")
  tab.click(role(:menuitemradio, "Canela"))
  tab.click("Build a pack")
  expect caption(tab, "Frida") == "Needs Canela too"
}

test "removing a calm dog from the book flags its pairs until they're recorded again" {
  tab = open_after(["Friendships", "Center Tango", "Remove Tango"])
  expect tab.has_text(css("dialog"), "2 pairs rely on Tango")
  tab.click("Remove")
  lost: List<Text> = [
    "Luna and Rocco relied on Tango, who has left.",
    "Rocco and Milanesa relied on Tango, who has left.",
  ]
  expect flags_in(tab, ".lost") == lost and tab.is_visible("15 dogs")
  expect tab.count(css(".threads .flagged[data-strand=lost]")) == 2

  tab.reload()
  expect trial_pack(tab) == ["Luna"] and flags_in(tab, ".packs") == lost
  expect caption(tab, "Rocco") == "Uneasy with Luna"
  tab.click("Friendships")
  tab.click("Friends with Rocco")
  expect flags_in(tab, ".lost") == lost[1..]
}

test "a removal can be declined, or undone" {
  tab = open_after(["Friendships", "Center Tango", "Remove Tango", "Cancel"])
  expect tab.is_disabled("Undo")
  click_all(tab, ["Remove Tango", "Remove", "Undo"])
  expect tab.count(css(".calms")) == 2 and flags_in(tab, ".lost") == []
}
