// No dog is invited into a trial pack in which two dogs quarrel.
import test_tabs { BrowserTab, css, open_tab }
import ./doing { click_all, open_after }
import ./reading { caption, flags_in, standing, trial_pack }

with test_tabs

fn record_quarrel(tab: BrowserTab, first: Str, second: Str) {
  click_all(tab, ["Friendships", "Center {first}", "Quarrels with {second}", "Build a pack"])
}

test "the dogs that had a + fade, until a quarreling dog is left home" {
  tab = open_tab("/")
  record_quarrel(tab, "Tango", "Luna")
  expect standing(tab, "welcome") == []
  expect standing(tab, "faded").filter(dog => caption(tab, dog) == "Settle the quarrel first")
    == ["Rocco", "Milanesa", "Frida", "Negra", "Pampa", "Canela"]
  expect caption(tab, "Lobo") == "Quarrels with Luna" and caption(tab, "Mora") == "Hasn't met Tango"
  expect tab.texts(css(".hint")) == ["Leave a quarreling dog home before you add any others."]

  tab.click("Center Frida")
  expect trial_pack(tab) == ["Tango", "Luna"] and tab.is_visible("Why not Frida?")
  expect flags_in(tab, ".candidate") == ["Tango and Luna quarrel."]
  expect tab.count(css(".candidate button")) == 0

  tab.click("Center Chispa")
  expect flags_in(tab, ".candidate") == ["Luna and Chispa behave only when Negra comes too."]
  expect tab.count(css(".candidate button")) == 0 and caption(tab, "Chispa") == "Needs Negra too"

  tab.click("Leave Luna home")
  expect standing(tab, "welcome")
    == ["Rocco", "Milanesa", "Frida", "Negra", "Pampa", "Chispa", "Canela"]
  expect tab.has_text(css(".hint"), "Follow a dog with a +")
}

test "a missing calm dog is offered to a flagged pack, but not while two of it quarrel" {
  tab = open_after(["Try Bosques de Palermo", "Leave Tango home"])
  expect flags_in(tab, ".trial").size == 2
  expect standing(tab, "welcome") == ["Tango"] and tab.is_visible("Bring Tango along")

  record_quarrel(tab, "Luna", "Frida")
  expect standing(tab, "welcome") == [] and not tab.is_visible("Bring Tango along")
  tab.click("Center Tango")
  expect tab.is_visible("Why not Tango?")
  expect flags_in(tab, ".candidate") == ["Luna and Frida quarrel."]

  tab.click("Leave Frida home")
  expect standing(tab, "welcome") == ["Tango"] and tab.is_visible("Bring Tango along")
}

test "a pack with quarrels can be tried, and a card lists each of them" {
  tab = open_tab("/")
  record_quarrel(tab, "Luna", "Frida")
  record_quarrel(tab, "Rocco", "Frida")
  click_all(tab, ["Try Bosques de Palermo", "Leave Tango home"])
  expect trial_pack(tab) == ["Luna", "Rocco", "Milanesa", "Frida"]
  expect flags_in(tab, ".candidate") == ["Luna and Frida quarrel.", "Rocco and Frida quarrel."]
}
