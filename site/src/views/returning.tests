// Coming back to Introductions mustn't change whose walk a press is recorded for.
import test_tabs { BrowserTab, css, open_tab }
import ./reading { centered, chosen, open_after, walks }

with test_tabs

fn plan_for_frida() -> BrowserTab {
  tab = open_after(["Introductions"])
  expect tab.is_visible("A way in for Mora")
  tab.click("Center Frida")
  tab.click(css(".routes b", text: "Parque Lezama"))
  expect walks(tab)[0] == "Frida meets Truco"
  tab.click("They got along")
  tab
}

test "Introductions stays with the dog that was last seen there, until it's welcomed" {
  tab = plan_for_frida()
  for visit in ["Friendships", "Rounds", "Build a pack", "Introductions"] {
    for step in [visit, "Introductions"] { tab.click(step) }
    expect tab.is_visible("A way in for Frida") and chosen(tab) == ["Parque Lezama"]
    expect walks(tab)[0] == "Frida meets Lobo"
  }

  for step in ["They got along", "Welcome Frida to the pack", "Introductions"] { tab.click(step) }
  expect tab.is_visible("A way in for Mora")
}

test "it turns to a newcomer if another dog has been centered since" {
  tab = open_after([
    "Introductions", "Center Frida", "Friendships", "Center Rocco", "Introductions",
  ])
  expect tab.is_visible("A way in for Mora")
}
