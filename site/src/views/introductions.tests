import test_tabs { BrowserTab, css, open_tab }
import ./doing { click_all, open_after }
import ./reading { caption, centered, company, flags_in, members_of, plan_walks, standing }

with test_tabs

fn open_introductions() -> BrowserTab {
  tab = open_tab("/")
  tab.click("Introductions")
  tab
}

test "a newcomer is offered the pack where it already has a friend" {
  tab = open_introductions()
  expect centered(tab) == ["Mora"]
  expect tab.texts(css(".routes .badge")) == ["5 small walks", "5 small walks", "3 small walks"]
  expect plan_walks(tab)
    == ["Mora meets Borges", "Mora meets Truco", "Mora meets Lobo", "Then the whole pack"]
  expect company(tab) == [
    "With Canela for company",
    "With Borges and Canela for company",
    "With Borges and Canela for company",
    "Borges, Canela, Truco, Lobo and Mora",
  ]
}

test "the way into a pack of strangers begins with its calm dog, and ends with its hardest" {
  tab = open_introductions()
  tab.click(css(".routes b", text: "Bosques de Palermo"))
  expect plan_walks(tab)[..5]
    == ["Tango", "Frida", "Milanesa", "Luna", "Rocco"].map(name => "Mora meets {name}")
  expect company(tab)[..2] == ["With Canela for company", "With Tango for company"]
}

test "each walk is numbered, and pictures its own dogs" {
  tab = open_introductions()
  expect tab.texts(css(".walks .step"))[..3] == ["1", "2", "3"]
  expect [1, 2, 3].map(n => tab.count(css(".walks li:nth-child({n}) .portrait"))) == [3, 4, 4]

  // These are Borges, Mora and Canela.
  expect tab.count(css(".street .dog")) == 3
  for coat in ["gray", "brown", "red"] { expect tab.count(css(".street [data-coat={coat}]")) == 1 }
}

test "walks that go well lead into the pack" {
  tab = open_introductions()
  for _ in 0..3 { tab.click("They got along") }
  expect plan_walks(tab) == ["Everyone has met"]
  tab.click("Welcome Mora to the pack")
  expect members_of(tab, "Parque Lezama") == ["Borges, Canela, Truco, Lobo and Mora"]
}

test "a walk that ends in a quarrel blocks that pack, until it's undone" {
  tab = open_introductions()
  tab.click("They quarreled")
  expect flags_in(tab, ".blocked") == ["Borges and Mora quarrel."] and plan_walks(tab) == []
  tab.click("Undo")
  expect plan_walks(tab).size == 4
}

test "a friend from outside that turns out to be needed is brought into the pack too" {
  tab = open_introductions()
  tab.click(css(".routes b", text: "Bosques de Palermo"))
  tab.click("Only with Canela")
  expect tab.is_visible("Canela would join too, to keep the peace.")
  expect plan_walks(tab).has("Rocco meets Canela") and plan_walks(tab).has("Milanesa meets Canela")
  for _ in 0..6 { tab.click("They got along") }
  tab.click("Welcome Mora to the pack")
  expect members_of(tab, "Bosques de Palermo")
    == ["Tango, Luna, Rocco, Milanesa, Frida, Mora and Canela"]
}

test "a blocked pack isn't the one that's offered first" {
  tab = open_introductions()
  tab.click("Center Pipa")
  expect tab.texts(css(".routes .badge")) == ["5 small walks", "Blocked", "4 small walks"]
  expect tab.texts(css(".routes [aria-pressed=true] b")) == ["Parque Lezama"]
}

test "a double click records one walk, and not the next as well" {
  tab = open_introductions()
  expect tab.bounding_box("They got along").width > 0.0  // This moves the test to a real browser.
  tab.double_click("They got along")
  expect plan_walks(tab)[0] == "Mora meets Truco"
}

test "with no pack to join, the panel says so" {
  tab = open_tab("/")
  for pack in ["Bosques de Palermo", "Parque Centenario", "Parque Lezama"] {
    tab.click("Disband {pack}")
  }

  tab.click("Introductions")
  expect tab.is_visible("There's no pack to join yet. Build one and save it first.")
}

test "the web numbers the dogs in the order that they'll be met" {
  tab = open_introductions()
  tab.click(css(".routes b", text: "Bosques de Palermo"))
  expect standing(tab, "planned") == ["Tango", "Luna", "Rocco", "Milanesa", "Frida"]
  expect tab.texts(css(".pin")) == ["1", "4", "5", "3", "2"]
  expect caption(tab, "Tango") == "Next to meet" and caption(tab, "Rocco") == "On walk 5"
  expect standing(tab, "neutral") == ["Canela", "Mora"]
  expect tab.count(css(".threads [data-strand=strangers]")) == 5
}

test "a stranger to the trial pack can be taken straight to its introductions" {
  tab = open_after(["Center Borges", "Plan introductions"])
  expect tab.texts(css(".routes [aria-pressed=true] b")) == ["Trial pack"]
  expect plan_walks(tab)[0] == "Borges meets Tango" and company(tab)[0] == "With Frida for company"
}

test "either dog that came for company can be recorded as the one that's needed" {
  tab = open_introductions()
  calmer = each("Borges", "Canela")
  click_all(tab, ["They got along", "Only with {calmer}", "Friendships"])
  expect caption(tab, "Truco") == "Only with {calmer}"
}

test "a dog that's away is still asked to come for company" {
  tab = open_after(["Rounds", "Canela is away", "Introductions"])
  expect plan_walks(tab)[0] == "Mora meets Borges" and company(tab)[0] == "With Canela for company"
}
