// The plan into the trial pack, from the press of Plan introductions to the dog's joining.
import test_tabs { BrowserTab, css, open_tab }
import ./doing { add_dog, click_all, open_after }
import ./reading {
  badges, centenario, centered, chosen, company, flags_in, lezama, members_of, palermo, plan_walks,
  plans, trial_pack,
}

with test_tabs

fn plan_for_borges() -> BrowserTab {
  open_after(["Clear", "Center Mora", "Follow Canela", "Center Borges", "Plan introductions"])
}

test "the plan mends the card's reason, and ends in the trial pack" {
  tab = plan_for_borges()
  expect plans(tab) == ["Trial pack", "Bosques de Palermo", "Parque Centenario"]
  expect chosen(tab) == ["Trial pack"]
  expect plan_walks(tab) == ["Borges meets Mora", "Then the whole pack"]
  expect company(tab) == ["With Canela for company", "Mora, Canela and Borges"]
  click_all(tab, ["They got along", "Welcome Borges to the pack"])
  expect trial_pack(tab) == ["Mora", "Canela", "Borges"]
  expect tab.is_visible("Borges has joined the trial pack.")
  expect tab.texts(css(".packs .grow small")) == [palermo, centenario, lezama]
}

test "a quarrel blocks the plan into the trial pack, which stays chosen" {
  tab = plan_for_borges()
  tab.click("They quarreled")
  expect chosen(tab) == ["Trial pack"] and plan_walks(tab) == []
  expect flags_in(tab, ".blocked") == ["Borges and Mora quarrel."]
  expect tab.has_text(css(".blocked"), "Change the trial pack.")
  tab.click("Undo")
  expect plan_walks(tab) == ["Borges meets Mora", "Then the whole pack"]
}

test "the plans into established packs stay beside it, and any of them can be chosen" {
  tab = open_after(["Follow Negra", "Center Mora", "Plan introductions"])
  expect badges(tab) == ["3 small walks", "5 small walks", "5 small walks", "3 small walks"]
  tab.click(css(".routes b", text: "Parque Lezama"))
  expect chosen(tab) == ["Parque Lezama"] and plan_walks(tab)[0] == "Mora meets Borges"
  tab.click(css(".routes b", text: "Trial pack"))
  expect plan_walks(tab)
    == ["Mora meets Tango", "Mora meets Negra", "Mora meets Luna", "Then the whole pack"]
}

test "a quarrel with a dog that isn't coming doesn't block it" {
  tab = open_after(["Clear", "Center Alfajor", "Follow Negra", "Center Pipa", "Plan introductions"])
  expect plan_walks(tab) == ["Pipa meets Negra", "Then the whole pack"]
  expect company(tab)[0] == "With Alfajor for company"
  expect plans(tab)[2] == "Parque Centenario" and badges(tab)[2] == "Blocked"
}

test "a calm dog from outside is introduced too, and joins with the dog" {
  tab = open_after(["Clear", "Center Luna", "Follow Truco", "Center Chispa", "Plan introductions"])
  expect plan_walks(tab) == ["Negra meets Truco", "Chispa meets Truco", "Then the whole pack"]
  expect tab.is_visible("Negra would join too, to keep the peace.")
  click_all(tab, ["They got along", "They got along", "Welcome Chispa to the pack"])
  expect trial_pack(tab) == ["Luna", "Truco", "Chispa", "Negra"] and flags_in(tab, ".trial") == []
}

test "there's a plan into the trial pack in a book with no established pack" {
  tab = open_after(["Start your own book", "Replace"])
  for name in ["Ada", "Bo"] { add_dog(tab, name) }
  click_all(tab, [
    "Build a pack", "Center Ada", "Add to the pack", "Center Bo", "Plan introductions",
  ])

  expect plan_walks(tab) == ["Bo meets Ada", "Then the whole pack"]
  expect company(tab)[0] == "Just the two of them"
  expect not tab.has_text(css("aside"), "no pack to join")
  click_all(tab, ["Build a pack", "Clear", "Introductions"])
  expect tab.has_text(css("aside"), "no pack to join")
}

test "an established pack that's named Trial pack has its own plan, and doesn't change" {
  tab = open_tab("/")
  tab.type("Name of the pack", "Trial pack")
  click_all(tab, ["Save pack", "Leave Luna home", "Center Mora", "Plan introductions"])

  expect plans(tab).count(name => name == "Trial pack") == 2 and chosen(tab) == ["Trial pack"]
  click_all(tab, ["They got along", "Welcome Mora to the pack"])
  expect trial_pack(tab) == ["Tango", "Mora"]
  expect members_of(tab, "Trial pack") == ["Tango and Luna"]
}

test "the plan follows the trial pack, and goes when that's empty" {
  tab = open_after(["Center Mora", "Plan introductions"])
  click_all(tab, ["Build a pack", "Leave Tango home", "Introductions"])
  expect chosen(tab) == ["Trial pack"]
    and plan_walks(tab) == ["Mora meets Luna", "Then the whole pack"]
  click_all(tab, ["Build a pack", "Leave Luna home", "Introductions"])
  expect not plans(tab).has("Trial pack") and chosen(tab) == ["Parque Lezama"]
}

test "the plan goes when the trial pack has the dog, and Undo brings it back" {
  tab = plan_for_borges()
  click_all(tab, ["They got along", "Welcome Borges to the pack", "Introductions", "Center Borges"])

  expect plans(tab) == ["Bosques de Palermo", "Parque Centenario"]
  tab.click("Undo")
  expect chosen(tab) == ["Trial pack"] and plan_walks(tab) == ["Everyone has met"]
}

test "each dog has the plan only once its own button has been pressed" {
  tab = plan_for_borges()
  tab.click("Center Pipa")
  expect plans(tab) == ["Bosques de Palermo", "Parque Centenario", "Parque Lezama"]
  click_all(tab, ["Build a pack", "Plan introductions", "Center Borges"])
  expect centered(tab) == ["Borges"] and chosen(tab) == ["Trial pack"]
}

test "the Introductions tab stays with a dog that has a plan into the trial pack" {
  tab = plan_for_borges()
  click_all(tab, ["Build a pack", "Leave Canela home", "Introductions"])
  expect centered(tab) == ["Borges"] and chosen(tab) == ["Trial pack"]
  expect company(tab) == ["With Canela for company", "Mora and Borges"]
  click_all(tab, ["Build a pack", "Center Truco", "Introductions"])
  expect centered(tab) == ["Mora"]
}

test "the plan follows what another tab does to the trial pack" {
  tab = open_after(["Center Mora", "Plan introductions", "They got along", "They got along"])
  expect plan_walks(tab) == ["Everyone has met"]
  other = open_after(["Follow Frida"])
  expect plan_walks(tab) == ["Mora meets Frida", "Then the whole pack"]
  click_all(tab, ["They got along", "Welcome Mora to the pack"])
  expect trial_pack(other) == ["Tango", "Luna", "Frida", "Mora"]
}
