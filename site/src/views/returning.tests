// Coming back to Introductions mustn't change whose walk a press is recorded for.
import random
import test_tabs { BrowserTab, css }
import ./doing { add_dog, click_all, load_sample, open_after }
import ./reading { centered, chosen, plan_walks, plans, saved_book }

with test_tabs

fn plan_for_frida() -> BrowserTab {
  tab = open_after(["Introductions"])
  expect tab.is_visible("A way in for Mora")
  tab.click("Center Frida")
  tab.click(css(".routes b", text: "Parque Lezama"))
  expect plan_walks(tab)[0] == "Frida meets Truco"
  tab.click("They got along")
  tab
}

test "Introductions stays with the dog that was last seen there, until it's welcomed" {
  tab = plan_for_frida()
  for visit in ["Friendships", "Rounds", "Build a pack", "Introductions"] {
    click_all(tab, [visit, "Introductions"])
    expect tab.is_visible("A way in for Frida") and chosen(tab) == ["Parque Lezama"]
    expect plan_walks(tab)[0] == "Frida meets Lobo"
  }

  click_all(tab, ["They got along", "Welcome Frida to the pack", "Introductions"])
  expect tab.is_visible("A way in for Mora")
}

test "it turns to a newcomer if another dog has been centered since" {
  tab = open_after([
    "Introductions", "Center Frida", "Friendships", "Center Rocco", "Introductions",
  ])
  expect tab.is_visible("A way in for Mora")
}

test "a pack that was only offered stays too, though another has become the shortest way" {
  tab = open_after(["Introductions", "Friendships"])
  for name in ["Tango", "Luna", "Frida"] { tab.click("Friends with {name}") }
  tab.click("Introductions")
  expect chosen(tab) == ["Parque Lezama"] and plan_walks(tab)[0] == "Mora meets Borges"

  // It wasn't chosen, so it's forgotten once she has looked at another dog.
  click_all(tab, ["Center Pipa", "Center Mora"])
  expect chosen(tab) == ["Bosques de Palermo"]
}

fn welcome(tab: BrowserTab) {
  while tab.is_visible("They got along") { tab.click("They got along") }
  tab.click("Welcome {centered(tab)[0]} to the pack")
}

test "adding a dog from Introductions doesn't lose the one that was seen there" {
  tab = plan_for_frida()
  add_dog(tab, "Ada")
  click_all(tab, ["Center Frida", "Introductions"])
  expect centered(tab) == ["Frida"]
}

test "a welcome in another tab, or a replaced book, ends the stay" {
  tab = plan_for_frida()
  tab.click("Friendships")
  other = open_after(["Introductions", "Center Frida"])
  if each<Text?>("Parque Lezama", "Parque Centenario", none) is some(pack) {
    other.click(css(".routes b", text: pack))
    welcome(other)
  } else {
    load_sample(other)
  }

  tab.click("Introductions")
  expect centered(tab) == ["Mora"]
}

test "an undone welcome still ends the stay, unless it was made in another tab" {
  tab = plan_for_frida()
  is_here = each(true, false)
  if not is_here { tab.click("Friendships") }
  welcomer = if is_here { tab } else { open_after(["Introductions", "Center Frida"]) }
  welcome(welcomer)
  welcomer.click("Undo")
  tab.click("Introductions")
  expect centered(tab) == [if is_here { "Mora" } else { "Frida" }]
}

test "a pack that's chosen in another tab comes before the one that was showing" {
  tab = open_after(["Introductions", "Friendships"])
  open_after(["Introductions"]).click(css(".routes b", text: "Parque Centenario"))
  tab.click("Introductions")
  expect centered(tab) == ["Mora"] and chosen(tab) == ["Parque Centenario"]
}

test "the whole web doesn't end the stay, but it lets go of the pack that was come back to" {
  tab = open_after(["Introductions", "Center Frida", "Whole web", "Friendships", "Center Frida"])
  tab.click("Introductions")
  expect centered(tab) == ["Frida"] and chosen(tab) == ["Parque Lezama"]

  tab.click("Friendships")
  make_friends(tab, ["Negra", "Fernet", "Alfajor", "Pampa"])
  tab.click("Introductions")
  expect chosen(tab) == ["Parque Lezama"]
  click_all(tab, ["Whole web", "Center Frida"])
  expect chosen(tab) == ["Parque Centenario"]
}

fn find(tab: BrowserTab, name: Str) {
  tab.type("Find a dog", name)
  tab.press("enter")
}

// Makes the centered dog friends with some others, which can make another pack the shortest way.
fn make_friends(tab: BrowserTab, names: [Str]) {
  for name in names { tab.click("Friends with {name}") }
}

test "whatever is done in between, Introductions opens at the plan it last showed for this dog" {
  set_time_limit(6m)
  tab = open_after(["Follow Frida"])
  var rng = random.new(each(0..4))
  var last_seen: (List<Text>, List<Text>)? = none
  dogs: List<Text> = ["Frida", "Lobo", "Mora", "Pipa"]
  for _ in 0..8 {
    // She's away from Introductions.
    away = ["Build a pack", "Friendships", "Rounds"][rng.below(3)]
    tab.click(away)
    if away == "Friendships" {
      make_friends(tab, ["Negra", "Alfajor", "Pampa"][..rng.below(4)])
    }

    before = centered(tab)
    if rng.below(2) == 0 { find(tab, dogs[rng.below(dogs.size)]) }
    if rng.below(2) == 0 { find(tab, before[0]) }

    center = centered(tab)
    book = saved_book(tab)
    newcomers = book.newcomers().map(id => book.name_of(id))
    tab.click("Introductions")
    if last_seen is some((dog, pack)) and dog == center {
      expect centered(tab) == dog and chosen(tab) == pack
    } else {
      expect centered(tab)[0]
        == if newcomers.has(center[0]) { center[0] } else { newcomers.first() else center[0] }
    }

    if rng.below(3) > 0 { find(tab, dogs[rng.below(dogs.size)]) }
    if rng.below(3) == 0 and plans(tab).last() is some(pack) {
      tab.click(css(".routes b", text: pack))
    }

    last_seen = (centered(tab), chosen(tab))
    if rng.below(4) == 0 and not plan_walks(tab).is_empty() {
      welcome(tab)
      last_seen = none
    }
  }
}
