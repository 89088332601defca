// A dog's plan into the trial pack, and the pack that's chosen for it, last as long as its book.
import json
import random
import test_tabs { BrowserTab, css, open_tab }
import ../rules/sample { sample_book }
import ./doing { add_dog, click_all, load_sample, open_after }
import ./elsewhere { open_elsewhere, sleep_through }
import ./reading { badges, chosen, company, plan_walks, plans, trial_pack }

with test_tabs

fn show_plans(tab: BrowserTab, dog: Str) { click_all(tab, ["Introductions", "Center {dog}"]) }

fn choose(tab: BrowserTab, pack: Str) { tab.click(css(".routes b", text: pack)) }

test "a plan that's half done is there after a reload, for its own dog" {
  tab = open_after(["Center Mora", "Plan introductions", "They got along"])
  tab.reload()
  click_all(tab, ["Center Mora", "Introductions"])
  expect plans(tab)[0] == "Trial pack" and chosen(tab) == ["Trial pack"]
  expect badges(tab)[0] == "1 small walk" and company(tab)[0] == "With Tango for company"
  expect plan_walks(tab) == ["Mora meets Luna", "Then the whole pack"]
  tab.click("Center Pipa")
  expect plans(tab) == ["Bosques de Palermo", "Parque Centenario", "Parque Lezama"]
}

test "a chosen pack is nothing to undo, and lasts until the book is replaced" {
  tab = open_after(["Introductions"])
  choose(tab, "Parque Centenario")
  expect tab.is_disabled("Undo")
  tab.reload()
  show_plans(tab, "Mora")
  expect chosen(tab) == ["Parque Centenario"] and badges(tab)[1] == "5 small walks"

  load_sample(tab)
  tab.reload()
  show_plans(tab, "Mora")
  expect chosen(tab) == ["Parque Lezama"] and badges(tab)[2] == "3 small walks"
}

test "planning and choosing leave another tab's Undo, which doesn't take them back" {
  other = open_after(["Follow Frida"])
  tab = open_after(["Center Mora", "Plan introductions"])
  choose(tab, "Parque Centenario")
  other.click("Undo")
  expect trial_pack(other) == ["Tango", "Luna"]
  expect plans(tab)[0] == "Trial pack" and chosen(tab) == ["Parque Centenario"]
}

fn has_no_choice(tab: BrowserTab, dog: Str) -> Bool {
  show_plans(tab, dog)
  chosen(tab) == ["Parque Lezama"] and plans(tab).size == 3
}

test "an unreadable book's plans don't pass to the sample, even once that's been changed" {
  tab = open_after(["Center Mora", "Plan introductions", "They got along", "Build a pack"])
  tab.store(:unsent, "book", "scribbles")
  tab.reload()
  expect has_no_choice(tab, "Mora")
  click_all(tab, ["Build a pack", "Follow Frida"])
  tab.reload()
  expect trial_pack(tab) == ["Tango", "Luna", "Frida"] and has_no_choice(tab, "Mora")
}

test "a plan that's made while the sample stands in stays with the sample" {
  tab = open_tab("/")
  tab.store(:unsent, "book", "scribbles")
  click_all(tab, ["Center Mora", "Plan introductions"])
  for friend in ["Tango", "Luna"] {
    tab.reload()
    show_plans(tab, "Mora")
    expect chosen(tab) == ["Trial pack"] and plan_walks(tab)[0] == "Mora meets {friend}"
    tab.click("They got along")
  }
}

test "a tab that still shows a damaged book keeps its plans, and gets none of the sample's" {
  tab = open_after(["Center Mora", "Plan introductions", "They got along"])
  tab.store(:unsent, "book", "scribbles")
  other = open_after(["Center Pipa", "Plan introductions"])
  if each(false, true) {
    other.set_storage_full(true)
    other.click("They got along")
    other.set_storage_full(false)
    choose(other, "Trial pack")
  } else {
    show_plans(tab, "Mora")
    expect plan_walks(tab) == ["Mora meets Luna", "Then the whole pack"]
  }

  expect has_no_choice(tab, "Pipa") and has_no_choice(other, "Mora")
}

test "a plan doesn't pass to the dog with the same id in a book that has no edition" {
  tab = open_after(["Center Mora", "Plan introductions"])
  text = json.encode(sample_book()).replace(`,"edition":0`, "").replace(`"Mora"`, `"Nube"`)
  tab.store(:unsent, "book", text)
  tab.reload()
  expect has_no_choice(tab, "Nube")
}

test "the plan of a dog that was never saved doesn't pass to the next new dog" {
  tab = open_after(["Follow Frida"])
  without_ada = tab.stored(:unsent, "book")
  add_dog(tab, "Ada")
  click_all(tab, ["Build a pack", "Plan introductions"])

  // This is what's left if there was room for the plan, but not for a larger book.
  tab.store(:unsent, "book", without_ada, is_heard: false)
  tab.reload()
  name = each("Ada", "Bo")
  add_dog(tab, name)
  expect has_no_choice(tab, name)
}

test "a choice in a tab that has missed a replacement does nothing to the new book's" {
  other = open_elsewhere([])
  load_sample(other)
  click_all(other, ["Center Pipa", "Plan introductions"])
  tab = open_after(["Center Mora"])
  sleep_through(tab, other)
  tab.click("Plan introductions")
  tab.reload()
  expect has_no_choice(tab, "Mora")
  show_plans(tab, "Pipa")
  expect chosen(tab) == ["Trial pack"]
}

test "a plan that couldn't be saved is saved with the next change, or else the page asks" {
  tab = open_after(["Center Mora"])
  tab.set_storage_full(true)
  tab.click("Plan introductions")
  expect chosen(tab) == ["Trial pack"]
  if each(true, false) {
    tab.set_storage_full(false)
    click_all(tab, ["Build a pack", "Follow Frida"])
    tab.reload()
    show_plans(tab, "Mora")
    expect tab.browser_messages() == [] and chosen(tab) == ["Trial pack"]
  } else {
    tab.reload()
    expect tab.browser_messages() == ["Leave site?"]
  }
}

test "each dog has just what was last chosen for it in this book, in either of two tabs" {
  set_time_limit(6m)
  tabs = [open_tab("/"), open_tab("/")]
  var rng = random.new(each(0..3))
  var planned = Set<Text>(), picked = Map<Text, Text>()
  for _ in 0..12 {
    tab = tabs[rng.below(2)]
    dog: Text = ["Mora", "Pipa"][rng.below(2)]
    match rng.below(8) {
      0 | 1 => {
        click_all(tab, ["Build a pack", "Center {dog}", "Plan introductions"])
        planned.add(dog)
        picked[dog] = "Trial pack"
      }
      2 | 3 => {
        picked[dog] = ["Bosques de Palermo", "Parque Centenario"][rng.below(2)]
        show_plans(tab, dog)
        choose(tab, picked[dog])
      }
      4 => click_all(tab, ["Friendships", "Center {dog}", "Remove {dog}", "Remove", "Undo"])
      5 => {
        load_sample(tab)
        if rng.below(2) == 0 { tab.click("Undo") }
        planned.clear()
        picked.clear()
      }
      else => tab.reload()
    }

    reader = tabs[rng.below(2)]
    for name in ["Mora", "Pipa"] {
      show_plans(reader, name)
      expect plans(reader).has("Trial pack") == planned.has(name)
      expect chosen(reader) == [picked.get(name) else "Parque Lezama"]
    }
  }
}
