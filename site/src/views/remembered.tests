// A dog's plan into the trial pack, and the pack that's chosen for it, last as long as its book.
import random
import test_tabs { BrowserTab, css, open_tab }
import ./reading { badges, chosen, company, load_sample, open_after, plans, walks }

with test_tabs

fn show_plans(tab: BrowserTab, dog: Str) {
  for step in ["Introductions", "Center {dog}"] { tab.click(step) }
}

fn choose(tab: BrowserTab, pack: Str) { tab.click(css(".routes b", text: pack)) }

test "a plan that's half done is there after a reload, for its own dog" {
  tab = open_after(["Center Mora", "Plan introductions", "They got along"])
  tab.reload()
  for step in ["Center Mora", "Introductions"] { tab.click(step) }
  expect plans(tab)[0] == "Trial pack" and chosen(tab) == ["Trial pack"]
  expect badges(tab)[0] == "1 small walk" and company(tab)[0] == "With Tango for company"
  expect walks(tab) == ["Mora meets Luna", "Then the whole pack"]
  tab.click("Center Pipa")
  expect plans(tab) == ["Bosques de Palermo", "Parque Centenario", "Parque Lezama"]
}

test "a chosen pack is nothing to undo, and lasts until the book is replaced" {
  tab = open_after(["Introductions"])
  choose(tab, "Parque Centenario")
  expect tab.is_disabled("Undo")
  tab.reload()
  show_plans(tab, "Mora")
  expect chosen(tab) == ["Parque Centenario"] and badges(tab)[1] == "5 small walks"

  load_sample(tab)
  tab.reload()
  show_plans(tab, "Mora")
  expect chosen(tab) == ["Parque Lezama"] and badges(tab)[2] == "3 small walks"
}

test "each dog has just what was last chosen for it in this book, in either of two tabs" {
  set_time_limit(6m)
  tabs = [open_tab("/"), open_tab("/")]
  var rng = random.new(each(0..3))
  var planned = Set<Text>(), picked = Map<Text, Text>()
  for _ in 0..12 {
    tab = tabs[rng.below(2)]
    dog: Text = ["Mora", "Pipa"][rng.below(2)]
    match rng.below(8) {
      0 | 1 => {
        for step in ["Build a pack", "Center {dog}", "Plan introductions"] { tab.click(step) }
        planned.add(dog)
        picked[dog] = "Trial pack"
      }
      2 | 3 => {
        picked[dog] = ["Bosques de Palermo", "Parque Centenario"][rng.below(2)]
        show_plans(tab, dog)
        choose(tab, picked[dog])
      }
      4 => for step in ["Friendships", "Center {dog}", "Remove {dog}", "Remove", "Undo"] {
        tab.click(step)
      }
      5 => {
        load_sample(tab)
        if rng.below(2) == 0 { tab.click("Undo") }
        planned.clear()
        picked.clear()
      }
      else => tab.reload()
    }

    reader = tabs[rng.below(2)]
    for name in ["Mora", "Pipa"] {
      show_plans(reader, name)
      expect plans(reader).has("Trial pack") == planned.has(name)
      expect chosen(reader) == [picked.get(name) else "Parque Lezama"]
    }
  }
}
