import test_tabs { css, open_tab, wait }
import ../rules/bonds { Pair }
import ../rules/book { Book }
import ../rules/dog { Dog }
import ./doing { click_all, open_after }
import ./elsewhere { save_book }
import ./reading { caption, centered, flags_in, plan_walks, standing, trial_pack }

with test_tabs

test "unsuitable dogs fade, each with its reason" {
  tab = open_tab("/")
  expect trial_pack(tab) == ["Tango", "Luna"]
  expect standing(tab, "welcome") == ["Rocco", "Milanesa", "Frida", "Negra", "Pampa", "Canela"]
  expect tab.is_visible("2 dogs, at ease. 6 others could come next.")
  expect standing(tab, "quarreling") == ["Lobo"] and standing(tab, "faded").size == 7
  expect caption(tab, "Lobo") == "Quarrels with Luna"
  expect caption(tab, "Truco") == "Hasn't met Tango"
  expect caption(tab, "Chispa") == "Needs Negra too"
  expect caption(tab, "Rocco") == "Calmed by Tango"
}

test "following a companion adds it, centers it and narrows the choice" {
  tab = open_tab("/")
  tab.click("Follow Milanesa")
  expect centered(tab) == ["Milanesa"] and standing(tab, "welcome") == ["Rocco", "Frida"]
  expect caption(tab, "Pampa") == "Quarrels with Milanesa"
  tab.reload()
  expect trial_pack(tab) == ["Tango", "Luna", "Milanesa"]
}

test "a new pack starts from the centered dog" {
  tab = open_tab("/")
  tab.click("Clear")
  expect centered(tab) == [] and standing(tab, "neutral").size == 16
  tab.click("Center Mora")
  expect trial_pack(tab) == [] and standing(tab, "welcome") == ["Canela"]
  tab.click("Follow Canela")
  expect trial_pack(tab) == ["Mora", "Canela"]
  expect tab.is_visible("2 dogs, at ease. Nobody else fits.")
}

test "a faded dog can be centered to see all its reasons, and isn't added" {
  tab = open_tab("/")
  tab.click("Center Lobo")
  expect trial_pack(tab) == ["Tango", "Luna"]
  expect flags_in(tab, ".candidate") == ["Luna and Lobo quarrel.", "Tango and Lobo have never met."]
  tab.click("Center Chispa")
  tab.click("Add Chispa and Negra together")
  expect trial_pack(tab) == ["Tango", "Luna", "Chispa", "Negra"]
}

test "leaving the calm dog home flags every pair that relied on it" {
  tab = open_tab("/")
  for name in ["Rocco", "Milanesa", "Frida"] { tab.click("Follow {name}") }
  tab.click("Leave Tango home")
  expect flags_in(tab, ".trial") == [
    "Luna and Rocco behave only when Tango comes too.",
    "Rocco and Milanesa behave only when Tango comes too.",
  ]
  expect standing(tab, "flagged") == ["Luna", "Rocco", "Milanesa"]
  expect tab.texts(css(".members .flagged")) == ["Luna", "Rocco", "Milanesa"]
  expect tab.count(css(".threads .flagged")) == 2
  expect tab.is_visible("Not ready to walk: 2 pairs are flagged.")
  expect tab.is_disabled("Fill it for me")
  tab.click("Bring Tango along")
  expect flags_in(tab, ".trial") == []
}

test "filling the pack takes everyone who fits, and nobody who quarrels" {
  tab = open_tab("/")
  tab.click("Follow Pampa")
  tab.click("Follow Negra")
  tab.click("Fill it for me")
  expect trial_pack(tab) == ["Tango", "Luna", "Pampa", "Negra", "Chispa"]
  expect tab.is_disabled("Fill it for me")
}

test "a double click follows one dog, and doesn't zoom the web" {
  tab = open_tab("/")
  web = tab.bounding_box(css(".threads"))
  tab.double_click("Follow Frida")
  expect trial_pack(tab) == ["Tango", "Luna", "Frida"]
  wait(1s)
  expect tab.bounding_box(css(".threads")).width == web.width
  tab.double_click("Leave Luna home")
  expect trial_pack(tab) == ["Tango", "Frida"]
}

test "a card says when the calm dog that it asks for couldn't come" {
  needs_negra: Text = "Luna and Chispa behave only when Negra comes too."
  tab = open_after(["Friendships", "Center Tango", "Quarrels with Negra"])
  click_all(tab, ["Build a pack", "Center Chispa"])
  expect flags_in(tab, ".candidate") == [needs_negra, "Tango and Negra quarrel."]
  expect tab.texts(css(".candidate button")) == [] and caption(tab, "Chispa") == "Needs Negra too"

  click_all(tab, ["Friendships", "Center Tango", "Has never met Negra"])
  click_all(tab, ["Build a pack", "Center Chispa"])
  expect flags_in(tab, ".candidate") == [needs_negra, "Tango and Negra have never met."]
  tab.click("Plan introductions")
  expect plan_walks(tab) == ["Tango meets Negra", "Then the whole pack"]
}

test "a card lists the dog's own reasons, and then its calm dog's" {
  tab = open_after(["Clear", "Center Luna", "Follow Truco", "Center Chispa"])
  expect flags_in(tab, ".candidate") == [
    "Chispa and Truco have never met.",
    "Luna and Chispa behave only when Negra comes too.",
    "Negra and Truco have never met.",
  ]
}

test "the summary says when others can only come together, and just while a card offers that" {
  var book = Book()
  ana = book.add_dog(Dog { name: "Ana" })
  (beto, coco) = (book.add_dog(Dog { name: "Beto" }), book.add_dog(Dog { name: "Coco" }))
  book.record(Pair(beto, coco), :friends)
  book.record(Pair(ana, beto), :calmed_by(coco))
  book.record(Pair(ana, coco), :calmed_by(beto))
  book.join_trial([ana])
  tab = open_tab("/")
  save_book(tab, book)
  expect tab.is_visible("1 dog, at ease. Others can only come together.")
  expect tab.is_disabled("Fill it for me")

  click_all(tab, ["Center Beto", "Friendships", "Quarrels with Coco", "Build a pack"])

  expect caption(tab, "Beto") == "Needs Coco too"
  expect tab.is_visible("1 dog, at ease. Nobody else fits.")

  click_all(tab, ["Undo", "Add Beto and Coco together"])
  expect tab.is_visible("3 dogs, at ease. Nobody else fits.")
}
