import test_tabs { BrowserTab, css, open_tab }
import ../rules/book { Book }
import ../rules/sample { sample_book }
import ./doing { add_dog, click_all, open_after }
import ./elsewhere { save_book }
import ./reading { centered, messages, standing }

with test_tabs

test "a new dog is centered, and is a stranger to everyone" {
  tab = open_tab("/")
  tab.click("New dog")
  tab.type("Name", " Ñoqui ")
  click_all(tab, ["Pug", "Black", "Add to the web"])
  expect centered(tab) == ["Ñoqui"] and standing(tab, "faded").size == 16
  expect tab.texts(css(".profile small")) == ["Pug"]
  expect tab.attribute(css(".profile .portrait"), "data-coat") == "black"
}

test "a blank name or a taken one is explained, and the form keeps the rest" {
  tab = open_tab("/")
  tab.click("New dog")
  tab.type("Note", "Bites shoes")
  tab.click("Add to the web")
  expect tab.is_visible("Give the dog a name.")
  tab.type("Name", "tango")
  tab.click("Add to the web")
  expect tab.has_text(css("dialog"), "Another dog has that name.")
  expect tab.value("Note") == "Bites shoes"
  tab.click("Cancel")
  expect tab.count(css(".knot")) == 16
}

test "spaces inside a name tell two dogs apart, but those at its ends don't" {
  tab = open_tab("/")
  for name in ["Don Juan", "Don  Juan"] { add_dog(tab, name) }
  expect tab.count(css(".knot")) == 18 and messages(tab) == []
  add_dog(tab, " don juan ")
  expect messages(tab) == ["Another dog has that name. Add an initial to tell them apart."]
  expect tab.count(css(".knot")) == 18
}

test "a renamed dog keeps its bonds, and a canceled edit is forgotten" {
  tab = open_after(["Friendships", "Edit Luna"])
  tab.type("Note", "Half a thought")
  tab.press("escape")
  tab.click("Edit Luna")
  tab.type("Name", "Lunita")
  tab.click("Save changes")
  expect centered(tab) == ["Lunita"] and tab.count(css(".threads .spoke")) == 10
  expect tab.is_visible("Herds the others at every crossing.") and tab.is_visible("Border collie")
}

test "renaming a dog keeps a note that another tab wrote while the form was open" {
  tab = open_after(["Friendships", "Edit Luna"])
  other = open_after(["Friendships", "Edit Luna"])
  other.type("Note", "Allergic to chicken")
  other.click("Save changes")
  tab.type("Name", "Lunita")
  tab.click("Save changes")
  expect centered(other) == ["Lunita"] and other.texts(css(".note")) == ["Allergic to chicken"]
}

fn set_field(tab: BrowserTab, field: Int, value: Str) {
  match field {
    0 => tab.type("Name", value)
    3 => tab.type("Note", value)
    else => tab.click(value)
  }
}

fn profile(tab: BrowserTab) -> List<Text> {
  coat = Coat.from_name(tab.attribute(css(".profile .portrait"), "data-coat") else "")
  [
    tab.texts(css(".profile h2"))[0],
    tab.texts(css(".profile small"))[0],
    "{coat?.label else ""}",
    tab.texts(css(".note"))[0],
  ]
}

test "two open forms each keep their change, and the second is refused if they disagree" {
  set_time_limit(8m)
  mine = ["Lunita", "Pug", "White", "Shy"]
  theirs = ["Lulu", "Husky", "Red", "Bold"]
  (my_field, their_field) = (each(0..4), each(0..4))
  tab = open_after(["Friendships", "Edit Luna"])
  other = open_after(["Friendships", "Edit Luna"])
  var expected = profile(other)

  set_field(other, their_field, theirs[their_field])
  set_field(tab, my_field, mine[my_field])
  for form in [other, tab] { form.click("Save changes") }

  expected[my_field] = mine[my_field]
  expected[their_field] = theirs[their_field]
  expect profile(other) == expected
  expect tab.is_visible(css("dialog .danger")) == (my_field == their_field)
}

test "the first dog's form keeps what's typed when another tab adds a dog" {
  tab = open_after(["Start your own book", "Replace", "Add your first dog"])
  tab.type("Name", "Ada")
  add_dog(open_tab("/"), "Bo")
  tab.click("Add to the web")
  expect tab.texts(css(".knot b")) == ["Bo", "Ada"]
}

test "a new dog's form stays open whatever becomes of the book" {
  (starts_empty, opener) = each((true, "Add your first dog"), (true, "New dog"), (false, "New dog"))
  (before, after) = if starts_empty { (Book(), sample_book()) } else { (sample_book(), Book()) }
  tab = open_tab("/")
  save_book(tab, before)
  tab.click(opener)
  tab.type("Name", "Ada")
  save_book(tab, after.with_edition(each(0, 1)))
  tab.click("Add to the web")
  expect centered(tab) == ["Ada"] and tab.count(css(".knot")) == after.dogs.size + 1
}
