import test_tabs { open_tab }
import ../rules/bonds { Pair }
import ../rules/dog { Dog }
import ../rules/examples { ada, bo, cleo, drawn_book, fig }
import ./doing { choose_backup, click_all, open_after, restore_backup }
import ./elsewhere { save_book }
import ./reading { flags_in, last_download, members_of, saved_book, summary, trial_pack }

with test_tabs

test "a walker starts her own book, and builds its first pack" {
  tab = open_after(["Start your own book", "Replace", "Add your first dog"])
  tab.type("Name", "Ada")
  click_all(tab, ["Add to the web", "New dog"])
  tab.type("Name", "Bo")
  click_all(tab, ["Add to the web", "Friends with Ada", "Build a pack", "Follow Ada"])

  tab.type("Name of the pack", "Dawn")
  tab.click("Save pack")
  tab.reload()
  expect members_of(tab, "Dawn") == ["Bo and Ada"] and not tab.is_visible("Start your own book")
}

test "a backup brings back the book as it was" {
  tab = open_after(["Follow Frida", "Your book", "Download a backup"])
  click_all(tab, ["Your book", "Load the sample dogs", "Replace"])
  expect trial_pack(tab) == ["Tango", "Luna"]
  restore_backup(tab, tab.downloads()[0].body)
  expect trial_pack(tab) == ["Tango", "Luna", "Frida"]
}

test "a declined replacement or a wrong file changes nothing" {
  tab = open_after(["Your book", "Start an empty book", "Cancel"])
  choose_backup(tab, `{"recipes":[]}`)
  expect tab.is_visible("That file isn't a backup from this page, so nothing was changed.")
  expect tab.is_disabled("Undo")
}

test "a backup whose key for the bonds is misspelled is let in, with every dog a stranger" {
  tab = open_after(["Your book", "Download a backup"])
  restore_backup(tab, last_download(tab).replace(`"recorded"`, `"recoded"`))
  expect flags_in(tab, ".trial") == ["Tango and Luna have never met."]
  tab.click("Rounds")
  expect summary(tab) == "14 dogs in 14 walks."
}

test "a backup carries every dog, bond and pack to another browser" {
  var book = drawn_book(u32(each(0..3)))
  book.change_dog(ada, Dog { name: "Ñoqui \"🐕\"", breed: :pug, coat: :black, note: "Shy" })
  book.record(Pair(ada, bo), :quarrel)
  book.record(Pair(ada, cleo), :calmed_by(fig))
  book.remove_dog(fig)
  tab = open_tab("/")
  save_book(tab, book)
  click_all(tab, ["Your book", "Download a backup"])

  phone = open_tab("/", browser: "phone")
  restore_backup(phone, tab.downloads()[0].body)
  restored = saved_book(phone)
  expect restored.dogs == book.dogs and restored.bonds == book.bonds
  expect restored.packs == book.packs and restored.trial == book.trial
}
