// Ways to work the page, which the page tests share.
import test_tabs { BrowserTab, css, open_tab }

pub fn click_all(tab: BrowserTab, steps: [Str]) {
  for step in steps { tab.click(step) }
}

pub fn open_after(steps: [Str]) -> BrowserTab {
  tab = open_tab("/")
  click_all(tab, steps)
  tab
}

// The page then shows the new dog in Friendships.
pub fn add_dog(tab: BrowserTab, name: Str) {
  tab.click("New dog")
  tab.type("Name", name)
  tab.click("Add to the web")
}

pub fn load_sample(tab: BrowserTab) {
  click_all(tab, ["Your book", "Load the sample dogs", "Replace"])
}

pub fn type_limit(tab: BrowserTab, typed: Str) {
  tab.type("Most dogs on a walk", typed)
  tab.press("enter")
}

// Gives the page a file as a backup, which it then asks about or refuses.
pub fn choose_backup(tab: BrowserTab, contents: [u8]) {
  tab.click("Your book")
  tab.add_file("backup.json", "application/json", contents)
  tab.type(css("input[type=file]"), "backup.json")
}

pub fn restore_backup(tab: BrowserTab, contents: [u8]) {
  choose_backup(tab, contents)
  tab.click("Replace")
}
