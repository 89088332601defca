// What the walker has written down in one tab mustn't be lost through another that hasn't shown it.
import test_tabs { BrowserTab, open_tab }
import ./reading { caption, members_of, open_after, walks }

with test_tabs

// Its storage is its own, so other tabs get only what's copied across.
fn open_elsewhere(steps: [Str]) -> BrowserTab {
  other = open_tab("/", browser: "other")
  for step in steps { other.click(step) }
  other
}

fn sleep_through(tab: BrowserTab, other: BrowserTab) {
  tab.store(:unsent, "book", other.stored(:unsent, "book"), is_heard: false)
}

test "a walk's outcome doesn't erase a quarrel that this tab hasn't heard of" {
  tab = open_after(["Introductions"])
  sleep_through(tab, open_elsewhere(["Friendships", "Center Mora", "Quarrels with Borges"]))
  tab.click("They got along")
  expect caption(tab, "Borges") == "They quarrel" and walks(tab) == []
}

test "Save pack doesn't replace a pack that this tab hasn't heard of" {
  (tab, other) = (open_tab("/"), open_elsewhere(["Follow Frida"]))
  other.type("Name of the pack", "Dawn")
  for step in ["Save pack", "Leave Frida home"] { other.click(step) }
  sleep_through(tab, other)
  tab.type("Name of the pack", "Dawn")
  tab.click("Save pack")
  expect members_of(tab, "Dawn") == ["Tango, Luna and Frida"]

  // The tab has caught up, so the next press counts.
  tab.click("Replace pack")
  expect members_of(tab, "Dawn") == ["Tango and Luna"]
}
