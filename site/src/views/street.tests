import test_tabs { css }
import ./doing { open_after }

test "the street has each dog of the trial pack, and marks those that are flagged" with test_tabs {
  tab = open_after(["Follow Rocco", "Follow Frida", "Leave Tango home"])
  expect tab.count(css(".street .leash")) == 3
  for dog in [
    ".upset[data-coat=black]", ".upset[data-coat=gray]", "[data-coat=white]:not(.upset)",
  ] {
    expect tab.count(css(".street {dog}")) == 1
  }
}

test "even a huge pack stays in the picture" {
  count = each(1..30)
  for index in 0..count { expect 20.0 < paws_at(index, count).x < 380.0 }
}
