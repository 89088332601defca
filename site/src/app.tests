import test_tabs { css, open_blank_tab, open_tab, wait }

with test_tabs

test "every tab fits a phone, and no button covers a dog" {
  tab = open_blank_tab()
  tab.add_touch_screen()
  tab.resize(360, 740)
  tab.set_reduced_motion(true)
  tab.visit("/")
  for mode in Mode.all {
    tab.tap(mode.label)
    expect not tab.overflows_horizontally(css("html"))
    for button in ["Zoom in", "Show all", "Whole web"] {
      box = tab.bounding_box(button)
      expect not tab.bounding_boxes(css(".knot")).any(knot => knot.overlaps(box))
    }
  }
}

test "random clicking and typing never breaks the page" {
  set_time_limit(3m)
  open_tab("/").run_random_steps(150)
}
