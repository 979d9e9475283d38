import test_tabs { BrowserTab, becomes_true, css, wait }
import ../page_helpers { gauge, open_tank }

with test_tabs

// The mark and the words always come together.
fn warns_of_water(tab: BrowserTab) -> Bool {
  is_marked = tab.texts(css(".low dt")).has("Fresh water")
  expect tab.texts(css(".gauges .alarm")) == if is_marked { ["Wearing his bubbles"] } else { [] }
  is_marked
}

test "a tank left on Gentle warns of its water, until the filter is turned up" {
  set_time_limit(120s)
  tab = open_tank()
  wait(25s)
  expect gauge(tab, "Fresh water") == "62%" and not warns_of_water(tab)
  wait(10s)
  expect gauge(tab, "Fresh water") == "55%" and warns_of_water(tab)
  wait(25s)
  expect gauge(tab, "Fresh water") == "45%" and warns_of_water(tab)
  expect not tab.has_text(css(".prompt"), "The water is stale")
  tab.click("Steady")
  wait(11s)
  expect not warns_of_water(tab)
}

test "the warning comes at 59% and goes at 60%" {
  set_time_limit(120s)
  tab = open_tank()
  wait(28s)
  for (filter, reading, warns) in [
    ("Gentle", "60%", false),
    ("Gentle", "59%", true),
    ("Steady", "60%", false),
  ] {
    tab.click(filter)
    while gauge(tab, "Fresh water") != reading { wait(250ms) }
    expect warns_of_water(tab) == warns
  }
}

test "the raft's gauge is low until he has half of one, which is when she'll come" {
  set_time_limit(120s)
  tab = open_tank()
  tab.click("Add Lily pad")
  for (reading, is_low) in [("46%", true), ("50%", false)] {
    expect becomes_true(1m, () => gauge(tab, "Raft") == reading)
    expect tab.texts(css(".low dt")).has("Raft") == is_low
    expect tab.is_disabled("Bring in the female") == is_low
  }
}
