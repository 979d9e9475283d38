import test_tabs { becomes_true, css, wait }
import ./helpers { family_after }
import ./page_helpers {
  bring_in_the_female, color_in_tank, egg_counts, father_shown, flow_shown, gauge, leaf_places,
  open_tank, store_family,
}
import ./shelter { Plant }

with test_tabs

test "the first brood in README.md runs as it's shown" {
  set_time_limit(600s)
  tab = open_tank()
  expect father_shown(tab) == ["Ember", "generation 1"]
  for control in ["Add Lily pad", "Steady"] { tab.click(control) }
  bring_in_the_female(tab)
  expect gauge(tab, "Raft") == "50%"
  while tab.count(css(".entry")) == 0 {
    if tab.texts(css(".prompt p"))[0].starts_with("He's hungry") { tab.click("Feed him a pinch") }
    wait(2s)
  }

  (hatched, lesson) = (egg_counts(tab)[4], tab.texts(css(".lesson"))[0])
  expect 10 <= hatched <= 18
  expect tab.texts(css(".prompt p")) == ["{hatched} of 30 eggs hatched. {lesson}"]
  for control in ["Meet his sons", "Raise Saffron"] { tab.click(control) }
  expect father_shown(tab) == ["Saffron", "generation 2"] and egg_counts(tab).sum() == 0
  expect leaf_places(tab) == ["Lily pad 490"] and flow_shown(tab) == ["Steady"]
}

test "he starts building as soon as the page opens" {
  tab = open_tank()
  expect tab.name_of(css("#tank")) == "A gourami under a raft of 0 bubbles"
  wait(5s)
  expect tab.name_of(css("#tank")) != "A gourami under a raft of 0 bubbles"
}

test "five bubbles make a fifth of a raft, and each costs him half a second of air" {
  tab = open_tank()
  wait(3s)
  expect tab.name_of(css("#tank")) == "A gourami under a raft of 5 bubbles"

  // That's 5 of 26 bubbles, and 18.5 of 24 seconds.
  expect gauge(tab, "Raft") == "19%" and gauge(tab, "Air") == "77%"
}

test "the water goes stale and murky with the filter off, and clears when it's strong" {
  set_time_limit(120s)
  tab = open_tank()
  tab.click("Off")
  wait(42s)

  // It starts 80% fresh, and loses 0.72 of a point a second.
  expect gauge(tab, "Fresh water") == "50%"
  murky = color_in_tank(tab, 200, 340)
  tab.click("Strong")
  expect flow_shown(tab) == ["Strong"]
  wait(35s)
  expect gauge(tab, "Fresh water") == "100%"
  expect color_in_tank(tab, 200, 340).b > murky.b
}

test "his belly empties in a minute, and a pinch of food fills most of it" {
  set_time_limit(120s)
  tab = open_tank()
  wait(62s)
  expect gauge(tab, "Belly") == "0%" and tab.texts(css(".low dt")).has("Belly")
  tab.click("Feed him a pinch")
  expect becomes_true(15s, () => gauge(tab, "Belly") == "70%")
  expect not tab.texts(css(".low dt")).has("Belly")
}

test "the keeper can't tip in the whole jar" {
  tab = open_tank()
  for _ in 0..3 { tab.click("Feed him a pinch") }
  expect tab.is_disabled("Feed him a pinch")
}

test "the first six eggs are counted as they sink, and end up in the nest" {
  set_time_limit(120s)
  tab = open_tank()
  tab.click("Add Lily pad")
  expect tab.is_disabled("Bring in the female") and egg_counts(tab) == [0, 0, 0, 0, 0]
  bring_in_the_female(tab)
  wait(4750ms)
  expect tab.texts(css(".eggs small")) == ["6 laid, 0 lost"] and tab.count(css(".beads i")) == 6
  expect egg_counts(tab) is [0, carried, sinking, 0, 0] and carried + sinking == 6 and sinking > 1
  wait(3s)
  expect egg_counts(tab)[0] > 0 and egg_counts(tab).sum() == 6
}

test "his mind is on bubbles at first, and on air when it runs low" {
  set_time_limit(120s)
  tab = open_tank()
  chosen = css(".mind [aria-current=true]")
  expect tab.texts(chosen) == ["Blow bubbles"]
  expect becomes_true(24s, () => tab.texts(css(".low dt")).has("Air"))
  expect tab.texts(chosen) == ["Breathe"]
}

test "the page fits any window, at each stage of the family" {
  set_time_limit(300s)
  tab = open_tank()
  for plant in Plant.all { tab.click("Add {plant.label}") }
  hatches: List<Int?> = each([none], [some(0)], [some(25), none], List.filled(12, some(30)))
  store_family(tab, family_after(hatches))
  for width in [320, 390, 600, 960, 961, 1920] {
    tab.resize(width, 800)
    expect not tab.overflows_horizontally(css("html"))
  }
}
