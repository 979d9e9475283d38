import test_tabs { BrowserTab, becomes_true, css, wait }
import ./helpers { family_after }
import ./page_helpers {
  bring_in_the_female, click_in_tank, color_in_tank, egg_counts, gauge, open_tank, pixels,
  store_family,
}
import ./shelter { Plant }

with test_tabs

test "he starts building as soon as the page opens" {
  tab = open_tank()
  expect tab.name_of(css("#tank")) == "A gourami under a raft of 0 bubbles"
  wait(5s)
  expect tab.name_of(css("#tank")) != "A gourami under a raft of 0 bubbles"
}

fn handle(plant: Str) -> Text { css(".leaf-{plant} [role=slider]") }

fn leaf_place(tab: BrowserTab, plant: Str) -> Text? {
  tab.attribute(handle(plant), "aria-valuenow")
}

fn point_at_surface(tab: BrowserTab, x: Int) {
  tab.point_at(css(".glass"), pixels(tab, x), pixels(tab, 100))
}

test "a leaf follows a drag from wherever it's held, and is drawn where it's left" {
  tab = open_tank()
  tab.click("Add Lily pad")
  point_at_surface(tab, 520)
  tab.pointer_down()
  point_at_surface(tab, 400)
  point_at_surface(tab, 280)
  tab.pointer_up()
  point_at_surface(tab, 300)
  wait(250ms)
  expect leaf_place(tab, "lily") == "250"
  expect color_in_tank(tab, 230, -8).g > 130 and color_in_tank(tab, 470, -8).g < 80
}

test "a drag that's interrupted lets go of the leaf" {
  tab = open_tank()
  tab.click("Add Frogbit")
  tab.finger_down(handle("frogbit"), 10.0, 30.0)
  tab.cancel_touch()
  point_at_surface(tab, 510)
  expect leaf_place(tab, "frogbit") == "490"
}

test "the keys move a leaf and take it out" {
  tab = open_tank()
  tab.click("Add Frogbit")
  for key in ["left", "left", "right"] { tab.press_in(handle("frogbit"), key) }
  expect leaf_place(tab, "frogbit") == "480"
  tab.press("delete")
  expect tab.count(handle("frogbit")) == 0
}

test "holding Delete takes out just the one leaf" {
  tab = open_tank()
  for plant in Plant.all { tab.click("Add {plant.label}") }
  tab.focus(handle("lily"))
  tab.key_down("delete")
  for _ in 0..2 { tab.key_repeat("delete") }
  tab.key_up("delete")
  expect tab.count(css(".leaf")) == 2
}

test "a hold on one leaf never moves another, whichever is taken out meanwhile" {
  set_time_limit(300s)
  (held, removed) = (each(Plant.all), each(Plant.all))
  tab = open_tank()
  for plant in Plant.all { tab.click("Add {plant.label}") }
  others = Plant.all.filter(plant => plant != held and plant != removed)
  places = others.map(plant => leaf_place(tab, plant.name))
  tab.focus(handle(held.name))
  tab.finger_down(handle(held.name), 10.0, 30.0)
  tab.fire_event("Take out {removed.label}", "click")
  tab.press("left")
  tab.finger_move(css(".glass"), 600.0, 100.0)
  tab.finger_up()
  expect tab.count(handle(removed.name)) == 0
  expect others.map(plant => leaf_place(tab, plant.name)) == places
}

test "three leaves fill the tank, until one is taken out" {
  tab = open_tank()
  for plant in ["Lily pad", "Frogbit", "Almond leaf"] { tab.click("Add {plant}") }
  expect tab.is_disabled("Add Lily pad")
  tab.click("Take out Frogbit")
  expect tab.is_enabled("Add Lily pad") and tab.has_text(css(".tray"), "2 of 3 afloat")
  expect leaf_place(tab, "lily") == "490" and leaf_place(tab, "almond") == "730"
}

test "five bubbles make a fifth of a raft, and each costs him half a second of air" {
  tab = open_tank()
  wait(3s)
  expect tab.name_of(css("#tank")) == "A gourami under a raft of 5 bubbles"

  // That's 5 of 26 bubbles, and 18.5 of 24 seconds.
  expect gauge(tab, "Raft") == "19%" and gauge(tab, "Air") == "77%"
}

test "the water goes stale and murky with the filter off, and clears when it's strong" {
  set_time_limit(120s)
  tab = open_tank()
  tab.click("Off")
  wait(42s)

  // It starts 80% fresh, and loses 0.72 of a point a second.
  expect gauge(tab, "Fresh water") == "50%"
  murky = color_in_tank(tab, 200, 340)
  tab.click("Strong")
  expect tab.texts(css(".dial [aria-pressed=true]")) == ["Strong"]
  wait(35s)
  expect gauge(tab, "Fresh water") == "100%"
  expect color_in_tank(tab, 200, 340).b > murky.b
}

test "his belly empties in a minute, and a pinch of food fills most of it" {
  set_time_limit(120s)
  tab = open_tank()
  wait(62s)
  expect gauge(tab, "Belly") == "0%" and tab.texts(css(".low dt")).has("Belly")
  tab.click("Feed him a pinch")
  expect becomes_true(15s, () => gauge(tab, "Belly") == "70%")
  expect not tab.texts(css(".low dt")).has("Belly")
}

test "the keeper can't tip in the whole jar" {
  tab = open_tank()
  for _ in 0..3 { tab.click("Feed him a pinch") }
  expect tab.is_disabled("Feed him a pinch")
}

test "the first six eggs are counted as they sink, and end up in the nest" {
  set_time_limit(120s)
  tab = open_tank()
  tab.click("Add Lily pad")
  expect tab.is_disabled("Bring in the female") and egg_counts(tab) == [0, 0, 0, 0, 0]
  bring_in_the_female(tab)
  wait(4750ms)
  expect tab.texts(css(".eggs small")) == ["6 laid, 0 lost"] and tab.count(css(".beads i")) == 6
  expect egg_counts(tab) is [0, carried, sinking, 0, 0] and carried + sinking == 6 and sinking > 1
  wait(3s)
  expect egg_counts(tab)[0] > 0 and egg_counts(tab).sum() == 6
}

test "his mind is on bubbles at first, and on air when it runs low" {
  set_time_limit(120s)
  tab = open_tank()
  chosen = css(".mind [aria-current=true]")
  expect tab.texts(chosen) == ["Blow bubbles"]
  expect becomes_true(24s, () => tab.texts(css(".low dt")).has("Air"))
  expect tab.texts(chosen) == ["Breathe"]
}

test "the advice follows the raft, his hunger and the water" {
  set_time_limit(120s)
  tab = open_tank()
  for control in ["Add Lily pad", "Off"] { tab.click(control) }
  expect tab.has_text(css(".prompt"), "He's blowing a raft")
  wait(25s)
  expect tab.has_text(css(".prompt"), "His raft will do")
  wait(27s)
  expect tab.has_text(css(".prompt"), "He's hungry")
  tab.click("Feed him a pinch")
  expect tab.has_text(css(".prompt"), "The water is stale")
}

fn line(tab: BrowserTab) -> Text { tab.texts(css(".prompt p")).join(" ") }

// Calls him from one side of the tank to the other, every two seconds.
fn lead_about(tab: BrowserTab, time: Duration) {
  for i in 0..time.ms() / 2000 {
    click_in_tank(tab, if i % 2 == 0 { 850 } else { 50 }, 300)
    wait(2s)
  }
}

test "the line doesn't say that his raft keeps breaking when he has blown nothing" {
  set_time_limit(180s)
  tab = open_tank()
  for control in ["Add Lily pad", "Off"] { tab.click(control) }
  for time in [22s, 18s] {
    lead_about(tab, time)
    expect tab.name_of(css("#tank")) == "A gourami under a raft of 0 bubbles"
    expect line(tab) == "He's blowing a raft for his eggs. Float some leaves to shelter it."
  }
}

test "when his raft does keep breaking, the line asks for less current only if there is some" {
  set_time_limit(180s)
  tab = open_tank()
  tab.click("Off")
  wait(12s)
  lead_about(tab, 20s)
  expect tab.is_disabled("Bring in the female")
  expect line(tab) == "His raft keeps breaking. Try a leaf."
  tab.click("Gentle")
  expect line(tab) == "His raft keeps breaking. Try a leaf, or less current."
}

test "the line says to turn the filter up only while it's Off or Gentle" {
  set_time_limit(300s)
  tab = open_tank()
  tab.click("Off")
  wait(112s)
  expect gauge(tab, "Fresh water") == "0%"
  tab.click("Feed him a pinch")
  for flow in ["Off", "Gentle"] {
    tab.click(flow)
    expect line(tab) == "The water is stale. Turn the filter up, or feed him less."
  }

  for flow in ["Steady", "Strong"] {
    tab.click(flow)
    expect line(tab)
      == "The water is stale, and the filter is clearing it. Leftovers will slow that."
  }
}

test "the page fits any window, at each stage of the family" {
  set_time_limit(300s)
  tab = open_tank()
  for plant in Plant.all { tab.click("Add {plant.label}") }
  hatches: List<Int?> = each([none], [some(0)], [some(25), none], List.filled(12, some(30)))
  store_family(tab, family_after(hatches))
  for width in [320, 390, 600, 960, 961, 1920] {
    tab.resize(width, 800)
    expect not tab.overflows_horizontally(css("html"))
  }
}
