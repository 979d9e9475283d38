import test_tabs { BrowserTab, css, wait }
import ../page_helpers { color_in_tank, open_tank, point_in_tank }
import ../shelter { Plant }

with test_tabs

fn handle(plant: Str) -> Text { css(".leaf-{plant} [role=slider]") }

fn leaf_place(tab: BrowserTab, plant: Str) -> Text? {
  tab.attribute(handle(plant), "aria-valuenow")
}

test "a leaf follows a drag from wherever it's held, and is drawn where it's left" {
  tab = open_tank()
  tab.click("Add Lily pad")
  point_in_tank(tab, 520, 0)
  tab.pointer_down()
  point_in_tank(tab, 400, 0)
  point_in_tank(tab, 280, 0)
  tab.pointer_up()
  point_in_tank(tab, 300, 0)
  wait(250ms)
  expect leaf_place(tab, "lily") == "250"
  expect color_in_tank(tab, 230, -8).g > 130 and color_in_tank(tab, 470, -8).g < 80
}

test "a drag that's interrupted lets go of the leaf" {
  tab = open_tank()
  tab.click("Add Frogbit")
  tab.finger_down(handle("frogbit"), 10.0, 30.0)
  tab.cancel_touch()
  point_in_tank(tab, 510, 0)
  expect leaf_place(tab, "frogbit") == "490"
}

test "the keys move a leaf and take it out" {
  tab = open_tank()
  tab.click("Add Frogbit")
  for key in ["left", "left", "right"] { tab.press_in(handle("frogbit"), key) }
  expect leaf_place(tab, "frogbit") == "480"
  tab.press("delete")
  expect tab.count(handle("frogbit")) == 0
}

test "Up and Down move a leaf too, as does a key with Alt held, and Backspace takes it out" {
  tab = open_tank()
  tab.click("Add Lily pad")
  expect leaf_place(tab, "lily") == "490"
  tab.focus(handle("lily"))
  for (key, place) in [("up", "500"), ("up", "510"), ("down", "500"), ("alt+left", "490")] {
    tab.press(key)
    expect leaf_place(tab, "lily") == place
  }

  tab.press("backspace")
  expect tab.count(css(".leaf")) == 0 and tab.has_text(css(".tray"), "0 of 3 afloat")
}

test "holding Delete takes out just the one leaf" {
  tab = open_tank()
  for plant in Plant.all { tab.click("Add {plant.label}") }
  tab.focus(handle("lily"))
  tab.key_down("delete")
  for _ in 0..2 { tab.key_repeat("delete") }
  tab.key_up("delete")
  expect tab.count(css(".leaf")) == 2
}

test "a hold on one leaf never moves another, whichever is taken out meanwhile" {
  set_time_limit(300s)
  (held, removed) = (each(Plant.all), each(Plant.all))
  tab = open_tank()
  for plant in Plant.all { tab.click("Add {plant.label}") }
  others = Plant.all.filter(plant => plant != held and plant != removed)
  places = others.map(plant => leaf_place(tab, plant.name))
  tab.focus(handle(held.name))
  tab.finger_down(handle(held.name), 10.0, 30.0)
  tab.fire_event("Take out {removed.label}", "click")
  tab.press("left")
  tab.finger_move(css(".glass"), 600.0, 100.0)
  tab.finger_up()
  expect tab.count(handle(removed.name)) == 0
  expect others.map(plant => leaf_place(tab, plant.name)) == places
}

test "three leaves fill the tank, until one is taken out" {
  tab = open_tank()
  for plant in ["Lily pad", "Frogbit", "Almond leaf"] { tab.click("Add {plant}") }
  expect tab.is_disabled("Add Lily pad")
  tab.click("Take out Frogbit")
  expect tab.is_enabled("Add Lily pad") and tab.has_text(css(".tray"), "2 of 3 afloat")
  expect leaf_place(tab, "lily") == "490" and leaf_place(tab, "almond") == "730"
}
