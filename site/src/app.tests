import test_tabs { BrowserTab, css, wait }
import ./page_helpers { color_in_tank, open_tank, pixels }

with test_tabs

test "he starts building as soon as the page opens" {
  tab = open_tank()
  expect tab.name_of(css("#tank")) == "A gourami under a raft of 0 bubbles"
  wait(5s)
  expect tab.name_of(css("#tank")) != "A gourami under a raft of 0 bubbles"
}

fn handle(plant: Str) -> Text { css(".leaf-{plant} [role=slider]") }

fn leaf_place(tab: BrowserTab, plant: Str) -> Text? {
  tab.attribute(handle(plant), "aria-valuenow")
}

fn point_at_surface(tab: BrowserTab, x: Int) {
  tab.point_at(css(".glass"), pixels(tab, x), pixels(tab, 100))
}

test "a leaf follows a drag from wherever it's held, and is drawn where it's left" {
  tab = open_tank()
  tab.click("Add Lily pad")
  point_at_surface(tab, 520)
  tab.pointer_down()
  point_at_surface(tab, 400)
  point_at_surface(tab, 280)
  tab.pointer_up()
  point_at_surface(tab, 300)
  wait(250ms)
  expect leaf_place(tab, "lily") == "250"
  expect color_in_tank(tab, 230, -8).g > 130 and color_in_tank(tab, 470, -8).g < 80
}

test "a drag that's interrupted lets go of the leaf" {
  tab = open_tank()
  tab.click("Add Frogbit")
  tab.finger_down(handle("frogbit"), 10.0, 30.0)
  tab.cancel_touch()
  point_at_surface(tab, 510)
  expect leaf_place(tab, "frogbit") == "490"
}

test "the keys move a leaf and take it out" {
  tab = open_tank()
  tab.click("Add Frogbit")
  for key in ["left", "left", "right"] { tab.press_in(handle("frogbit"), key) }
  expect leaf_place(tab, "frogbit") == "480"
  tab.press("delete")
  expect tab.count(handle("frogbit")) == 0
}

test "three leaves fill the tank, until one is taken out" {
  tab = open_tank()
  for plant in ["Lily pad", "Frogbit", "Almond leaf"] { tab.click("Add {plant}") }
  expect tab.is_disabled("Add Lily pad")
  tab.click("Take out Frogbit")
  expect tab.is_enabled("Add Lily pad") and tab.has_text(css(".tray"), "2 of 3 afloat")
  expect leaf_place(tab, "lily") == "490" and leaf_place(tab, "almond") == "730"
}
