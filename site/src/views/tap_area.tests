import test_tabs { BrowserTab, TestColor, becomes_true, css, wait }
import ../call { Call }
import ../helpers { family_after }
import ../logbook { entry_of }
import ../page_helpers {
  FixedSeed, click_in_tank, color_in_tank, leaf_places, open_tank, open_with_family, pixels,
  point_in_tank, store_logbook,
}
import ../paint/ring
import ../seeds { Seeds }
import ../space { mm, tank_depth }

with test_tabs, Seeds = FixedSeed { seed: 0 }

const come = "Come to the glass"

fn job(tab: BrowserTab) -> Text { tab.texts(css(".mind [aria-current=true]")).join(", ") }

fn is_pale(color: TestColor) -> Bool { [color.r, color.g, color.b].all(part => part > 140) }

// The ring's line is 3 mm wide, so this finds only a ring that's centered within 1.5 mm.
fn has_ring(tab: BrowserTab, x: Int, y: Int) -> Bool {
  radius = ring.radius.to_int() else panic("a radius is finite")
  [(radius, 0), (-radius, 0), (0, radius), (0, -radius)].all(
    ((across, down)) => is_pale(color_in_tank(tab, x + across, y + down))
  )
}

test "a click calls him, and the ring goes when he gets there" {
  tab = open_tank()
  expect tab.is_visible("Tap the water to call him over.")
  click_in_tank(tab, 700, 300)
  expect job(tab) == come
  wait(1250ms)
  expect job(tab) == come and has_ring(tab, 700, 300)
  wait(500ms)
  expect job(tab) == "Blow bubbles" and not has_ring(tab, 700, 300)
  expect tab.name_of(css("#tank")) == "A gourami under a raft of 0 bubbles"
}

test "a second click moves the ring" {
  tab = open_tank()
  click_in_tank(tab, 700, 300)
  wait(500ms)
  expect has_ring(tab, 700, 300)
  click_in_tank(tab, 200, 300)
  for _ in 0..6 {
    wait(250ms)
    expect has_ring(tab, 200, 300) and not has_ring(tab, 700, 300)
  }

  wait(750ms)
  expect job(tab) == "Blow bubbles" and not has_ring(tab, 200, 300) and not has_ring(tab, 700, 300)
}

test "a click on the sand calls him to the bottom there" {
  tab = open_tank()
  click_in_tank(tab, 200, 415)
  wait(1250ms)
  expect job(tab) == come and has_ring(tab, 200, 380)
  wait(500ms)
  expect job(tab) == "Blow bubbles"
}

test "the sand begins for a tap where it's drawn" {
  tab = open_tank()
  wait(250ms)
  for x in 25..900 by 50 {
    edge = List
        .filled_by(40, i => 340 + i)
        .first_where(y => { Call.of(Point { x: x * mm, y: y * mm })?.at.y == tank_depth })
      else panic("there's sand all the way across")

    (above, below) = (color_in_tank(tab, x, edge - 3), color_in_tank(tab, x, edge + 2))
    expect above.g > above.r + 10 and below.g <= below.r + 5
  }
}

test "he isn't called by a click above the water, or by anything done to a leaf" {
  tab = open_tank()
  tab.click("Add Lily pad")
  for (x, y) in [(200, -50), (200, -2), (490, -5), (490, 10)] {
    click_in_tank(tab, x, y)
    expect job(tab) == "Blow bubbles"
  }

  tab.pointer_down()
  point_in_tank(tab, 700, 250)
  tab.pointer_up()
  expect job(tab) == "Blow bubbles"
    and tab.attribute(css("[role=slider]"), "aria-valuenow") == "700"
  tab.click("Take out Lily pad")
  expect job(tab) == "Blow bubbles" and tab.count(css(".leaf")) == 0
  click_in_tank(tab, 700, 2)
  expect job(tab) == come
}

test "the 48 mm of water below a leaf are part of the leaf, and a click below those calls him" {
  tab = open_tank()
  tab.click("Add Lily pad")
  for (y, chosen) in [(20, "Blow bubbles"), (46, "Blow bubbles"), (50, come)] {
    click_in_tank(tab, 490, y)
    expect job(tab) == chosen and leaf_places(tab) == ["Lily pad 490"]
  }
}

test "he isn't called by a drag, the wheel or the other button" {
  tab = open_tank()
  drags: List<List<(Int, Int)>> = [
    [(700, 300), (760, 300)],
    [(700, 300), (760, 300), (700, 300)],
    [(700, -50), (700, 100)],
    [(700, 100), (700, -50)],
  ]

  for path in drags {
    for i, (x, y) in path {
      point_in_tank(tab, x, y)
      if i == 0 { tab.pointer_down() }
    }

    tab.pointer_up()
    expect job(tab) == "Blow bubbles"
  }

  tab.right_click(css(".water"))
  tab.scroll_by(css(".water"), 0.0, 40.0)
  expect job(tab) == "Blow bubbles"
  click_in_tank(tab, 700, 300)
  expect job(tab) == come
}

fn touch(tab: BrowserTab, x: Int, y: Int, finger: Int = 1) {
  tab.finger_down(css(".glass"), pixels(tab, x), pixels(tab, y + 100), finger: finger)
}

test "on a phone, a tap on the same part of the picture calls him to the same spot" {
  tab = open_tank(on_a_phone: true)
  tab.tap("Add Lily pad")
  for (x, y) in [(200, -5), (490, 10)] {
    touch(tab, x, y)
    tab.finger_up()
    expect job(tab) == "Blow bubbles"
  }

  touch(tab, 700, 300)
  tab.finger_up()
  wait(250ms)
  expect job(tab) == come and has_ring(tab, 700, 300)
}

test "on a phone, a swipe scrolls the page, and neither it nor two fingers call him" {
  tab = open_tank(on_a_phone: true)
  touch(tab, 200, 300)
  touch(tab, 700, 300, finger: 2)
  for finger in [1, 2] { tab.finger_up(finger: finger) }
  expect job(tab) == "Blow bubbles"

  top = tab.bounding_box(css("#tank")).y
  touch(tab, 700, 350)
  tab.finger_move(css(".glass"), pixels(tab, 700), pixels(tab, 200))
  tab.finger_up()
  expect job(tab) == "Blow bubbles" and tab.bounding_box(css("#tank")).y < top - 50.0
  wait(500ms)

  // The swipe may have hidden the top of the glass. `touch` would then scroll that back into view,
  // and a finger that lands on a moving page isn't a call.
  tab.finger_down(css(".water"), pixels(tab, 700), pixels(tab, 300))
  tab.finger_up()
  expect job(tab) == come
}

fn slide(tab: BrowserTab, x: Int, y: Int, finger: Int = 1) {
  tab.finger_move(css(".glass"), pixels(tab, x), pixels(tab, y + 100), finger: finger)
}

fn tank_top(tab: BrowserTab) -> F64 { tab.bounding_box(css("#tank")).y }

// A test's page doesn't coast, so here the finger lands just as a swipe back has moved it.
test "the finger that stops a scroll doesn't call him, and a tap on a still page does at once" {
  set_time_limit(120s)
  tab = open_tank(on_a_phone: true)
  tab.resize(390, 800)
  store_logbook(tab, List.filled(6, entry_of([])))
  top = tank_top(tab)
  tab.scroll_by("The water", 0.0, 400.0)
  wait(1s)
  expect tank_top(tab) == top - 400.0
  tab.finger_down(css(".father"), 20.0, 20.0)
  tab.finger_move(css(".father"), 20.0, 390.0)
  tab.finger_up()
  touch(tab, 700, 300)
  tab.finger_up()
  expect job(tab) == "Blow bubbles"
  wait(500ms)
  expect not has_ring(tab, 700, 300)

  tab.set_frame_rate(20)
  touch(tab, 700, 300)
  tab.finger_up()
  expect job(tab) == come
  wait(100ms)
  expect has_ring(tab, 700, 300)
  touch(tab, 200, 300)
  tab.finger_up()
  wait(50ms)
  expect has_ring(tab, 200, 300) and not has_ring(tab, 700, 300)
}

// Says that he's still called to 850, 300 if he was before, and otherwise isn't called at all.
fn is_as_before(tab: BrowserTab, was_called: Bool) -> Bool {
  wait(250ms)
  (job(tab) == come) == was_called and has_ring(tab, 850, 300) == was_called
}

test "turning the wheel while the mouse is down neither makes a call nor ends one" {
  set_time_limit(120s)
  was_called = each(false, true)
  tab = open_tank()
  tab.resize(1280, 700)
  top = tank_top(tab)
  if was_called { click_in_tank(tab, 850, 300) }
  point_in_tank(tab, 700, 300)
  tab.pointer_down()
  tab.scroll_by("The water", 0.0, 120.0)
  tab.pointer_up()
  expect tank_top(tab) == top - 120.0 and is_as_before(tab, was_called)
}

test "a click straight after a scroll calls him" {
  tab = open_tank()
  tab.resize(1280, 700)
  top = tank_top(tab)
  tab.scroll_by("The water", 0.0, 120.0)
  expect tank_top(tab) == top - 120.0
  click_in_tank(tab, 700, 300)
  expect job(tab) == come
}

test "a finger that rests on the water while another drags a leaf neither makes a call nor ends one" {
  set_time_limit(120s)
  (was_called, lifts) = (each(false, true), each([1, 2], [2, 1]))
  tab = open_tank(on_a_phone: true)
  tab.tap("Add Lily pad")
  if was_called {
    touch(tab, 850, 300)
    tab.finger_up()
  }

  touch(tab, 490, 0)
  touch(tab, 100, 300, finger: 2)
  slide(tab, 650, 0)
  for finger in lifts { tab.finger_up(finger: finger) }
  expect tab.attribute(css("[role=slider]"), "aria-valuenow") == "650"
  expect is_as_before(tab, was_called)
}

type Pointer = mouse | finger

// What else the keeper may be doing. A drag is from a place in the picture, in millimeters.
type Meanwhile = wheel(pixels: F64) | key(Text) | drag(Pointer, x: Int, y: Int)

fn put_down(tab: BrowserTab, pointer: Pointer, x: Int, y: Int, finger: Int) {
  if pointer == :finger { return touch(tab, x, y, finger: finger) }
  point_in_tank(tab, x, y)
  tab.pointer_down()
}

fn lift(tab: BrowserTab, pointer: Pointer, finger: Int) {
  if pointer == :finger { tab.finger_up(finger: finger) } else { tab.pointer_up() }
}

// Each has a start, a middle in which something moves, and an end.
fn Meanwhile.do_part(self, tab: BrowserTab, part: Int) {
  match (self, part) {
    (:wheel(pixels), 1) => tab.scroll_by("The water", 0.0, pixels)
    (:key(key), 1) => {
      top = tank_top(tab)
      tab.press(key)
      expect becomes_true(2s, () => tank_top(tab) < top)
    }
    (:drag(pointer, x, y), 0) => put_down(tab, pointer, x, y, 2)
    (:drag(:finger, x, y), 1) => slide(tab, x + 50, y, finger: 2)
    (:drag(:mouse, x, y), 1) => point_in_tank(tab, x + 50, y)
    (:drag(pointer, _, _), 2) => lift(tab, pointer, 2)
    else => {}
  }
}

// The page is at its top, so a wheel that's turned up has nothing to move.
test "no press calls him during a scroll or a drag, whichever starts or ends first, and the next tap does" {
  set_time_limit(300s)
  (pointer, meanwhile) = each(
    (Pointer.mouse, Meanwhile.wheel(40.0)),
    (:mouse, :wheel(-40.0)),
    (:mouse, :key("pagedown")),
    (:mouse, :drag(:finger, 490, 0)),
    (:finger, :wheel(40.0)),
    (:finger, :drag(:mouse, 490, 0)),
    (:finger, :drag(:finger, 490, 0)),
    (:finger, :drag(:finger, 200, -70)),
    (:finger, :drag(:finger, 200, 200)),
  )

  // The press lands before one part, and lifts after the same part or a later one.
  (lands, lifts) = match (pointer, meanwhile) {
    (:finger, :drag(:finger, _, _)) => each((0, 0), (0, 2), (1, 1), (1, 2), (2, 2))
    (_, :drag(_, _, _)) => each((0, 1), (1, 1), (1, 2))
    else => (1, 1)
  }

  tab = open_tank(on_a_phone: true)
  tab.click("Add Lily pad")
  tab.focus("Add Frogbit")
  for part in 0..3 {
    if part == lands { put_down(tab, pointer, 700, 300, 1) }
    meanwhile.do_part(tab, part)
    if part == lifts { lift(tab, pointer, 1) }
    expect job(tab) == "Blow bubbles"
  }

  tab.focus("The water")
  wait(500ms)
  put_down(tab, pointer, 700, 300, 1)
  lift(tab, pointer, 1)
  expect job(tab) == come
}

fn all_saved(tab: BrowserTab) -> List<(Text, Text?)> {
  tab.stored_keys(:local).map(key => (key, tab.stored(:local, key)))
}

test "a call stays in its own tab, saves nothing, and goes at a reload" {
  (tab, other) = (open_tank(), open_tank())
  tab.click("Add Lily pad")
  saved = all_saved(tab)
  click_in_tank(tab, 700, 300)
  wait(250ms)
  expect job(tab) == come and has_ring(tab, 700, 300)
  expect job(other) == "Blow bubbles" and not has_ring(other, 700, 300)
  expect all_saved(tab) == saved and not saved.is_empty()
  tab.reload()
  wait(250ms)
  expect job(tab) == "Blow bubbles" and not has_ring(tab, 700, 300)
}

test "a new nest starts with no call" {
  tab = open_with_family(family_after([0]))
  click_in_tank(tab, 700, 300)
  expect job(tab) == come
  tab.click("Let him try again")
  expect job(tab) == "Blow bubbles"
}

// Reads where the keyboard's pointer is drawn, in millimeters.
fn pointer_place(tab: BrowserTab) -> (F64, F64) {
  (tank, dot) = (tab.bounding_box(css("#tank")), tab.bounding_box(css(".pointer")))
  (x, y) = (dot.x + dot.width / 2.0 - tank.x, dot.y + dot.height / 2.0 - tank.y)
  ((x * 900.0 / tank.width).round(), (y * 900.0 / tank.width).round() - 100.0)
}

test "the keys aim a pointer and call him there, and don't scroll the page" {
  tab = open_tank()
  tab.resize(1280, 700)
  top = tab.bounding_box(css("#tank")).y
  expect not tab.is_visible(css(".pointer"))
  tab.press("tab")
  expect tab.is_focused("The water") and pointer_place(tab) == (450.0, 190.0)
  for key in ["right", "right", "down"] { tab.press(key) }
  expect pointer_place(tab) == (510.0, 220.0) and job(tab) == "Blow bubbles"
  expect tab.texts(css(".water [aria-live]")) == ["510 mm across, 220 mm down"]
  tab.press(each("enter", "space"))
  wait(250ms)
  expect job(tab) == come and has_ring(tab, 510, 220)
  expect tab.bounding_box(css("#tank")).y == top

  // The page does have room to scroll.
  tab.press("end")
  expect becomes_true(2s, () => tab.bounding_box(css("#tank")).y < top)
}

test "the pointer stays in the water, and is back in the middle at the next visit" {
  set_time_limit(120s)
  tab = open_tank()
  tab.press("tab")
  for (key, count, place) in [
    ("left", 20, (30.0, 190.0)),
    ("up", 8, (30.0, 10.0)),
    ("right", 30, (870.0, 10.0)),
    ("down", 14, (870.0, 370.0)),
    ("ctrl+left", 1, (870.0, 370.0)),
  ] {
    for _ in 0..count { tab.press(key) }
    expect pointer_place(tab) == place
  }

  tab.press("tab")
  expect not tab.is_visible(css(".pointer"))
  tab.press("shift+tab")
  expect pointer_place(tab) == (450.0, 190.0)
}

test "a click shows no pointer until a key is pressed" {
  tab = open_tank()
  click_in_tank(tab, 700, 300)
  expect not tab.is_visible(css(".pointer"))
  tab.press("up")
  expect pointer_place(tab) == (450.0, 160.0)
}

test "keys that are pressed on a leaf don't call him" {
  tab = open_tank()
  tab.click("Add Lily pad")
  for key in ["left", "enter", "space"] { tab.press_in(css("[role=slider]"), key) }
  tab.press_in("Take out Lily pad", "enter")
  tab.press("enter")
  expect tab.count(css(".leaf")) == 0 and job(tab) == "Blow bubbles"
}
