// Helpers for the tests that open the page.
import json
import test_tabs { BrowserTab, TestColor, becomes_true, css, open_blank_tab, wait }
import ./family { Family }
import ./logbook { Entry, logbook_of }
import ./seeds { Seeds }

// Without this as its Seeds, a test's luck depends on just how its tab was opened.
pub data FixedSeed { seed: Int }

pub FixedSeed is Seeds {
  fn fresh(self) -> Int { @seed }
}

// At four frames a second the tank keeps to the clock, and a whole brood is quick to play. The tab
// is set up before it visits the page, since a touch screen has to be there when the page loads.
pub fn open_tank(frame_rate: Int = 4, on_a_phone: Bool = false) -> BrowserTab {
  tab = open_blank_tab()
  if on_a_phone {
    tab.add_touch_screen()
    tab.resize(390, 700)
  }

  tab.set_frame_rate(frame_rate)
  tab.visit("/")
  tab
}

// The page takes this for another tab's save. If it isn't heard, the tab is behind.
pub fn store_family(tab: BrowserTab, family: Family, is_heard: Bool = true) {
  tab.store(:local, "family", json.encode(family), is_heard: is_heard)
}

pub fn is_stored(tab: BrowserTab, family: Family) -> Bool {
  tab.stored(:local, "family") == json.encode(family)
}

// The entries are given oldest first.
pub fn store_logbook(tab: BrowserTab, entries: [Entry], is_heard: Bool = true) {
  tab.store(:local, "logbook", json.encode(logbook_of(entries)), is_heard: is_heard)
}

pub fn open_with_family(family: Family) -> BrowserTab {
  tab = open_tank()
  store_family(tab, family)
  tab
}

pub fn open_with_entries(entries: [Entry]) -> BrowserTab {
  tab = open_tank()
  store_logbook(tab, entries)
  tab
}

// Converts a length in the tank from millimeters to the screen's pixels.
pub fn pixels(tab: BrowserTab, millimeters: Int) -> F64 {
  F64(millimeters) * tab.bounding_box(css("#tank")).width / 900.0
}

// Reads the picture at a place in millimeters, from the left glass and down from the surface.
pub fn color_in_tank(tab: BrowserTab, x: Int, y: Int) -> TestColor {
  tab.color_at(css("#tank"), pixels(tab, x), pixels(tab, y + 100))
}

pub fn point_in_tank(tab: BrowserTab, x: Int, y: Int) {
  tab.point_at(css(".glass"), pixels(tab, x), pixels(tab, y + 100))
}

pub fn click_in_tank(tab: BrowserTab, x: Int, y: Int) {
  point_in_tank(tab, x, y)
  tab.pointer_down()
  tab.pointer_up()
}

pub fn bring_in_the_female(tab: BrowserTab) {
  expect becomes_true(1m, () => tab.is_enabled("Bring in the female"))
  tab.click("Bring in the female")
}

// Reads the counts of eggs in the nest, in his mouth, sinking, on the bottom and hatched.
pub fn egg_counts(tab: BrowserTab) -> List<Int> {
  tab.texts(css(".eggs dd")).map(text => text.to_int() else panic("a count is a number"))
}

pub fn wait_for_last_egg(tab: BrowserTab) {
  while egg_counts(tab)[4] + tab.count(css(".beads .lost")) < 30 { wait(3s) }
}

pub fn gauge(tab: BrowserTab, label: Str) -> Text {
  position = tab.texts(css(".gauges dt")).find(label) else panic("there's no such gauge")
  tab.texts(css(".gauges dd"))[position]
}

pub fn father_shown(tab: BrowserTab) -> List<Text> { tab.texts(css(".father h2 > *")) }

pub fn leaf_places(tab: BrowserTab) -> List<Text> {
  List.filled_by(tab.count(css(".leaf")), i => {
    handle = css(":nth-child({i + 1} of .leaf) [role=slider]")
    "{tab.name_of(handle)} {tab.attribute(handle, "aria-valuenow") else panic("it has a place")}"
  })
}

pub fn flow_shown(tab: BrowserTab) -> List<Text> { tab.texts(css(".dial [aria-pressed=true]")) }

// Reads an entry's table of costs. The newest entry is at position 1.
pub fn costs(tab: BrowserTab, position: Int) -> Text {
  tab.texts(css(".entry:nth-child({position}) :is(dt, dd)")).join(" ")
}
