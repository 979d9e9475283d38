// Nothing from a line that the keeper has given up may reach the new one, from any tab.
import json
import test_tabs { BrowserTab, css, open_blank_tab, wait }
import ./family { Family }
import ./helpers { family_after }
import ./logbook { entry_of }
import ./page_helpers {
  bring_in_the_female, egg_counts, father_shown, flow_shown, leaf_places, open_tank,
  open_with_family, store_family, store_logbook,
}
import ./saves { open_old_save }

with test_tabs

fn read_family(saved: Str) -> Family {
  json.try_decode<Family>(saved) else panic("a family was saved")
}

// Gives the family with a father who has the first Ember's name and traits.
fn with_another_ember(family: Family) -> Family {
  read_family(json.encode(family).replace(json.encode(family.father), json.encode(Family().father)))
}

const eighth_generation = family_after([25, 25, 25, 25, 25, 25, 25, none])

fn start_again(tab: BrowserTab) {
  for control in ["Start a new line", "Start again"] { tab.click(control) }
}

// Returns the family and the logbook that another tab saves by starting a new line. That's done in
// a second browser, so that the test can choose what this tab hears of it.
fn new_line_after(tab: BrowserTab) -> (Text, Text) {
  other = open_blank_tab(browser: "other")
  for key in ["family", "logbook"] { other.store(:local, key, tab.stored(:local, key)) }
  other.visit("/")
  start_again(other)
  saved = saved_line(other)
  other.close()
  saved
}

fn saved_line(tab: BrowserTab) -> (Text, Text) {
  (tab.stored(:local, "family") else "", tab.stored(:local, "logbook") else "")
}

fn store_unheard(tab: BrowserTab, line: (Text, Text)) {
  tab.store(:local, "family", line.0, is_heard: false)
  tab.store(:local, "logbook", line.1, is_heard: false)
}

fn is_at_the_start(tab: BrowserTab) -> Bool {
  father_shown(tab) == ["Ember", "generation 1"]
    and egg_counts(tab).sum() == 0
    and tab.count(css(".entry")) == 0
    and tab.texts(css(".prompt button")) == ["Bring in the female"]
}

test "a new line empties another tab's nest, though its father is just like the first Ember" {
  set_time_limit(600s)
  first = open_with_family(with_another_ember(eighth_generation))
  first.hide()
  second = open_tank()
  bring_in_the_female(second)
  wait(5s)
  expect father_shown(second) == ["Ember", "generation 8"] and egg_counts(second).sum() == 6
  first.show()
  start_again(first)
  expect is_at_the_start(second)
  first.hide()
  wait(3m)
  first.show()
  expect is_at_the_start(first) and is_at_the_start(second)
}

test "a tab that misses a new line gives it no entry and no sons, and ends with an empty nest" {
  set_time_limit(600s)
  tab = open_with_family(each(with_another_ember(eighth_generation), family_after([25, none])))
  store_logbook(tab, [entry_of([])])
  bring_in_the_female(tab)
  new_line = new_line_after(tab)
  store_unheard(tab, new_line)
  wait(22s)
  expect egg_counts(tab).sum() == 30
  while father_shown(tab)[1] != "generation 1" { wait(3s) }
  expect saved_line(tab) == new_line and is_at_the_start(tab)
}

// The keeper does the same in both lines, so their fathers, broods and sons are all just alike.
fn played_again(saved: Str, hatches: [Int?]) -> Family {
  family_after(hatches, from: read_family(saved))
}

test "no choice about an old line's brood touches the new line's, however alike they are" {
  set_time_limit(300s)
  (hatches, controls): (List<Int?>, List<Text>) = each(
    ([25, 25], ["Meet his sons", "Raise Mango"]),
    ([25, 25], ["Meet his sons", "Let Tamarind try again", "Give up"]),
    ([25, 0], ["Let him try again"]),
  )

  tab = open_with_family(family_after(hatches))
  store_logbook(tab, [entry_of([])])
  (family, logbook) = new_line_after(tab)
  new_line = (json.encode(played_again(family, hatches)), logbook)
  store_unheard(tab, new_line)
  for control in controls { tab.click(control) }
  expect saved_line(tab) == new_line and tab.count(css(".entry, dialog")) == 0
}

test "a question about an old line's sons goes when its tab learns of the new line" {
  tab = open_with_family(family_after([25, 25]))
  (family, _) = new_line_after(tab)
  for control in ["Meet his sons", "Let Tamarind try again"] { tab.click(control) }
  expect tab.count(css("dialog")) == 2
  store_family(tab, played_again(family, [25, 25]))
  expect tab.count(css("dialog")) == 0
}

// The family and the logbook are saved one after the other, with no lock. So the old logbook may
// outlast a crash between the two, or be written back by a tab whose brood ends at that moment.
test "an old line's logbook that's still saved shows in no new line, and joins none" {
  set_time_limit(300s)
  tab = open_with_family(family_after([25, none]))
  store_logbook(tab, [entry_of([], generation: 7)])
  expect tab.count(css(".entry")) == 1
  store_family(tab, read_family(new_line_after(tab).0))
  expect is_at_the_start(tab)
  tab.reload()
  expect is_at_the_start(tab)
  bring_in_the_female(tab)
  while tab.count(css(".prompt button")) == 0 { wait(3s) }
  tab.reload()
  expect tab.texts(css(".entry h3")) == ["Ember generation 1, entry 1"]
}

test "a father's eggs don't pass to one just like him in another line or generation" {
  set_time_limit(120s)
  tab = open_with_family(family_after([25, none]))
  successor = each(with_another_ember(eighth_generation), read_family(new_line_after(tab).0))
  store_family(tab, Family())
  bring_in_the_female(tab)
  wait(5s)
  expect egg_counts(tab).sum() == 6
  store_family(tab, successor)
  expect egg_counts(tab).sum() == 0
}

test "starting a new line asks first" {
  tab = open_with_family(family_after([25]))
  tab.click("Meet his sons")
  tab.click("Raise Pico")
  tab.click("Start a new line")
  tab.click("Cancel")
  expect father_shown(tab) == ["Pico", "generation 2"]
  tab.click("Start a new line")
  tab.click("Start again")
  expect father_shown(tab) == ["Ember", "generation 1"] and tab.count(css(".forebears")) == 0
}

test "a new line empties the logbook in every tab, but only if the keeper agrees" {
  set_time_limit(120s)
  tab = open_old_save()
  store_logbook(tab, List.filled(50, entry_of([])))
  other = open_tank()
  tab.click("Start a new line")
  expect tab.is_visible(
    "This forgets every father so far, any sons on offer, the logbook, and any eggs in the tank."
  )

  if each(true, false) { tab.click("Cancel") } else { tab.press("escape") }
  expect tab.count(css(".entry")) == 50 and other.count(css(".entry")) == 50
  start_again(tab)
  expect tab.count(css(".entry")) == 0 and other.count(css(".entry")) == 0
  other.reload()
  expect other.is_visible(css(".purpose"))
}

test "the leaves and the filter outlast a new line" {
  tab = open_with_family(family_after([25, none]))
  for control in ["Add Lily pad", "Add Frogbit", "Strong"] { tab.click(control) }
  start_again(tab)
  tab.reload()
  expect father_shown(tab) == ["Ember", "generation 1"]
  expect leaf_places(tab) == ["Lily pad 490", "Frogbit 250"] and flow_shown(tab) == ["Strong"]
}
