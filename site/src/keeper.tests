import json
import test_tabs { BrowserTab, becomes_true, css, open_blank_tab, wait }
import ./helpers { family_after, shelter_of }
import ./page_helpers {
  bring_in_the_female, egg_counts, father_shown, gauge, is_stored, open_tank, open_with_family,
  store_family, wait_for_last_egg,
}

with test_tabs

// His belly lasts a minute, so its gauge drops below 95% just after three seconds.
test "the tank keeps to the clock at any frame rate" {
  set_time_limit(300s)
  tab = open_tank(frame_rate: each(24, 50, 60, 120, 144))
  wait(2950ms)
  expect gauge(tab, "Belly") == "95%"
  wait(150ms)
  expect gauge(tab, "Belly") == "94%"
}

test "the tank stands still while its tab is hidden, and doesn't catch up" {
  tab = open_tank()
  wait(2500ms)
  tab.hide()
  wait(1m)
  tab.show()
  wait(250ms)
  expect gauge(tab, "Belly") == "95%"
  wait(3s)
  expect gauge(tab, "Belly") == "90%"
}

test "a tab that's behind doesn't put its brood down to the father who has since taken over" {
  set_time_limit(400s)
  tab = open_tank()
  bring_in_the_female(tab)
  newer = family_after([25, none])
  store_family(tab, newer, is_heard: false)
  while father_shown(tab)[0] == "Ember" { wait(3s) }
  expect is_stored(tab, newer)
  expect father_shown(tab) == ["Tamarind", "generation 2"] and tab.is_visible("Bring in the female")
}

test "a tab that's behind doesn't give up a brood that it hasn't shown" {
  tab = open_with_family(family_after([0]))
  newer = family_after(each([30], [25, 30]))
  store_family(tab, newer, is_heard: false)
  tab.click("Let him try again")
  expect is_stored(tab, newer) and tab.is_visible("Meet his sons")
}

test "a tab that's behind doesn't take out the wrong leaf" {
  tab = open_tank()
  for plant in ["Lily pad", "Frogbit"] { tab.click("Add {plant}") }
  tab.store(:local, "shelter", json.encode(shelter_of(:gentle, [(:frogbit, 250)])), is_heard: false)
  tab.click("Take out Lily pad")
  expect tab.is_visible("Take out Frogbit")
}

test "fry that hatch here still count if the same father's brood fails in another tab" {
  set_time_limit(400s)
  tab = open_tank()
  tab.click("Add Lily pad")
  bring_in_the_female(tab)
  wait(22s)
  store_family(tab, family_after([0]))
  wait_for_last_egg(tab)
  hatched = egg_counts(tab)[4]
  expect hatched > 0
  expect tab.texts(css(".prompt p"))[0].starts_with("{hatched} of 30 eggs hatched.")
  expect tab.is_visible("Meet his sons")
}

fn open_with_six_eggs() -> BrowserTab {
  tab = open_tank()
  tab.click("Add Lily pad")
  bring_in_the_female(tab)
  wait(5s)
  expect egg_counts(tab).sum() == 6
  tab
}

test "he goes on tending his eggs, whatever another tab does with a brood of his" {
  set_time_limit(120s)
  tab = open_with_six_eggs()
  for hatched in [some(0), none, some(25), some(30), none] {
    store_family(tab, family_after([hatched]))
    expect egg_counts(tab).sum() == 6
    expect tab.texts(css(".prompt > *"))
      == ["She's laying. He has to catch each egg and tuck it into a bubble."]
  }
}

test "no other father is left with his eggs, even one who builds just as he does" {
  set_time_limit(120s)
  tab = open_with_six_eggs()
  successor = json.encode(family_after([25, each(some(0), none)]))
  tab.store(:local, "family", successor.replace("huge", "large").replace("twins", "mound"))
  expect father_shown(tab) == ["Tamarind", "generation 2"] and egg_counts(tab).sum() == 0
}

// The tab agrees to leave if it's asked.
fn asks_at_reload(tab: BrowserTab) -> Bool {
  before = tab.browser_messages().size
  tab.reload()
  tab.browser_messages()[before..] == ["Leave site?"]
}

test "the browser doesn't ask while he's building, but does as soon as she's brought in" {
  set_time_limit(120s)
  tab = open_tank()
  tab.click("Add Lily pad")
  expect becomes_true(1m, () => tab.is_enabled("Bring in the female"))
  expect not asks_at_reload(tab)
  bring_in_the_female(tab)
  expect egg_counts(tab).sum() == 0 and asks_at_reload(tab)
  expect tab.is_visible("Bring in the female") and not asks_at_reload(tab)
}

test "the browser asks while he's guarding, though another tab's brood is over" {
  set_time_limit(300s)
  tab = open_with_six_eggs()
  wait(20s)
  store_family(tab, family_after([25]))
  expect egg_counts(tab).sum() == 30 and asks_at_reload(tab)
  expect egg_counts(tab).sum() == 0 and not asks_at_reload(tab)
}

test "the browser asks before a page with eggs is closed or left" {
  set_time_limit(120s)
  tab = open_with_six_eggs()

  // A closed tab can't be questioned, so another reads what the browser showed.
  witness = open_blank_tab()
  if each(true, false) { tab.close() } else { tab.visit("/?elsewhere") }
  expect witness.browser_messages() == ["Leave site?"]
}

test "the browser doesn't ask once all thirty have hatched or been lost" {
  set_time_limit(400s)
  tab = open_with_six_eggs()
  wait_for_last_egg(tab)
  expect not asks_at_reload(tab)
}

test "the browser doesn't ask about eggs that went when another tab chose a son" {
  set_time_limit(120s)
  tab = open_with_six_eggs()
  store_family(tab, family_after([25, none]))
  expect not asks_at_reload(tab)
}
