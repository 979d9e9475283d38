import test_tabs { BrowserTab, becomes_true, css, wait }
import ../family { Fish }
import ../helpers { family_after, one_lily, shelter_of }
import ../logbook { entry_of }
import ../page_helpers {
  FixedSeed, bring_in_the_female, costs, egg_counts, father_shown, flow_shown, leaf_places,
  open_tank, open_with_entries, open_with_family, store_family, store_logbook, wait_for_last_egg,
}
import ../saves { old_shelter, open_old_save }
import ../seeds { Seeds }
import ../space { second }
import ../traits { Traits }
import ../twin { keep_ember_under_a_lily, run_ticks }

with test_tabs, Seeds = FixedSeed { seed: 1 }

// Reads an entry's words, without its table of costs. The newest entry is at position 1.
fn words(tab: BrowserTab, position: Int) -> List<Text> {
  tab.texts(css(".entry:nth-child({position}) :is(h3, b, p)"))
}

test "an empty logbook says what it's for" {
  tab = open_tank()
  expect tab.count(css(".entry")) == 0 and tab.has_text(css(".logbook"), "how its eggs were lost")
  store_logbook(tab, [entry_of([])])
  expect tab.count(css(".entry")) == 1 and tab.count(css(".purpose")) == 0
}

test "each entry shows its own father, losses, lesson and shelter, and the newest is first" {
  pico = Fish { name: "Pico", traits: Traits { size: :fine, site: :corner, shape: :twins } }
  falls = Reason.all.flat_map(reason => List.filled(Int(reason) + 1, (reason, 600)))
  shelter = shelter_of(:strong, [(:almond, 700), (:frogbit, 250)])
  tab = open_with_entries([
    entry_of([]),
    entry_of(
      falls,
      father: pico,
      generation: 7,
      while_hungry: 8,
      shelter: shelter,
      has_shelter_changed: true,
    ),
  ])

  expect words(tab, 1) == [
    "Pico generation 7, entry 2",
    "15 of 30 hatched",
    "Fine bubbles. Twin rafts in the far corner.",
    "He was hungry at 8 of 15 losses.",
    "Old age cost 5 eggs. He was hungry, so feed him sooner.",
    "Frogbit at 250 mm, Almond leaf at 700 mm. Filter: Strong. Changed during the brood",
  ]
  expect costs(tab, 1) == "Missed catches 1 Drips 2 The current 3 Stale water 4 Old age 5"
  expect words(tab, 2) == [
    "Ember generation 1, entry 1",
    "30 of 30 hatched",
    "Large bubbles. One tight mound in the middle.",
    "No leaves. Filter: Gentle.",
  ]
}

test "a brood gets its entry as it ends, and has just that one after a reload" {
  set_time_limit(600s)
  tab = open_tank()
  keep_ember_under_a_lily(tab)
  lesson = "The current cost 9 eggs. Frogbit to the left of the raft calms it."
  expect tab.texts(css(".prompt p")) == ["13 of 30 eggs hatched. {lesson}"]
  for _ in 0..2 {
    run_ticks(tab, 2 * second)
    expect tab.count(css(".entry")) == 1 and tab.count(css(".entry .mark")) == 17
    expect words(tab, 1) == [
      "Ember generation 1, entry 1",
      "13 of 30 hatched",
      "Large bubbles. One tight mound in the middle.",
      "He was hungry at 0 of 17 losses.",
      lesson,
      "Lily pad at 490 mm. Filter: Gentle.",
    ]
    expect costs(tab, 1) == "Missed catches 5 Drips 0 The current 9 Stale water 0 Old age 3"
    tab.reload()
  }
}

fn hatch_counts(tab: BrowserTab) -> List<Text> { tab.texts(css(".entry .hatched")) }

test "a smaller brood than another tab's gets its entry, and keeps it when the sons are given up" {
  set_time_limit(600s)
  tab = open_tank()
  tab.click("Add Lily pad")
  bring_in_the_female(tab)
  store_family(tab, family_after([25]))
  store_logbook(tab, [entry_of(List.filled(5, (:age, 490)))])
  wait_for_last_egg(tab)
  listed = ["{egg_counts(tab)[4]} of 30 hatched", "25 of 30 hatched"]
  other = open_tank()
  expect egg_counts(tab)[4] < 25 and hatch_counts(tab) == listed and hatch_counts(other) == listed

  other.click("Meet his sons")
  expect other.count(css(".sons article")) == 3
  other.click("Let Ember try again")
  other.click("Give up")
  expect hatch_counts(tab) == listed and hatch_counts(other) == listed

  other.close()
  bring_in_the_female(tab)
  wait(22s)
  expect egg_counts(tab).sum() == 30
  tab.reload()
  wait(1s)
  expect hatch_counts(tab) == listed
}

test "two broods that end alike in the same frame get an entry each" {
  set_time_limit(900s)
  tabs = [open_tank(), open_tank()]
  tabs[0].click("Add Lily pad")
  expect becomes_true(1m, () => tabs[0].is_enabled("Bring in the female"))
  for tab in tabs { tab.click("Bring in the female") }
  wait_for_last_egg(tabs[0])
  hatched = "{egg_counts(tabs[0])[4]} of 30 hatched"
  for tab in tabs { expect hatch_counts(tab) == [hatched, hatched] }

  expect costs(tabs[0], 1) == costs(tabs[0], 2)
}

test "a tab that's behind keeps the entries that it missed, and credits the father in its own tank" {
  set_time_limit(600s)
  tab = open_with_family(family_after([25, none]))
  tab.click("Add Lily pad")
  bring_in_the_female(tab)
  store_family(tab, family_after([25, 25, none]), is_heard: false)
  store_logbook(tab, [entry_of([])], is_heard: false)
  while father_shown(tab)[0] == "Tamarind" { wait(3s) }
  expect tab.texts(css(".entry h3"))
    == ["Tamarind generation 2, entry 2", "Ember generation 1, entry 1"]
}

test "the fifty-first brood pushes out the first" {
  set_time_limit(600s)
  tab = open_old_save()
  store_logbook(tab, List.filled(50, entry_of([])))
  for control in ["Meet his sons", "Raise Clove"] { tab.click(control) }
  bring_in_the_female(tab)
  wait_for_last_egg(tab)
  titles = tab.texts(css(".entry h3"))
  expect titles.size == 50 and titles[0] == "Clove generation 4, entry 51"
  expect titles[49] == "Ember generation 1, entry 2"
}

fn use_button(position: Int) -> Text { css(".entry:nth-child({position}) button") }

// Reads all that's shown of the brood, the family and the logbook.
fn all_but_the_shelter(tab: BrowserTab) -> List<Text> {
  tab.texts(css(".father, .eggs, .logbook")) + [tab.name_of(css("#tank"))]
}

test "using an entry's shelter during a brood replaces the leaves and the filter, and nothing else" {
  set_time_limit(300s)
  tab = open_with_entries([entry_of([(:age, 490)], shelter: one_lily), entry_of([])])
  for _ in 0..3 { tab.click("Add Frogbit") }
  bring_in_the_female(tab)
  tab.click("Strong")
  wait(9s)
  other = open_tank()
  (before, saved) = (all_but_the_shelter(tab), tab.stored(:local, "logbook"))
  tab.click(use_button(2))
  for either in [tab, other] {
    expect leaf_places(either) == ["Lily pad 490"] and flow_shown(either) == ["Gentle"]
  }

  expect all_but_the_shelter(tab) == before and egg_counts(tab).sum() == 12
  expect tab.is_visible("Now in the tank: Lily pad at 490 mm. Filter: Gentle.")

  // The leaf in the tank is its own, so moving it leaves the entry's where it was.
  tab.press_in(css(".leaf [role=slider]"), "left")
  expect all_but_the_shelter(tab) == before and tab.stored(:local, "logbook") == saved
  other.reload()
  expect leaf_places(other) == ["Lily pad 480"]
}

test "a bare shelter clears the tank, even of leaves that this tab hasn't heard about" {
  tab = open_with_entries([entry_of([])])
  tab.store(:local, "shelter", old_shelter, is_heard: each(true, false))
  tab.click("Use this shelter")
  tab.reload()
  expect leaf_places(tab) == [] and flow_shown(tab) == ["Gentle"]
}

test "a hold on a leaf doesn't move another that an entry's shelter puts in its place" {
  tab = open_with_entries([entry_of([], shelter: shelter_of(:gentle, [(:lily, 300)]))])
  tab.click("Add Frogbit")
  tab.finger_down(css(".leaf [role=slider]"), 10.0, 30.0)
  tab.fire_event("Use this shelter", "click")
  tab.finger_move(css(".glass"), 600.0, 100.0)
  tab.finger_up()
  expect leaf_places(tab) == ["Lily pad 300"]
}

// Each entry is as wordy as can be, and has its first leaf 10 mm further on than the one before.
fn crowded_entries(count: Size) -> List<Entry> {
  father = Fish { name: "Tamarind", traits: Traits { size: :medium, site: :corner, shape: :mound } }
  List.filled_by(count, i => {
    falls = List.filled_by(30, egg => (Reason.all[max(egg - 25, 0)], 894 - egg * 30))
    shelter = shelter_of(:steady, [(:almond, 200 + i * 10), (:almond, 800), (:almond, 820)])
    entry_of(
      falls,
      father: father,
      generation: 100 + i,
      shelter: shelter,
      has_shelter_changed: true,
    )
  })
}

test "a full logbook works by keyboard, and the focus stays with its entry when a newer one comes" {
  set_time_limit(300s)
  tab = open_with_entries(crowded_entries(50))
  tab.focus("Feed him a pinch")
  for _ in 0..3 { tab.press("tab") }
  tab.press("enter")
  expect tab.is_focused(use_button(3)) and leaf_places(tab)[0] == "Almond leaf 670"
  store_logbook(tab, crowded_entries(51))
  for _ in 0..46 { tab.press("tab") }
  tab.press("space")
  expect tab.is_focused(use_button(50)) and leaf_places(tab)[0] == "Almond leaf 210"
}

test "a full logbook fits any window" {
  set_time_limit(300s)
  tab = open_with_entries(crowded_entries(50))

  // An entry is only laid out if it's in sight or has the focus.
  tab.focus(use_button(1))
  for width in [320, 390, 700, 961, 1920] {
    tab.resize(width, 800)
    expect not tab.overflows_horizontally(css("html"))
    expect not tab.overflows_horizontally(css(".entry:first-child"))
  }
}
