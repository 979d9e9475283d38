// What's saved opens again whole, even if an earlier release wrote it. What's damaged starts
// afresh.
import test_tabs { BrowserTab, css }
import ./helpers { family_after }
import ./logbook { entry_of }
import ./page_helpers {
  costs, father_shown, flow_shown, leaf_places, open_tank, open_with_family, store_logbook,
}

with test_tabs

test "a reload keeps the family, the leaves and the filter" {
  tab = open_with_family(family_after([25]))
  tab.click("Add Frogbit")
  tab.click("Steady")
  tab.reload()
  tab.click("Meet his sons")
  tab.click("Raise Tamarind")
  tab.reload()
  expect father_shown(tab) == ["Tamarind", "generation 2"]
  expect tab.has_text(css(".father"), "Huge bubbles that hold 4 eggs each")
  expect tab.is_visible("Take out Frogbit")
  expect flow_shown(tab) == ["Steady"]
}

// The page saved these before it had a logbook.
const old_family = """
  \{"forebears":[
  \{"fish":\{"name":"Ember","traits":\{"size":"large","site":"middle","shape":"mound"}},"hatched":25},
  \{"fish":\{"name":"Tamarind","traits":\{"size":"huge","site":"middle","shape":"twins"}},"hatched":25}
  ],"father":\{"name":"Basil","traits":\{"size":"huge","site":"middle","shape":"sheet"}},
  "brood":\{"hatched":25,"sons":[
  \{"name":"Cinder","traits":\{"size":"large","site":"corner","shape":"sheet"}},
  \{"name":"Otto","traits":\{"size":"huge","site":"filter","shape":"sheet"}},
  \{"name":"Clove","traits":\{"size":"huge","site":"middle","shape":"twins"}}]}}
  """

pub const old_shelter =
  `{"leaves":[{"plant":"lily","x":42000},{"plant":"lily","x":56000}],"flow":"steady"}`

pub fn open_old_save() -> BrowserTab {
  tab = open_tank()
  tab.store(:local, "family", old_family)
  tab.store(:local, "shelter", old_shelter)
  tab.reload()
  tab
}

test "a save from before the logbook opens whole, with an empty one" {
  tab = open_old_save()
  expect father_shown(tab) == ["Basil", "generation 3"]
    and tab.count(css(".forebears tbody tr")) == 2
  expect leaf_places(tab) == ["Lily pad 420", "Lily pad 560"]
  expect tab.count(css(".entry")) == 0 and tab.is_visible(css(".purpose"))
  tab.click("Meet his sons")
  expect tab.texts(css(".sons h3")) == ["Cinder", "Otto", "Clove"]
}

// The page saved this before it told one line from another.
const old_logbook = """
  \{"entries":[
  \{"father":\{"name":"Basil","traits":\{"size":"huge","site":"middle","shape":"sheet"}},
  "generation":3,"hatched":28,
  "losses":\{"falls":[\{"reason":"missed","x":49000},\{"reason":"drip","x":52000}],"while_hungry":0},
  "shelter":\{"leaves":[\{"plant":"lily","x":42000}],"flow":"steady"},"has_shelter_changed":false},
  \{"father":\{"name":"Ember","traits":\{"size":"large","site":"middle","shape":"mound"}},
  "generation":1,"hatched":30,"losses":\{"falls":[],"while_hungry":0},
  "shelter":\{"leaves":[],"flow":"gentle"},"has_shelter_changed":true}
  ],"written":2}
  """

test "a save from before lines were told apart keeps its entries, and its line goes on" {
  tab = open_old_save()
  tab.store(:local, "logbook", old_logbook)
  tab.reload()
  titles: List<Text> = ["Basil generation 3, entry 2", "Ember generation 1, entry 1"]
  expect tab.texts(css(".entry h3")) == titles
  expect costs(tab, 1) == "Missed catches 1 Drips 1 The current 0 Stale water 0 Old age 0"
  expect tab.texts(css(".lesson")) == [
    "Missed catches cost 1 egg. Mending and calls keep him from new eggs. A young, sheltered raft needs least mending, but even then a few may get past him.",
  ]
  for control in ["Meet his sons", "Raise Otto"] { tab.click(control) }
  tab.reload()
  expect father_shown(tab) == ["Otto", "generation 4"] and tab.texts(css(".entry h3")) == titles
  expect tab.count(css(".forebears tbody tr")) == 3
}

test "a damaged save gives a new tank" {
  tab = open_tank()
  tab.store(:local, "family", `{"father": 7}`)
  tab.store(:local, "shelter", `{"leaves": [{"plant": "lily", "x": -5}]}`)
  tab.reload()
  expect father_shown(tab) == ["Ember", "generation 1"] and tab.count(css(".leaf")) == 0
}

test "a damaged family starts afresh without a word, and costs the logbook and the leaves nothing" {
  tab = open_with_family(family_after([25, 25, none]))
  store_logbook(tab, [entry_of([]), entry_of([], generation: 2)])
  tab.click("Add Lily pad")
  expect father_shown(tab)[1] == "generation 3" and tab.count(css(".forebears")) == 1
  tab.store(:local, "family", `{"father": 7}`)
  tab.reload()
  expect father_shown(tab) == ["Ember", "generation 1"]
  expect tab.count(css(".forebears, dialog")) == 0
  expect tab.count(css(".entry")) == 2 and leaf_places(tab) == ["Lily pad 490"]
}

test "a damaged logbook opens empty, and costs the family nothing" {
  tab = open_old_save()
  tab.store(:local, "logbook", `{"entries": [7]}`)
  tab.reload()
  expect father_shown(tab) == ["Basil", "generation 3"] and tab.is_visible(css(".purpose"))
}
