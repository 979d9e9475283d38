import json
import test_tabs { BrowserTab, TestColor, css, wait }
import ../helpers { family_after }
import ../logbook { entry_of }
import ../page_helpers {
  bring_in_the_female, egg_counts, father_shown, is_stored, open_tank, open_with_family,
  store_family, store_logbook,
}
import ../traits { Site, Traits }

with test_tabs

test "a whole brood is raised, and a son takes over an empty nest" {
  set_time_limit(300s)
  tab = open_tank()
  for plant in ["Lily pad", "Frogbit"] { tab.click("Add {plant}") }
  bring_in_the_female(tab)
  wait(22s)
  while not tab.is_visible("Meet his sons") {
    expect egg_counts(tab).sum() == 30
    wait(3s)
  }

  [0, 0, 0, lost, hatched] = egg_counts(tab) else panic("an egg is still unsettled")
  expect tab.texts(css(".eggs small")) == ["30 laid, {lost} lost"]
  expect tab.count(css(".beads .lost")) == lost
  expect tab.texts(css(".prompt p"))[0].starts_with("{hatched} of 30 eggs hatched.")

  tab.click("Meet his sons")
  promised = tab.texts(css(".sons .description"))[0]
  tab.click("Raise Saffron")
  expect father_shown(tab) == ["Saffron", "generation 2"]
  expect tab.texts(css(".description")) == [promised] and egg_counts(tab).sum() == 0
  expect tab.texts(css(".forebears tbody :is(th, td):not(:empty)"))
    == ["Ember", "Large", "One tight mound in the middle", "1", "{hatched}"]
}

test "closing the choice of sons leaves it open for later" {
  tab = open_with_family(family_after([11]))
  tab.click("Meet his sons")
  tab.press("escape")
  tab.click("Meet his sons")
  expect tab.texts(css(".sons h3")) == ["Saffron", "Pico"]
  tab.click("Let Ember try again")
  tab.click("Give up")
  expect father_shown(tab) == ["Ember", "generation 1"] and tab.is_visible("Bring in the female")
}

const three_sons: List<Text> = ["Saffron", "Pico", "Tamarind"]

fn ask_to_try_again(tab: BrowserTab) {
  tab.click("Meet his sons")
  tab.click("Let {father_shown(tab)[0]} try again")
  expect is_asking(tab)
}

fn is_asking(tab: BrowserTab) -> Bool { tab.count(css("dialog.confirm")) > 0 }

test "the question names the father, and says whether he has one son or more" {
  (hatches, question) = each(
    ([some(10)], "Give up Ember's son?"),
    ([11], "Give up Ember's sons?"),
    ([25, 25], "Give up Tamarind's sons?"),
  )

  tab = open_with_family(family_after(hatches))
  ask_to_try_again(tab)
  expect tab.is_visible(question)
}

test "declining keeps the same sons on offer, and accepting gives him an empty tank" {
  set_time_limit(120s)
  tab = open_with_family(family_after([25]))
  wait(5s)
  saved = tab.stored(:local, "family")
  ask_to_try_again(tab)
  if each(true, false) { tab.click("Cancel") } else { tab.press("escape") }
  expect not is_asking(tab) and tab.texts(css(".sons h3")) == three_sons
  expect tab.stored(:local, "family") == saved
  expect tab.name_of(css("#tank")) != "A gourami under a raft of 0 bubbles"

  tab.reload()
  wait(5s)
  ask_to_try_again(tab)
  expect tab.texts(css(".sons h3")) == three_sons
  tab.click("Give up")
  expect father_shown(tab) == ["Ember", "generation 1"] and tab.is_visible("Bring in the female")
  expect tab.name_of(css("#tank")) == "A gourami under a raft of 0 bubbles"
  expect is_stored(tab, family_after([]))
}

test "after declining, the keeper can ask again or choose a son" {
  tab = open_with_family(family_after([25]))
  ask_to_try_again(tab)
  tab.press("escape")
  expect tab.is_focused("Let Ember try again")
  tab.click("Let Ember try again")
  tab.click("Cancel")
  tab.click("Raise Pico")
  expect father_shown(tab) == ["Pico", "generation 2"]
}

test "pressing Enter twice doesn't give up his sons" {
  tab = open_with_family(family_after([25]))
  tab.click("Meet his sons")
  tab.press_in("Let Ember try again", "enter")
  expect is_asking(tab)
  tab.press("enter")
  expect tab.texts(css(".sons h3")) == three_sons
}

test "a second Enter or Space on Meet his sons leaves every son on offer" {
  set_time_limit(120s)
  (hatched, sons) = each((25, three_sons), (10, ["Saffron"]))
  key = each("enter", "space")
  tab = open_with_family(family_after([hatched]))
  tab.press_in("Meet his sons", key)
  tab.press(key)
  expect father_shown(tab) == ["Ember", "generation 1"] and tab.texts(css(".sons h3")) == sons
  tab.reload()
  tab.click("Meet his sons")
  expect father_shown(tab) == ["Ember", "generation 1"] and tab.texts(css(".sons h3")) == sons
}

test "a keeper who tabs to a son's button raises him with one press" {
  tab = open_with_family(family_after([25]))
  tab.press_in("Meet his sons", "enter")
  for _ in 0..2 { tab.press("tab") }
  expect tab.is_focused("Raise Pico")
  tab.press("enter")
  expect father_shown(tab) == ["Pico", "generation 2"]
}

// This goes through the page's controls in their order, so it tries any that's added later too.
test "no control costs a son, a father or an entry, however often the keeper presses it" {
  set_time_limit(300s)
  keys: List<Text> = each(["enter", "enter", "space"], ["space", "space", "enter"])
  family = family_after([25, 25])
  tab = open_with_family(family)
  store_logbook(tab, [entry_of([])])
  logbook = tab.stored(:local, "logbook")
  var dialogs = List<Text>(), stops = 0
  while not tab.is_focused("Use this shelter") {
    tab.press("tab")
    for key in keys {
      tab.press(key)
      expect is_stored(tab, family) and tab.stored(:local, "logbook") == logbook
    }

    if tab.count(css("dialog")) > 0 {
      dialogs.push(tab.name_of(css("dialog")))
      tab.press("escape")
    }

    stops += 1
    expect stops < 40
  }

  expect dialogs == ["His sons", "Start a new line?"]
}

test "accepting doesn't give up a brood that another tab saved while the question was open" {
  tab = open_with_family(family_after([5]))
  ask_to_try_again(tab)
  larger = family_after([25])
  store_family(tab, larger, is_heard: each(true, false))
  tab.click("Give up")
  expect is_stored(tab, larger) and tab.texts(css(".sons h3")) == three_sons
}

test "the question goes if another tab settles it, so it can't be taken for the next brood's" {
  first = open_with_family(family_after([5]))
  second = open_tank()
  for tab in [first, second] { ask_to_try_again(tab) }
  if each(true, false) {
    first.click("Give up")
  } else {
    first.click("Cancel")
    first.click("Raise Saffron")
  }

  expect not is_asking(second) and second.is_visible("Bring in the female")
}

// Reads a row of pixels across the top of the first son's raft.
fn first_raft(tab: BrowserTab) -> List<TestColor> {
  List.filled_by(12, i => tab.color_at(css(".sons article:first-child canvas"), F64(i * 20), 24.0))
}

test "the sons' portraits follow a better brood that ends while the keeper is choosing" {
  tab = open_with_family(family_after([5]))
  tab.click("Meet his sons")
  before = first_raft(tab)
  store_family(tab, family_after([25]))
  after = first_raft(tab)
  tab.reload()
  tab.click("Meet his sons")
  expect after == first_raft(tab) and after != before
}

// The lower part of a portrait is the whole tank, 900 mm across, with its surface at four fifths of
// the portrait's height.
fn shows_raft(tab: BrowserTab, son: Int, x: Int) -> Bool {
  portrait = css(".sons article:nth-child({son + 1}) canvas")
  box = tab.bounding_box(portrait)
  tab.color_at(portrait, box.width * F64(x) / 900.0, box.height * 0.8 + 1.0).r > 70
}

test "a son's portrait shows where in the tank he builds" {
  tab = open_tank()
  sons = Site.all.map(site => {
    Fish { name: site.name, traits: Traits { size: :huge, site, shape: :mound } }
  })

  (father, brood) = (json.encode(family_after([]).father), json.encode(Brood { hatched: 25, sons }))
  tab.store(:local, "family", "\{\"father\":{father},\"brood\":{brood}}")
  tab.click("Meet his sons")
  for son, site in [290, 490, 700] {
    expect [190, 290, 390, 490, 600, 700, 800].filter(x => shows_raft(tab, son, x)) == [site]
  }
}

test "a father with no fry gets another try" {
  tab = open_with_family(family_after([0]))
  tab.click("Let him try again")
  expect father_shown(tab) == ["Ember", "generation 1"] and tab.is_visible("Bring in the female")
}

test "when two tabs are choosing a son, both follow the first choice" {
  first = open_with_family(family_after([25]))
  second = open_tank()
  wait(5s)
  for tab in [first, second] { tab.click("Meet his sons") }
  first.click("Raise Pico")
  expect father_shown(second) == ["Pico", "generation 2"] and second.count(css(".sons")) == 0
  expect second.name_of(css("#tank")) == "A gourami under a raft of 0 bubbles"
}

test "a tab that slept through a whole generation wakes with the new father in its tank" {
  tab = open_with_family(family_after([25]))
  store_family(tab, family_after([25, 5]))
  expect father_shown(tab) == ["Tamarind", "generation 2"]
  expect tab.has_text(css(".father"), "Huge bubbles")
}

test "a son still takes over when nothing can be saved" {
  tab = open_with_family(family_after([25]))
  tab.set_storage_full(true)
  tab.click("Meet his sons")
  tab.click("Raise Pico")
  expect father_shown(tab) == ["Pico", "generation 2"]
}
