import test_tabs { BrowserTab, css, wait }
import ../helpers { family_after }
import ../page_helpers {
  FixedSeed, bring_in_the_female, click_in_tank, gauge, open_tank, open_with_family,
  wait_for_last_egg,
}
import ../seeds { Seeds }
import ../twin { keep_ember_under_a_lily }

with test_tabs

fn line(tab: BrowserTab) -> Text { tab.texts(css(".prompt p")).join(" ") }

test "the advice follows the raft, his hunger and the water" {
  set_time_limit(120s)
  tab = open_tank()
  for control in ["Add Lily pad", "Off"] { tab.click(control) }
  expect tab.has_text(css(".prompt"), "He's blowing a raft")
  wait(25s)
  expect tab.has_text(css(".prompt"), "His raft will do")
  wait(27s)
  expect tab.has_text(css(".prompt"), "He's hungry")
  tab.click("Feed him a pinch")
  expect tab.has_text(css(".prompt"), "The water is stale")
}

// Calls him from one side of the tank to the other, every two seconds.
fn lead_about(tab: BrowserTab, time: Duration) {
  for i in 0..time.ms() / 2000 {
    click_in_tank(tab, if i % 2 == 0 { 850 } else { 50 }, 300)
    wait(2s)
  }
}

test "the line doesn't say that his raft keeps breaking when he has blown nothing" {
  set_time_limit(180s)
  tab = open_tank()
  for control in ["Add Lily pad", "Off"] { tab.click(control) }
  for time in [22s, 18s] {
    lead_about(tab, time)
    expect tab.name_of(css("#tank")) == "A gourami under a raft of 0 bubbles"
    expect line(tab) == "He's blowing a raft for his eggs. Float some leaves to shelter it."
  }
}

test "when his raft does keep breaking, the line asks for less current only if there is some" {
  set_time_limit(180s)
  tab = open_tank()
  tab.click("Off")
  wait(12s)
  lead_about(tab, 20s)
  expect tab.is_disabled("Bring in the female")
  expect line(tab) == "His raft keeps breaking. Try a leaf."
  tab.click("Gentle")
  expect line(tab) == "His raft keeps breaking. Try a leaf, or less current."
}

test "the line says to turn the filter up only while it's Off or Gentle" {
  set_time_limit(300s)
  tab = open_tank()
  tab.click("Off")
  wait(112s)
  expect gauge(tab, "Fresh water") == "0%"
  tab.click("Feed him a pinch")
  for flow in ["Off", "Gentle"] {
    tab.click(flow)
    expect line(tab) == "The water is stale. Turn the filter up, or feed him less."
  }

  for flow in ["Steady", "Strong"] {
    tab.click(flow)
    expect line(tab)
      == "The water is stale, and the filter is clearing it. Leftovers will slow that."
  }
}

test "after a brood in which nobody fed him, the line gives that lesson"
    with Seeds = FixedSeed { seed: 109_134_328 } {
  set_time_limit(400s)
  tab = open_tank()
  tab.click("Add Lily pad")
  bring_in_the_female(tab)
  wait_for_last_egg(tab)
  expect tab.texts(css(".prompt p"))
    == ["4 of 30 eggs hatched. Stale water cost 14 eggs. He was hungry, so feed him sooner."]
}

test "a result that isn't this tank's says so" {
  tab = open_with_family(family_after([25]))
  expect tab.texts(css(".prompt p")) == ["In an earlier brood, 25 of 30 eggs hatched."]
}

fn prompt_heights(tab: BrowserTab) -> List<F64> {
  [320, 360, 480, 390].map(width => {
    tab.resize(width, 800)
    expect not tab.overflows_horizontally(css("html, .prompt, .prompt p, .entry"))
    tab.bounding_box(css(".prompt")).height
  })
}

test "the longest lesson fits a phone, and doesn't move the tools"
    with Seeds = FixedSeed { seed: 3 } {
  set_time_limit(600s)
  tab = open_tank()
  heights = prompt_heights(tab)
  keep_ember_under_a_lily(tab)
  lesson = "Missed catches cost 6 eggs. Mending and calls keep him from new eggs. A young, sheltered raft needs least mending, but even then a few may get past him."
  expect tab.texts(css(".prompt p")) == ["16 of 30 eggs hatched. {lesson}"]
  tab.focus("Use this shelter")
  expect tab.texts(css(".lesson")) == [lesson] and prompt_heights(tab) == heights
}
