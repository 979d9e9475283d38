import json
import ./family { Family }
import ./helpers { embers_tank, one_lily, raised_under_a_lily }
import ./losses { Fall, Reason }
import ./space { mm }

const ember = Family().father

// The costs are in the order of Reason.
test "an entry says how many hatched, what each reason cost, and how often he was hungry" {
  (seed, feeds, court_from, hatched, costs, while_hungry) =
    each((1, true, 0, 13, [5, 0, 9, 0, 3], 0), (1, false, 35, 3, [11, 0, 0, 16, 0], 27))

  entry = Entry.of(raised_under_a_lily(seed, feeds: feeds, court_from: court_from), Family().sire())
    else panic("the brood is over")
  expect entry.hatched == hatched and Reason.all.map(reason => entry.losses.cost(reason)) == costs
  expect entry.losses.while_hungry == while_hungry
  expect entry.shelter == one_lily and not entry.has_shelter_changed
  expect json.try_decode<Entry>(json.encode(entry)) == entry
}

test "an entry counts both of the reasons that tie" {
  entry = Entry.of(raised_under_a_lily(3), Family().sire()) else panic("the brood is over")
  expect entry.hatched == 16
  expect Reason.all.map(reason => entry.losses.cost(reason)) == [6, 0, 2, 0, 6]
}

test "a brood has no entry until its last egg has hatched or been lost" {
  var tank = embers_tank(1)
  while tank.stage() != :finished {
    expect Entry.of(tank, Family().sire()) is none
    tank.court()
    tank.tick(Shelter())
  }

  expect Entry.of(tank, Family().sire()) is not none
}

// Makes an entry for a test of the logbook or the page. Each fall is a reason, and a distance from
// the left glass in millimeters.
pub fn entry_of(
  falls: [(Reason, Int)],
  father: Fish = ember,
  generation: Int = 1,
  while_hungry: Int = 0,
  shelter: Shelter = Shelter(),
  has_shelter_changed: Bool = false,
) -> Entry {
  losses = Losses { falls: falls.map(((reason, x)) => Fall { reason, x: x * mm }), while_hungry }
  Entry { father, generation, hatched: clutch - falls.size, losses, shelter, has_shelter_changed }
}

// The entries are given oldest first.
pub fn logbook_of(entries: [Entry]) -> Logbook {
  var logbook = Logbook()
  for entry in entries { logbook.add(entry, 0) }
  logbook
}

test "the logbook keeps the newest fifty, newest first" {
  (count, oldest) = each((1, 1), (50, 1), (51, 2), (120, 71))
  logbook = logbook_of(List.filled_by(count, i => entry_of([], generation: i + 1)))
  expected = List.filled_by(count - oldest + 1, i => count - i)
  expect logbook.entries.map(entry => entry.generation) == expected
  expect List.filled_by(expected.size, i => logbook.number_at(i)) == expected
}

test "two broods that end just alike get an entry each" {
  expect logbook_of([entry_of([]), entry_of([])]).entries.size == 2
}

test "a logbook goes on under a family that couldn't be read, until the next new line" {
  var logbook = Logbook(line: 3)
  logbook.add(entry_of([]), 3)
  expect logbook.as_seen_from(0).entries.size == 1
  logbook.add(entry_of([]), 0)
  expect logbook.as_seen_from(0).entries.size == 2 and logbook.as_seen_from(1) == Logbook(line: 1)
}

test "a saved entry whose eggs don't add up to thirty isn't read" {
  saved = json.encode(entry_of([(:drip, 400)]))
  expect json.try_decode<Entry>(saved) is not none
  expect json.try_decode<Entry>(saved.replace(`"hatched":29`, `"hatched":30`)) is none
}
