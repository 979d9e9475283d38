import ./helpers { shelter_of }

const bare = shelter_of(:gentle, [])
const roof = shelter_of(:gentle, [(:lily, 490)])
const moved = shelter_of(:gentle, [(:lily, 500)])

fn stood(shelters: [(Shelter, Int)]) -> Stints {
  var stints = Stints()
  for (shelter, ticks) in shelters {
    for _ in 0..ticks { stints.tick(shelter) }
  }

  stints
}

test "the shelter that stood longest is the later in a tie" {
  expect stood([]).longest() is none
  expect stood([(bare, 5), (roof, 4), (moved, 1)]).longest() == bare
  expect stood([(bare, 5), (roof, 5), (moved, 1)]).longest() == roof
}

test "a shelter that comes back starts again, and still counts as a change" {
  expect stood([(roof, 4), (moved, 5), (roof, 4)]).longest() == moved
  expect stood([(roof, 4), (moved, 1), (roof, 4)]).has_changed()
  expect not stood([(roof, 9)]).has_changed()
}

test "the same leaves in the same places are no change, whichever was floated first" {
  pair = shelter_of(:gentle, [(:lily, 300), (:almond, 600)])
  expect not stood([(pair, 1), (shelter_of(:gentle, [(:almond, 600), (:lily, 300)]), 1)])
    .has_changed()
  other = each(
    shelter_of(:gentle, [(:almond, 300), (:lily, 600)]),
    shelter_of(:gentle, [(:lily, 300), (:lily, 300)]),
    shelter_of(:gentle, [(:lily, 300), (:almond, 600), (:almond, 600)]),
    shelter_of(:steady, [(:lily, 300), (:almond, 600)]),
  )

  expect stood([(pair, 1), (other, 1)]).has_changed()
  expect stood([(other, 1), (pair, 1)]).has_changed()
}
