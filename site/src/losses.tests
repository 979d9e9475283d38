fn lesson_of(reasons: [Reason], while_hungry: Int = 0) -> Text? {
  Losses { falls: reasons.map(reason => Fall { reason, x: 0 }), while_hungry }.lesson()
}

test "each reason has its cure, and with no losses there's no lesson" {
  expect lesson_of([]) is none
  expect Reason.all.filter_map(reason => lesson_of([reason])) == [
    "Missed catches cost 1 egg. Mending and calls keep him from new eggs. A young, sheltered raft needs least mending, but even then a few may get past him.",
    "Drips cost 1 egg. A lily pad over the raft keeps them off.",
    "The current cost 1 egg. Frogbit to the left of the raft calms it.",
    "Stale water cost 1 egg. A stronger filter and fewer leftovers keep it fresh.",
    "Old age cost 1 egg. An almond leaf makes bubbles last.",
  ]
}

test "the lesson names the reason that cost most, or the earlier in a tie, whichever fell first" {
  (earlier, later) = each(
    (Reason.missed, Reason.drip),
    (:drip, :current),
    (:current, :stale_water),
    (:stale_water, :age),
  )

  expect lesson_of([later, earlier]) == lesson_of([earlier])
  expect lesson_of([earlier, later]) == lesson_of([earlier])
  expect lesson_of([later, earlier, later]) == lesson_of([later, later])
}

test "the cure is food only if he was hungry at more than half of all the losses" {
  drips = List.filled(4, Reason.drip)
  roof = "Drips cost 4 eggs. A lily pad over the raft keeps them off."
  expect lesson_of(drips, while_hungry: 2) == roof
  expect lesson_of(drips, while_hungry: 3)
    == "Drips cost 4 eggs. He was hungry, so feed him sooner."
  expect lesson_of(drips + [:age], while_hungry: 3) == lesson_of(drips, while_hungry: 3)
  expect lesson_of(drips + [:age, :age], while_hungry: 3) == roof
}
