import ./tracing { snapshot }

test "a stop takes in its first minute but not its last, and is cut off with the period" {
  filler: List<Span> = [Span { start: 1, end: 3, reason: :fault }]
  capper: List<Span> = [
    Span { start: 0, end: 2, reason: :no_room },
    Span { start: 2, end: 90, reason: :no_bottles },
  ]

  expected = [".R.", "FR.", "FB.", ".B."]
  expect snapshots([filler, capper, []], Frozen.of([]), 0, 4)
    == List.filled_by(4, i => snapshot(expected[i], minute: i))
}

test "a wait is cut where a nearer fault takes over, and where the faults end" {
  minutes = ["...", "F.B", "F.B", "FFB", "F.B", "..B", "..B"].map(it => snapshot(it))
  expect stretches(minutes, 2, 1, 7) == [
    Stretch { start: 1, end: 3, culprit: 0 },
    Stretch { start: 3, end: 4, culprit: 1 },
    Stretch { start: 4, end: 5, culprit: 0 },
    Stretch { start: 5, end: 7, culprit: none },
  ]
  expect stretches(minutes, 2, 7, 7).is_empty()
  expect minutes_in_fault(minutes, 0) == 4
}

test "a tie goes to the longer fault, and then to the line's order" {
  expect ranking([0, 5, 9, 5, 0], [0, 1, 2, 60, 0]) == [2, 3, 1, 0, 4]
  expect ranking([], []).is_empty()
}
