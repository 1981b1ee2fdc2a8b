// Reads a minute such as "RFB.", where F is a fault, B is no bottles and R is no room.
pub fn snapshot(letters: Str, minute: Int = 0) -> Snapshot {
  Snapshot {
    minute,
    machines: letters.bytes.map(letter => reason_for(letter)),
    gaps: Frozen.of([]),
  }
}

table reason_for(letter: u8) -> Reason? {
  'F'  => :fault
  'B'  => :no_bottles
  'R'  => :no_room
  else => none
}

fn tally_of(minutes: [Str]) -> (List<Int>, Int) {
  total = tally(minutes.map(minute => snapshot(minute)), minutes[0].size)
  (copy total.caused, total.unexplained)
}

test "one fault is charged for the waiting on both sides of it" {
  expect tally_of(["RRFBB", "RRFB."]) == ([0, 0, 7, 0, 0], 0)
}

test "of two faults, the nearer one is charged" {
  expect tally_of(["FBFBB"]) == ([1, 0, 2, 0, 0], 0)
  expect tally_of(["RRFRF"]) == ([0, 0, 2, 0, 1], 0)
}

test "a fault in the wrong direction explains nothing, however near it is" {
  expect tally_of(["BFR"]) == ([0, 0, 0], 2)
  expect tally_of(["F.BF"]) == ([1, 0, 0, 0], 0)
}

test "a fault in another minute explains nothing" {
  expect tally_of(["F.", ".B", "F."]) == ([0, 0], 1)
}

test "the trace passes machines that are running, or waiting the other way" {
  expect tally_of(["F.RB"]) == ([1, 0, 0, 0], 1)
}

test "machines that only wait for each other are unexplained" {
  expect tally_of(["RB"]) == ([0, 0], 2)
}

// Bottles take 2 minutes between machines, and the faults of the first two ended at minute 10.
fn after_two_faults(letters: Str, minute: Int) -> Snapshot {
  gaps: List<Gaps> = [Gaps(4, [10]), Gaps(2, [10]), Gaps(0, [])]
  Snapshot { ..snapshot(letters, minute: minute), gaps: Frozen.of(gaps) }
}

test "of two gaps, the nearer is charged until it has passed" {
  expect [10, 11, 12, 13, 14].map(minute => after_two_faults("..B", minute).culprit(2))
    == [1, 1, 0, 0, none]
}

test "a fault comes before a nearer gap, and no gap explains a wait with no room" {
  expect after_two_faults("F.B", 10).culprit(2) == 0
  expect after_two_faults("R.R", 10).culprit(each(0, 2)) is none
}

test "a gap is on the line from its fault's end until it has left" {
  gaps = Gaps(3, [104, 103, 98, 200])
  expect List.filled_by(8, i => gaps.latest(100 + i)) == [98, none, none, 103, 104, 104, 104, none]
}

expect tally([], 2) == Tally { caused: [0, 0], unexplained: 0 }
