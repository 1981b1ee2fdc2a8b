// The rule that charges each waiting minute to a machine. A machine is known here by its place in
// the line, where 0 is the first. Bottles flow toward higher places.
import ../share/minutes { Minute }

pub type Reason = fault | no_bottles | no_room

// The gaps that one machine's faults leave on the conveyor. Each sets out at one of `fault_ends`,
// and takes `to_end` minutes to reach the line's last machine, as bottles do.
pub type Gaps { pub readonly to_end: Size, pub readonly fault_ends: List<Minute> }
  claim every later in 0..@fault_ends.size {
    every earlier in 0..later { @fault_ends[earlier] <= @fault_ends[later] }
  }

pub fn Gaps.new(to_end: Size, fault_ends: [Minute]) -> Gaps {
  claim result.to_end == to_end
  claim every end: Minute { result.fault_ends.has(end) == fault_ends.has(end) }

  Gaps { to_end, fault_ends: fault_ends.sorted() }
}

// When the machine's latest fault ended, if any of its gaps is on the line in this minute.
pub fn Gaps.latest(self, minute: Int) -> Minute? {
  claim match result {
    some(latest) => @fault_ends.has(latest)
      and latest <= minute < latest + @to_end
      and every end in @fault_ends { end <= latest or minute < end }
    none => every end in @fault_ends { minute < end or end + @to_end <= minute }
  }

  if @to_end == 0 { return none }
  latest = try @fault_ends[..@fault_ends.partition_point(end => end <= minute)].last()
  if minute < latest + @to_end { latest } else { none }
}

// Why each machine was stopped during one minute, or none for one that was running. All of a
// period's minutes share each machine's `gaps`.
pub data Snapshot { minute: Int, machines: List<Reason?>, gaps: Frozen<List<Gaps>> }

pub fn Snapshot.has_fault(self, place: Int) -> Bool {
  claim result == (0 <= place < @machines.size and @machines[place] == some(:fault))

  @machines.get(place) is some(some(:fault))
}

pub fn Snapshot.is_waiting(self, place: Int) -> Bool {
  claim result == (0 <= place < @machines.size and @machines[place] is some(:no_bottles | :no_room))

  @machines.get(place) is some(some(:no_bottles | :no_room))
}

// Whether the gap from one machine's latest fault is still arriving at the machine at `place`.
pub fn Snapshot.is_arriving(self, source: Int, place: Int) -> Bool {
  0 <= source < place < @gaps.size
    and @gaps[source].latest(@minute) is some(end)
    and @minute < end + @gaps[source].to_end - @gaps[place].to_end
}

// Returns the machine whose fault kept this one waiting. It's none if this one wasn't waiting, or
// if its wait is unexplained.
pub fn Snapshot.culprit(self, place: Size) -> Size? {
  require place < @machines.size

  // With no bottles coming, it's the nearest fault upstream, or else the nearest gap that's
  // arriving.
  spec is_upstream_clear = every upstream in 0..place { not @has_fault(upstream) }
  claim if @machines[place] == some(:no_bottles) and not is_upstream_clear {
    result is some(found)
      and found < place
      and @has_fault(found)
      and every between in found + 1..place { not @has_fault(between) }
  }

  claim if @machines[place] == some(:no_bottles) and is_upstream_clear {
    match result {
      some(found) => @is_arriving(found, place)
        and every between in found + 1..place { not @is_arriving(between, place) }
      none => every upstream in 0..place { not @is_arriving(upstream, place) }
    }
  }

  // With no room, it's the nearest fault downstream, if there's any.
  claim if @machines[place] == some(:no_room) {
    match result {
      some(found) => found > place
        and @has_fault(found)
        and every between in place + 1..found { not @has_fault(between) }
      none => every downstream in place + 1..@machines.size { not @has_fault(downstream) }
    }
  }

  // Nobody is blamed without a fault or a gap, for their own wait, or for a machine that wasn't
  // waiting.
  claim if result is some(found) {
    (@has_fault(found) or @is_arriving(found, place)) and found != place and @is_waiting(place)
  }

  match @machines[place] {
    some(:no_bottles) => {
      for upstream in reverse 0..place {
        if @has_fault(upstream) { return upstream }
      }

      for upstream in reverse 0..place {
        if @is_arriving(upstream, place) { return upstream }
      }
    }
    some(:no_room) => {
      for downstream in place + 1..@machines.size {
        if @has_fault(downstream) { return downstream }
      }
    }
    else => {}
  }

  none
}

// When a culprit's fault ended, if it's only its gap that is to blame.
pub fn Snapshot.fault_ended(self, culprit: Size?) -> Minute? {
  place = try culprit
  if @has_fault(place) { none } else { @gaps.get(place)?.latest(@minute) }
}

// The places of the machines that are waiting because of this one's fault, or of its gap.
pub fn Snapshot.waiting_for(self, blamed: Size) -> List<Size> {
  claim result == range_list(0, @machines.size).filter(place => is_charged(self, place, blamed))
  claim result.size == charged_in(self, blamed)

  // A machine with no fault or gap holds nobody up, and none holds itself up.
  claim every place in result {
    (@has_fault(blamed) or @is_arriving(blamed, place)) and @is_waiting(place) and place != blamed
  }

  // That's most minutes, which would take a long time to trace for every machine.
  if not @has_fault(blamed) and @fault_ended(blamed) is none { return [] }

  var places = List<Size>()
  for place in 0..@machines.size {
    if @culprit(place) == blamed { places.push(place) }
  }

  places
}

// ## Adding up

// `caused` has the waiting minutes that were charged to each machine.
pub data Tally { caused: List<Int>, unexplained: Int }

pub spec fn waiting_in(minute: Snapshot) -> Int {
  range_list(0, minute.machines.size).count(place => minute.is_waiting(place))
}

pub spec fn charged_in(minute: Snapshot, blamed: Int) -> Int {
  range_list(0, minute.machines.size).count(place => is_charged(minute, place, blamed))
}

pub spec fn unexplained_in(minute: Snapshot) -> Int {
  range_list(0, minute.machines.size).count(place => is_unexplained(minute, place))
}

pub spec fn is_unexplained(minute: Snapshot, place: Int) -> Bool {
  0 <= place < minute.machines.size and minute.is_waiting(place) and minute.culprit(place) is none
}

pub spec fn is_charged(minute: Snapshot, place: Int, blamed: Int) -> Bool {
  0 <= place < minute.machines.size and minute.culprit(place) is some(found) and found == blamed
}

pub fn tally(minutes: [Snapshot], machine_count: Size) -> Tally {
  require every minute in minutes { minute.machines.size == machine_count }

  // Each machine is charged just the minutes that trace to it.
  claim result.caused.size == machine_count
  claim every blamed in 0..machine_count {
    result.caused[blamed] == minutes.sum(minute => charged_in(minute, blamed))
  }

  claim result.unexplained == minutes.sum(unexplained_in)

  // No waiting minute is counted twice, and none is lost.
  claim result.caused.sum() + result.unexplained == minutes.sum(waiting_in)

  var total = Tally { caused: List.filled(machine_count, 0), unexplained: 0 }
  for minute in minutes { total.add(minute) }
  total
}

fn Tally.add(edit self, minute: Snapshot) {
  require minute.machines.size == @caused.size
  claim @caused.size == (old @caused).size
  claim every blamed in 0..@caused.size {
    @caused[blamed] == (old @caused)[blamed] + charged_in(minute, blamed)
  }

  claim @unexplained == old @unexplained + unexplained_in(minute)
  claim @caused.sum() + @unexplained == (old @caused).sum() + old @unexplained + waiting_in(minute)

  for place in 0..minute.machines.size {
    invariant @caused.sum() + @unexplained
      == (old @caused).sum()
        + old @unexplained
        + range_list(0, place).count(done => minute.is_waiting(done))

    if minute.culprit(place) is some(blamed) {
      @caused[blamed] += 1
    } else if minute.is_waiting(place) {
      @unexplained += 1
    }
  }
}
