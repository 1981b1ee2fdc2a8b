// The rule that charges each waiting minute to a machine. A machine is known here by its place in
// the line, where 0 is the first. Bottles flow toward higher places.

pub type Reason = fault | no_bottles | no_room

// Why each machine was stopped during one minute, or none for one that was running.
pub data Snapshot { machines: List<Reason?> }

pub fn Snapshot.has_fault(self, place: Int) -> Bool {
  claim result == (0 <= place < @machines.size and @machines[place] == some(:fault))

  @machines.get(place) is some(some(:fault))
}

pub fn Snapshot.is_waiting(self, place: Int) -> Bool {
  claim result == (0 <= place < @machines.size and @machines[place] is some(:no_bottles | :no_room))

  @machines.get(place) is some(some(:no_bottles | :no_room))
}

// Returns the machine whose fault kept this one waiting. It's none if this one wasn't waiting, or
// if its wait is unexplained.
pub fn Snapshot.culprit(self, place: Size) -> Size? {
  require place < @machines.size

  // With no bottles coming, it's the nearest fault upstream, if there's any.
  claim if @machines[place] == some(:no_bottles) {
    match result {
      some(found) => found < place and every between in found + 1..place { not @has_fault(between) }
      none => every upstream in 0..place { not @has_fault(upstream) }
    }
  }

  // With no room, it's the nearest fault downstream, if there's any.
  claim if @machines[place] == some(:no_room) {
    match result {
      some(found) => found > place and every between in place + 1..found { not @has_fault(between) }
      none => every downstream in place + 1..@machines.size { not @has_fault(downstream) }
    }
  }

  // Nobody is blamed without a fault, for their own wait, or for a machine that wasn't waiting.
  claim if result is some(found) { @has_fault(found) and found != place and @is_waiting(place) }

  match @machines[place] {
    some(:no_bottles) => {
      for upstream in reverse 0..place {
        if @has_fault(upstream) { return upstream }
      }
    }
    some(:no_room) => {
      for downstream in place + 1..@machines.size {
        if @has_fault(downstream) { return downstream }
      }
    }
    else => {}
  }

  none
}

// The places of the machines that are waiting because of this one's fault.
pub fn Snapshot.waiting_for(self, blamed: Size) -> List<Size> {
  claim result == range_list(0, @machines.size).filter(place => is_charged(self, place, blamed))
  claim result.size == charged_in(self, blamed)

  // A machine with no fault holds nobody up, and none holds itself up.
  claim every place in result {
    @has_fault(blamed) and @is_waiting(place) and place != blamed
  }

  var places = List<Size>()
  for place in 0..@machines.size {
    if @culprit(place) == blamed { places.push(place) }
  }

  places
}

// ## Adding up

// `caused` has the waiting minutes that were charged to each machine.
pub data Tally { caused: List<Int>, unexplained: Int }

pub spec fn waiting_in(minute: Snapshot) -> Int {
  range_list(0, minute.machines.size).count(place => minute.is_waiting(place))
}

pub spec fn charged_in(minute: Snapshot, blamed: Int) -> Int {
  range_list(0, minute.machines.size).count(place => is_charged(minute, place, blamed))
}

pub spec fn unexplained_in(minute: Snapshot) -> Int {
  range_list(0, minute.machines.size).count(place => is_unexplained(minute, place))
}

pub spec fn is_unexplained(minute: Snapshot, place: Int) -> Bool {
  0 <= place < minute.machines.size and minute.is_waiting(place) and minute.culprit(place) is none
}

pub spec fn is_charged(minute: Snapshot, place: Int, blamed: Int) -> Bool {
  0 <= place < minute.machines.size and minute.culprit(place) is some(found) and found == blamed
}

pub fn tally(minutes: [Snapshot], machine_count: Size) -> Tally {
  require every minute in minutes { minute.machines.size == machine_count }

  // Each machine is charged just the minutes that trace to it.
  claim result.caused.size == machine_count
  claim every blamed in 0..machine_count {
    result.caused[blamed] == minutes.sum(minute => charged_in(minute, blamed))
  }

  claim result.unexplained == minutes.sum(unexplained_in)

  // No waiting minute is counted twice, and none is lost.
  claim result.caused.sum() + result.unexplained == minutes.sum(waiting_in)

  var total = Tally { caused: List.filled(machine_count, 0), unexplained: 0 }
  for minute in minutes { total.add(minute) }
  total
}

fn Tally.add(edit self, minute: Snapshot) {
  require minute.machines.size == @caused.size
  claim @caused.size == (old @caused).size
  claim every blamed in 0..@caused.size {
    @caused[blamed] == (old @caused)[blamed] + charged_in(minute, blamed)
  }

  claim @unexplained == old @unexplained + unexplained_in(minute)
  claim @caused.sum() + @unexplained == (old @caused).sum() + old @unexplained + waiting_in(minute)

  for place in 0..minute.machines.size {
    invariant @caused.sum() + @unexplained
      == (old @caused).sum()
        + old @unexplained
        + range_list(0, place).count(done => minute.is_waiting(done))

    if minute.culprit(place) is some(blamed) {
      @caused[blamed] += 1
    } else if minute.is_waiting(place) {
      @unexplained += 1
    }
  }
}
