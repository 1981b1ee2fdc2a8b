// How the rows that earlier versions saved are read. earlier_versions.tests opens their journals.
part of state

pub Entry is store.Row {
  version = 3

  fn upgrade(take old: EntryV2) -> Entry {
    EntryV2 { line_id, machine_id, at, change } = take old
    Entry { line_id, machine_id, at, change }
  }
}

// In the second version, every entry was about a machine.
data EntryV2 { line_id: Text, machine_id: Text, at: Moment, change: Change }

pub EntryV2 is store.Row {
  version = 2

  fn upgrade(take old: EntryV1) -> EntryV2 {
    EntryV1 { line_id, at, was, became } = take old
    EntryV2 { line_id, machine_id: was.machine_id, at, change: :corrected(was, became) }
  }
}

// In the first, every entry was a correction of a stop.
data EntryV1 { line_id: Text, at: Moment, was: Stop, became: Stop? }
pub EntryV1 is store.Row
