// The stops on a line that were changed, withdrawn or added late, and the changes to its set-up.
import fields
import zone { Zone }
import extra/data_table { DataTable }
import ../../share/minutes { moment_of }
import ../../src/account
import ../../src/corrections { ShownEntry, Version }
import ../../src/state { Schedule }
import ./line_layout { LineLayout }
import ./reasons
import ./times

data EntryRow {
  id: Text,
  at: Moment,
  when: Text,
  person: Text,
  machine: Text,
  was: Text,
  became: Text,
}

EntryRow is fields.Fields

view CorrectionsScreen(line_id: Text) at "/lines/{line_id}/corrections" in LineLayout {
  live log = await Server.corrections.of_line(line_id)
  live is_supervisor = await Server.account.is_supervisor()
  live columns = [
    data_table.column("at", "Corrected", searchable: false),
    data_table.column("person", "By", filter: true),
    data_table.column("machine", "Machine", filter: true),
    data_table.column("was", "Was", sortable: false, cell_class: "wrap"),
    data_table.column("became", "Became", sortable: false, cell_class: "wrap"),
  ]
  live line_zone = @log.zone_rules.load()
  live rows = @log.entries.map(entry => row_of(entry, @line_zone))
  live table = data_table.table(@rows, row => row.id, @columns, default_sort: "-at")

  <hgroup>
    <h2>
      if @is_supervisor { "Corrections" } else { "Your corrections" }
    </h2>
    <p>
      "A change to a stop can move the blame, so each one is kept here with what the stop was before. So is a stop that's added late, a move of a machine that has stops or a travel time, a new name for one that has stops, and a change to a travel time, the shifts or the time zone."
    </p>
  </hgroup>
  <DataTable table={@table} label="Corrections" empty="There are no corrections to show.">
    view cell(row, field) {
      match field {
        "at" => "{row.when}"
        else => "{@table.cell_text(row, field)}"
      }
    }
  </DataTable>
  if @log.has_more {
    <p class="muted">"These are the latest {@rows.size.with_commas()}."</p>
  }
}

fn row_of(entry: ShownEntry, line_zone: Zone) -> EntryRow {
  (was, became): (Text, Text) = match entry.change {
    :corrected(old_stop, new_stop) => (
      describe(old_stop, line_zone),
      new_stop.map(stop => describe(stop, line_zone)) else "Withdrawn",
    )
    :added_late(stop) => ("Not reported", "Added late · {describe(stop, line_zone)}")
    :moved(name, old_order, new_order) =>
      (old_order.join(", "), "{name} moved · {new_order.join(", ")}")
    :rescheduled(old_shifts, new_shifts) =>
      (describe_shifts(old_shifts), "Shifts changed · {describe_shifts(new_shifts)}")
    :travel_changed(old_minutes, new_minutes) =>
      ("Travel time {times.length(old_minutes)}", "Travel time {times.length(new_minutes)}")
    :renamed(old_name, new_name) => (old_name, "Renamed · {new_name}")
  }

  EntryRow {
    id: entry.id,
    at: moment_of(entry.at),
    when: times.day_and_clock(entry.at, line_zone),
    person: entry.person,
    machine: entry.machine else "",
    was,
    became,
  }
}

fn describe(stop: Version, line_zone: Zone) -> Text {
  when = times.range(stop.start, stop.end, line_zone, is_dated: true)
  note = if stop.note.is_blank() { "" } else { " “{stop.note}”" }
  "{reasons.label(stop.reason)} · {when}{note}"
}

// As in "3 shifts from 06:00, Europe/Berlin".
fn describe_shifts(schedule: Schedule) -> Text {
  Schedule { zone, day_start, shifts } = schedule
  "{shifts.with_noun("shift", "shifts")} from {times.time_of_day(day_start)}, {zone}"
}
