// A period's stops as a table, to search, sort and download.
import fields
import icons { Icon }
import zone { Zone }
import extra/data_table { DataTable }
import ../../share/minutes { moment_of }
import ../../src/board { Board }
import ../../src/findings { TracedStop }
import ./chains
import ./reasons { ReasonBadge }
import ./stops_file
import ./times

// `minutes` is the part of the stop that's in the period, and only a fault has `caused` any.
data StopRow {
  id: Text,
  began: Moment,
  when: Text,
  machine: Text,
  reason: Text,
  minutes: Int,
  charged_to: Text,
  caused: Int?,
  note: Text,
  reporter: Text,
}

StopRow is fields.Fields

pub view StopsTable(board: Board, on.choose: Text) {
  live columns = [
    data_table.column("began", "When", searchable: false),
    data_table.column("machine", "Machine", filter: true, cell_class: "card-top"),
    data_table.column("reason", "Reason", filter: true, cell_class: "card-top"),
    data_table.column("minutes", "Minutes"),
    data_table.column("charged_to", "Charged to", cell_class: "wrap"),
    data_table.column("caused", "Waiting caused"),
    data_table.column("note", "Note", cell_class: "wrap"),
    data_table.column("reporter", "Reported by", cell_class: "wide-only"),
  ]
  live line_zone = board.zone_rules.load()
  live rows = board.findings.lanes.flat_map(
    lane => lane.stops.map(stop => row_of(board, @line_zone, lane.name, stop))
  )
  live table = data_table.table(@rows, row => row.id, @columns, default_sort: "-began")

  <DataTable table={@table} label="Stops" empty="No stops were reported in this period.">
    view cell(row, field) {
      match field {
        "began" => <button
          class="link"
          aria-label="Show {row.machine}'s stop, {row.when}"
          on.click={on.choose(row.id)}
        >
          {row.when}
        </button>
        "reason" => <ReasonBadge reason={reasons.with_label(row.reason)}/>
        else => "{@table.cell_text(row, field)}"
      }
    }
    view buttons() {
      <button
        disabled={@rows.is_empty()}
        on.click={stops_file.download(board, Set.of(@table.matching_rows().map(row => row.id)))}
      >
        <Icon name={icons.download}/>
        "Download"
      </button>
    }
  </DataTable>
}

fn row_of(board: Board, line_zone: Zone, machine: Str, stop: TracedStop) -> StopRow {
  logged = stop.logged
  is_dated = board.scale is :day | :week or logged.start < board.period.start
  StopRow {
    id: logged.id,
    began: moment_of(logged.start),
    when: times.range(logged.start, logged.end, line_zone, is_dated: is_dated),
    machine,
    reason: reasons.label(logged.reason),
    minutes: stop.to - stop.from,
    charged_to: chains.describe_charges(board.findings.lanes, stop),
    caused: if logged.reason is :fault { stop.caused } else { none },
    note: logged.note,
    reporter: logged.reporter,
  }
}
