// Writes a period's stops for a spreadsheet. A wait has a row for each machine that it's charged
// to, so the minutes can be added up by any column.
import browser
import csv
import zone { Zone }
import ../../share/minutes { Minute }
import ../../src/board { Board }
import ../../src/findings { TracedStop }
import ./chains
import ./reasons
import ./times

const header: List<Text> = [
  "Machine", "Reason", "From", "To", "Minutes", "Charged to", "Note", "Reported by",
]

// Only the stops that have these `ids` are included.
pub fn download(board: Board, ids: Set<Text>) {
  line_zone = board.zone_rules.load()
  var sheet = csv.Writer.for_people(',')
  sheet.write_row(header)
  for lane in board.findings.lanes {
    for stop in lane.stops.filter(it => ids.has(it.logged.id)) {
      for (from, to, charged_to) in parts_of(board, stop) {
        sheet.write_row([
          lane.name,
          reasons.label(stop.logged.reason),
          stamp(from, line_zone),
          stamp(to, line_zone),
          "{to - from}",
          charged_to,
          stop.logged.note,
          stop.logged.reporter,
        ])
      }
    }
  }

  // Excel needs the mark at the start to read the file as UTF-8.
  name = "stops-{times.date_of(board.period.start, line_zone)}-{board.scale.name}.csv"
  Files.download(File(["\u{feff}{sheet.take_text()}"], name))
}

fn parts_of(board: Board, stop: TracedStop) -> List<(Minute, Minute, Text)> {
  if stop.charges.is_empty() { return [(stop.from, stop.to, "")] }
  stop.charges.map(charge => {
    (
      charge.from,
      charge.to,
      charge.culprit.map(place => chains.culprit_name(board.findings.lanes[place]))
        else "Unexplained",
    )
  })
}

fn stamp(minute: Minute, line_zone: Zone) -> Text {
  "{times.date_of(minute, line_zone)} {times.clock(minute, line_zone)}"
}
