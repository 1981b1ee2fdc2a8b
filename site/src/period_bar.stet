// The board's period, and the controls that choose another.
import icons { Icon }
import locale
import time
import zone { LocalTime, Zone }
import ../../share/minutes { Minute, local_time, minute_of }
import ../../src/board { Board }
import ../../src/periods { Scale }
import ./times

// The period that a `minute` is in, or else the present one, which follows the clock.
pub data Choice { scale: Scale, minute: Minute? }

table scale_label(scale: Scale) -> Str {
  :hour  => "Hour"
  :shift => "Shift"
  :day   => "Day"
  :week  => "Week"
}

// `minute` is the one that the board was asked for. It's kept as the scale changes.
pub view PeriodBar(board: Board, minute: Minute?, on.choose: Choice) {
  live period = board.period
  live line_zone = board.zone_rules.load()
  live start = local_time(@period.start, @line_zone)
  live is_present = board.now < @period.end

  fn go_to(target: Minute?) { on.choose(Choice { scale: board.scale, minute: target }) }

  fn go_to_day(date: time.Date) {
    if date.year < 1970 { return }  // The year is still being typed.
    match @line_zone.to_moment(LocalTime { date, time: @start.time }) {
      :unique(moment) | :ambiguous(moment, _) | :skipped(_, moment) => go_to(minute_of(moment))
    }
  }

  <div class="row period-bar">
    <h2>{title(board, @line_zone)}</h2>
    <div class="row end">
      <div class="segmented" role="group" aria-label="Period">
        for scale in Scale.all key scale {
          <button
            aria-pressed={scale == board.scale}
            on.click={on.choose(Choice { scale, minute })}
          >
            {scale_label(scale)}
          </button>
        }
      </div>
      <input
        type="date"
        class="wide-only"
        aria-label="Go to a day"
        value={@start.date}
        on.change={go_to_day(value)}
      />
      <button
        class="icon"
        aria-label="Earlier"
        data-tip="Earlier"
        on.click={go_to(max(@period.start - 1, 0))}
      >
        <Icon name={icons.chevron_left}/>
      </button>
      <button
        class="icon"
        aria-label="Later"
        data-tip="Later"
        disabled={@is_present}
        on.click={go_to(@period.end)}
      >
        <Icon name={icons.chevron_right}/>
      </button>
      <button disabled={minute is none} on.click={go_to(none)}>"Now"</button>
    </div>
  </div>
}

// A shift can last a whole day, and still names only its first, so this isn't a `times.range`.
fn title(board: Board, line_zone: Zone) -> Text {
  first_day = times.date_of(board.period.start, line_zone)
  start = times.clock(board.period.start, line_zone)
  match board.scale {
    :week => "Week of {locale.date(first_day)}"
    :day => "{times.day(first_day)}, from {start}"
    :hour | :shift => "{times.day(first_day)}, {start}–{times.clock(board.period.end, line_zone)}"
  }
}
