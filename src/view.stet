// Draws the gauges: a heading, a row for each panel, and a rule above the console.
import extra/tui { Frame, Style }
import ./gauge { Gauge }
import ./shares { Verdict }
import ./slots { Amount }

// The heading and the rule.
pub const border_rows = 2

const max_name_columns = 20
const status_columns = 17
const bars = ["▁", "▂", "▃", "▄", "▅", "▆", "▇", "█"]

const faint = Style { dim: true }

// Where each column begins. The trend is last, so it's the first to go in a narrow terminal.
data Columns { name_width: Size, rate: Int, status: Int, share: Int, trend: Int }

fn Columns.new(gauges: [Gauge]) -> Columns {
  widest = gauges.map(gauge => tui.display_width(gauge.name)).max() else 0
  name_width = widest.clamp("PANEL".size, max_name_columns)
  status = name_width + 18
  share = status + status_columns
  Columns { name_width, rate: name_width + 2, status, share, trend: share + 15 }
}

// `waiting_text` is shown until there's a panel. The rule begins with room for the caller's
// warning.
pub fn draw(
  gauges: [Gauge],
  columns: Size,
  rows: Size,
  waiting_text: Str,
  warning_columns: Size = 0,
) -> Frame {
  var frame = Frame.new((columns, rows))
  if rows <= border_rows { return frame }

  places = Columns.new(gauges)
  frame.put(1, 0, "PANEL", faint)
  frame.put(places.rate, 0, "COUNTS/S", faint)
  frame.put(places.status, 0, "STATUS", faint)
  frame.put(places.share, 0, " SHARE  USUAL", faint)
  frame.put(places.trend, 0, "TREND", faint)
  if gauges.is_empty() { frame.put(1, 1, waiting_text, Style {}) }

  shown = most_urgent(gauges, rows - border_rows)
  for index, gauge in shown { draw_gauge(edit frame, 1 + index, gauge, places) }

  frame.put(0, rows - 1, "─".repeat(columns), faint)
  hidden = gauges.size - shown.size
  if hidden > 0 {
    troubled = gauges.count(needs_attention) - shown.count(needs_attention)
    frame.put(1 + warning_columns, rows - 1, " {hidden} more, {troubled} in trouble ", Style {
      bold: troubled > 0,
    })
  }

  frame
}

fn verdict_of(gauge: Gauge) -> Verdict? {
  if gauge.state is :live(_, :compared(verdict)) { verdict } else { none }
}

fn is_flagged(gauge: Gauge) -> Bool { verdict_of(gauge)?.is_flagged == true }

fn needs_attention(gauge: Gauge) -> Bool {
  match gauge.state {
    :stale(_) => true
    :measuring => false
    :live(rate, _) => rate.value == 0.0 or is_flagged(gauge)
  }
}

// If there isn't room for all the gauges, those that need attention move to the top.
fn most_urgent(gauges: [Gauge], room: Size) -> List<Gauge> {
  if gauges.size <= room { return copy gauges }
  var sorted = gauges.sorted_by(gauge => not needs_attention(gauge))
  sorted.truncate(room)
  sorted
}

fn draw_gauge(edit frame: Frame, row: Int, gauge: Gauge, places: Columns) {
  Status { word, detail, color } = status_of(gauge)
  frame.put(1, row, tui.truncate(gauge.name, places.name_width), Style { bold: true })
  if gauge.state is :live(rate, _) {
    frame.put(places.rate, row, format_rate(rate.value).pad_start(8), Style { bold: true })
    frame.put(places.rate + 9, row, "±{format_noise(rate.noise)}", faint)
  } else {
    frame.put(places.rate, row, "-".pad_start(8), faint)
  }

  if verdict_of(gauge) is some(verdict) {
    frame.put(places.share, row, format_share(verdict.share), Style {})
    frame.put(places.share + 7, row, format_share(verdict.usual_share), faint)
  }

  frame.put(places.status, row, "{word}{detail}", Style {
    color,
    bold: needs_attention(gauge),
    reverse: is_flagged(gauge),
  })

  for index, mark in chart(gauge.trend.last_items(max(frame.columns - places.trend - 1, 0))) {
    frame.put(places.trend + index, row, mark, if mark == "·" { faint } else { Style { color } })
  }
}

// `detail` is the number or the age that follows the word.
pub data Status { word: Text, detail: Text = "", color: tui.Color = :cyan }

pub fn status_of(gauge: Gauge) -> Status {
  match (gauge.state, gauge.restart_age) {
    (:stale(age), _) => Status { word: "STALE", detail: " for {format_age(age)}", color: :yellow }
    (:live(_, :compared(verdict)), _) if verdict.is_flagged => Status {
      word: if verdict.sigmas < 0.0 { "LOW" } else { "HIGH" },
      detail: " by {abbreviate(verdict.sigmas.abs(), 2)}σ",
      color: :red,
    }
    (_, some(age)) => Status { word: "restarted", detail: " {format_age(age)}" }
    (:measuring, none) => Status { word: "measuring" }
    (:live(rate, _), none) if rate.value == 0.0 => Status { word: "no counts", color: :yellow }
    (:live(_, :learning), none) => Status { word: "learning" }
    (:live(_, :alone), none) => Status { word: "no peers" }
    (:live(_, :waiting), none) => Status { word: "measuring" }
    (:live(_, :compared(_)), none) => Status { word: "ok", color: :green }
  }
}

// The scale starts at 0 and has the average in the middle, so that noise looks as small as it is.
// A dot is a time with no measurement.
fn chart(rates: [Amount?]) -> List<Str> {
  known = rates.filter_map(rate => rate)
  top = max(known.max() else 0.0, 16.0 / 7.0 * known.sum() / F64(max(known.size, 1)))
  rates.map(rate => match rate {
    none => "·"
    some(value) if value == 0.0 => "_"
    some(value) => bars[(value / top * 8.0).floor().to_int_clamped(0, 7)]
  })
}

fn format_share(share: F64) -> Text { "{(100.0 * share).to_fixed(1)}%".pad_start(6) }
fn format_rate(rate: F64) -> Text { abbreviate(rate, 4) }
fn format_noise(noise: F64) -> Text { abbreviate(noise, 2) }

// Shows about this many digits, with k, M and so on for what would take more.
fn abbreviate(number: F64, digits: Int) -> Text {
  var scaled = number, prefix = ""
  for larger in ["k", "M", "G", "T", "P", "E"] {
    if scaled < 10.0.powi(max(digits, 3)) { break }
    scaled /= 1000.0
    prefix = larger
  }

  whole_digits = scaled.floor().to_fixed(0).size
  places = if scaled < 1.0 { min(digits, 3) } else { max(digits - whole_digits, 0) }
  "{scaled.to_fixed(places)}{prefix}"
}

fn format_age(age: Duration) -> Text {
  seconds = age.seconds()
  if age < 1m { return "{seconds}s" }
  if age < 1h { return "{seconds / 60}m{(seconds % 60).zero_pad(2)}s" }
  if age < 24h { return "{seconds / 3600}h{(seconds / 60 % 60).zero_pad(2)}m" }
  "{seconds / 86_400}d{(seconds / 3600 % 24).zero_pad(2)}h"
}
