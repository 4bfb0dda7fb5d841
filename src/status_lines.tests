// Lines that are redrawn, stall or never end, whose totals still give the true rates and ages.
import ./playback { Playback, watch_rows }
import ./reports { is_flagged, names, rate_in, report, status_line, steady }
import ./rig { Interval }

test "a status line that's redrawn isn't stale, and its last report has its true age" {
  watch_rows(
    260,
    second => {
      if second <= 200 and second % 20 == 0 { return "\r{status_line([steady(second); 3])}" }
      if second == 240 { "\n" } else { "" }
    },
    (second, rows) => {
      for row in rows {
        expect row.contains("STALE") == (second >= 230)
        if 41 <= second < 230 { expect rate_in(row) == 100.0 }
        if second == 250 { expect row.contains("STALE for 50s") }
        if second == 259 { expect row.contains("STALE for 59s") }
      }
    },
  )
}

test "a number that's cut short for two seconds is no restart" {
  watch_rows(
    200,
    second => match second {
      100 => status_line([20_000, 20_000, 200])
      101 => ""
      102 => "00\r\n"
      else => report([steady(second); 3])
    },
    (_, rows) => {
      expect not rows.any(is_flagged) and not rows[2].contains("restarted")
      expect rate_in(rows[2]) is some(rate) and 95.0 <= rate <= 105.0
    },
  )
}

// What a console prints before a report and after it. Only the first ends the line.
table Style    | before: Str         | after: Str {
  whole_line   | ""                  | "\r\n"
  returned     | "\r"                | ""
  erased       | "\r\u{1b}[2K"       | " \u{1b}[0m"
  late_end     | "\r\n"              | ""
  from_the_top | "\u{1b}[H\u{1b}[2J" | "  daq> "
}

// What it prints each second in between.
table Filler | text: Str {
  nothing    | ""
  dots       | " . "
  spinner    | " \u{8}"
  cursor     | "\u{1b}[?25h"
}

type Reports = Int where 3 <= it <= 8

test "however a report's line ends, the age runs from its printing and the rate is true" (
  style: Style,
  filler: Filler,
  period: Interval,
  reports: Reports,
  ends_after: Interval,
) {
  last = period * (reports - 1)
  watch_rows(
    last + 59,
    second => {
      if second <= last and second % period == 0 {
        return "{style.before}{status_line([steady(second); 3])}{style.after}"
      }

      if second == last + 2 * ends_after { "\r\n" } else { filler.text }
    },
    (second, rows) => {
      for row in rows {
        if second >= last + 30 {
          expect row.contains("STALE for {second - last}s")
        } else if second > 2 * period + 1 {
          expect rate_in(row) == 100.0
        }
      }
    },
  )
}

type Cut = Int where 0 <= it <= 50

// The totals are near the top of 16 bits, where the front of one can pass for a rollover.
test "wherever a line stalls, it comes to what it would have if the rest had been a new line" (
  cut: Cut,
  stall: Interval,
  short_of_top: Interval,
  has_commas: Bool,
) {
  var stalled = Playback.new(columns: 90, rows: 10), parted = Playback.new(columns: 90, rows: 10)
  var rest = "", unfinished = ""
  for second in 0..80 {
    var whole = "", front = ""
    for name in names {
      total = (65_480 + 100 * (second - 19 - short_of_top)) % 65_536
      whole.add(" panel {name}: {if has_commas { total.with_commas() } else { "{total}" }}")
      if whole.size <= cut { front = whole }
    }

    if second == 20 {
      stalled.at(20s).print(whole.first_bytes(cut))
      parted.at(20s).print("{front}\r\n")
      (rest, unfinished) = (whole[min(cut, whole.size)..], whole[front.size..])
    } else if second == 20 + stall {
      stalled.at(1s * second).print("{rest}\r\n")
      parted.at(1s * second).print("{unfinished}\r\n")
    } else if not (20 < second < 20 + stall) {
      stalled.at(1s * second).print("{whole}\r\n")
      parted.at(1s * second).print("{whole}\r\n")
    }

    stalled.at(1s * second + 500ms).review()
    parted.at(1s * second + 500ms).review()
    if second >= 20 + stall { expect stalled.rows() == parted.rows() }
  }
}

test "a history that ends with a status line leaves a silent panel's age as it was" {
  style = each(Style.all)
  watch_rows(
    95,
    second => {
      if second <= 40 { return report([steady(second); 3]) }
      if second % 10 != 0 { return "" }

      lines = List.filled_by(41, earlier => status_line([steady(earlier); 3]))
      "\r\n{lines[..40].join("\r\n")}\r\n{style.before}{lines[40]}{style.after}"
    },
    (second, rows) => {
      if second < 70 { expect rate_in(rows[2]) == 100.0 }
      if second >= 70 { expect rows[2].contains("STALE for {second - 40}s") }
    },
  )
}
