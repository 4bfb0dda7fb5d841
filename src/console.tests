// What the gauges say while a console prints old totals among its live ones.
import ./playback { Playback, Reviews }
import ./reports { is_flagged, report, restarting, steady }

// Panels A and B are steady, and C has this total.
fn with_c(second: Int, total: Int) -> Text { report([steady(second), steady(second), total]) }

fn unplugged(second: Int) -> Text {
  report([steady(second); 3], if second <= 100 { "A B C" } else { "A B" })
}

fn restarted(second: Int) -> Text { with_c(second, restarting(second)) }

// Prints `live` at each second up to 200, and `again` half a second later, which is given the lines
// so far. `look` gets the rows a quarter of a second after that, and A and B have to stay healthy.
fn watch_reprints(live: fn(Int) -> Text, again: fn(Int, [Text]) -> Text, look: fn(Int, [Text])) {
  var playback = Playback.new(columns: 90, rows: 12, reviews: Reviews { period: 1s, first: 750ms })
  lines = List.filled_by(201, live)
  for second in 0..=200 {
    playback.play(1s * second + 750ms, ms => match ms % 1000 {
      0 => lines[second]
      500 => again(second, lines[..=second])
      else => ""
    })

    rows = playback.rows()
    if second >= 2 { expect is_healthy(rows[0]) and is_healthy(rows[1]) }
    look(second, rows)
  }
}

fn history_at(seconds: [Int], second: Int, lines: [Text]) -> Text {
  if seconds.has(second) { lines.join("") } else { "" }
}

fn is_healthy(row: Str) -> Bool { row[1..].starts_with(" 100.0 ±") and not is_flagged(row) }

test "a history doesn't put off an unplugged panel's going stale" {
  watch_reprints(
    unplugged,
    (second, lines) => history_at([120], second, lines),
    (second, rows) => {
      expect not is_flagged(rows[2])
      if second == 135 { expect rows[2].starts_with("C - STALE for 35s") }
      if second == 199 { expect rows[2].starts_with("C - STALE for 1m39s") }
    },
  )
}

test "two histories don't bring a stale panel back" {
  watch_reprints(
    unplugged,
    (second, lines) => history_at([140, 150], second, lines),
    (second, rows) => {
      if second >= 130 { expect rows[2].starts_with("C - STALE") }
      if second == 155 {
        expect rows[2].starts_with("C - STALE for 55s")
        expect rows[2].ends_with("▄{"·".repeat(11)}")
      }
    },
  )
}

test "a history just after a restart leaves the rate as it was" {
  (printings, due): (List<Int>, Int) = each(([105], 115), ([103, 107, 111], 121))
  watch_reprints(
    restarted,
    (second, lines) => history_at(printings, second, lines),
    (second, rows) => {
      if second >= 2 { expect is_healthy(rows[2]) }
      if second == due { expect rows[2].contains("restarted") }
    },
  )
}

test "a total that stands still is flagged and isn't stale, with a history or without" {
  watch_reprints(
    second => with_c(second, steady(min(second, 100))),
    (second, lines) => history_at([140], second, lines),
    (second, rows) => {
      expect not rows[2].contains("STALE")
      if second >= 114 { expect rows[2].contains("LOW") }
      if second >= 169 { expect rows[2].starts_with("C 0.000 ") }
    },
  )
}

test "one old line doesn't make a silent panel's age younger" {
  watch_reprints(
    unplugged,
    (second, lines) => if second == 120 { lines[50] } else { "" },
    (second, rows) => {
      if second == 135 { expect rows[2].starts_with("C - STALE for 35s") }
    },
  )
}

test "saved totals at the start aren't counts" {
  saved = "last saved: {report([1000, 1000, 4000])}"
  watch_reprints(
    second => if second == 0 { saved } else { report([steady(second); 3]) },
    (_, _) => "",
    (second, rows) => {
      if second == 1 { expect rows.all(row => row.contains("measuring")) }
      if second >= 2 { expect rows.all(is_healthy) }
      if second == 120 { expect rows.all(row => row.contains(" ok ")) }
    },
  )
}
