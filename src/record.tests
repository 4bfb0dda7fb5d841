// The lines that whole sessions give, with no disk.
import ./playback { Playback, Reviews }
import ./reports { lines_of, report, restarting, status_line, steady }
import ./session { Settings }

const start = Moment.from_seconds(1_799_388_000)  // 2027-01-08T06:00:00Z

// What's written for a console that prints `output(ms)` and then exits. The reviews come a quarter
// of a second after each half second.
fn recorded(seconds: Int, output: fn(Int) -> Text, settings: Settings = Settings {}) -> Batch {
  reviews = Reviews { period: 500ms, first: 250ms }
  var playback = Playback.of_run(Memory {}, settings, reviews, start)
  playback.play(1s * seconds, output)
  playback.at(1s * seconds).finish()
  playback.written
}

fn line(second: Int, total_of_c: Int) -> Text {
  status_line([steady(second), steady(second), total_of_c])
}

fn each_second(ms: Int, total_of_c: fn(Int) -> Int) -> Text {
  if ms % 1000 == 0 { "{line(ms / 1000, total_of_c(ms / 1000))}\r\n" } else { "" }
}

test "each panel has a row for each window and for the end, and a line for each status" {
  all = recorded(150, ms => each_second(ms, steady))
  expect all.counts.starts_with("2027-01-08T06:01:00Z,A,5900,59.000\n2027-01-08T06:01:00Z,B,")
  expect all.events.starts_with("2027-01-08T06:00:00Z,,began\n2027-01-08T06:00:00Z,A,measuring\n")
  expect all.events.ends_with("Z,C,ok\n2027-01-08T06:02:30Z,,ended\n")
  for name in ["A", "B", "C"] {
    expect lines_of(name, all.counts) == ["5900,59.000", "6000,60.000", "3000,30.000"]
    expect lines_of(name, all.events) == ["measuring", "learning", "ok"]
  }
}

test "a rollover and histories leave the rows as they were" {
  lines = List.filled_by(151, second => "{line(second, (50_000 + steady(second)) % 65_536)}\r\n")
  all = recorded(150, ms => match ms {
    70_500 | 100_500 => lines[..=ms / 1000].join("")
    else => if ms % 1000 == 0 { lines[ms / 1000] } else { "" }
  })

  expect lines_of("C", all.counts) == ["5900,59.000", "6000,60.000", "3000,30.000"]
  expect lines_of("C", all.events) == ["measuring", "learning", "ok"]
}

test "a number that's cut short over the time for rows is counted once it's whole" {
  // From 53,780 the total at 118 s is 44, whose front passes for a rollover.
  (first, front, rest) = each((10_000, 218, "00"), (53_780, 4, "4"))
  all = recorded(150, ms => match ms {
    118_000 => line(118, front)
    121_000 => "{rest}\r\n"
    118_001..=120_999 => ""
    else => each_second(ms, second => (first + 100 * second) % 65_536)
  })

  expect lines_of("C", all.counts) == ["5900,59.000", "5700,57.000", "3300,33.000"]
  expect not all.events.contains("restarted")
}

test "a status line's last counts wait until it ends, or the session does" {
  (end, rows): (Str, List<Text>) =
    each(("\n", ["4900,49.000", "0,0.000"]), ("", ["4800,48.000", "100,1.000"]))
  all = recorded(70, ms => {
    if ms <= 50_000 and ms % 1000 == 0 { return "\r{line(ms / 1000, steady(ms / 1000))}" }
    if ms == 55_000 { end } else { "" }
  })

  expect lines_of("C", all.counts) == rows
}

test "a line that was printed just before the end is read, though it never ended" {
  all = recorded(10, ms => if ms % 1000 == 0 {
    "\r{line(ms / 1000, steady(ms / 1000))}"
  } else {
    ""
  })

  expect lines_of("C", all.counts) == ["900,9.000"]
}

test "a restart has one line, and its seconds are left out with its counts" {
  all = recorded(150, ms => each_second(ms, restarting))
  expect lines_of("C", all.counts) == ["5900,59.000", "5400,54.000", "3000,30.000"]
  expect lines_of("C", all.events) == ["measuring", "learning", "ok", "restarted"]
}

test "each restart has its line, though the gauge says LOW or is still telling of the last one" {
  (rate, events) = each((100, "ok restarted restarted ok"), (50, "ok LOW restarted restarted"))
  all = recorded(260, ms => each_second(ms, second => match second {
    0..=150 => steady(min(second, 100)) + rate * max(second - 100, 0)
    151..=180 => rate * (second - 150) + 1
    else => rate * (second - 180) + 2
  }))

  expect lines_of("C", all.events)[2..].join(" ") == events
}

test "a restart that's settled by a cut number, and again by the whole one, has one line" {
  all = recorded(150, ms => match ms {
    106_000 => line(106, 600)
    108_000 => "0\r\n"
    106_001..=107_999 => ""
    else => each_second(ms, second => restarting(second) + if second > 108 { 5200 } else { 0 })
  })

  expect all.events.count("restarted") == 1
}

test "a silent panel is stale, and its rows are empty" {
  all = recorded(
    200,
    ms => each_second(ms, steady).replace("panel C", if ms > 100_000 { "gone" } else { "panel C" }),
  )
  expect lines_of("C", all.counts) == ["5900,59.000", "4000,40.000", "0,0.000", "0,0.000"]
  expect all.events.contains("06:02:10Z,C,STALE\n")
}

test "a fault that passes leaves its lines, even if there's no room for its gauge" {
  all = recorded(
    300,
    ms => each_second(ms, second => steady(second) - 50 * (second.clamp(100, 130) - 100)),
    each(Settings {}, Settings { panel_rows: 1 }),
  )

  expect lines_of("C", all.events) == ["measuring", "learning", "ok", "LOW", "ok"]
  expect all.events.lines()
    .any(row => row.ends_with("C,LOW") and "06:01:40" <= row[11..19] <= "06:02:01")
  for name in ["A", "B"] {
    expect lines_of(name, all.events) == ["measuring", "learning", "ok"]
  }
}

test "a name keeps its case, and is whole in the rows though its gauge cuts it short" {
  names = "a A queens-chamber-north-wall"
  var playback = Playback.of_run()
  playback.play_seconds(10s, second => report([100 * second, 200 * second, 300 * second], names))
  playback.finish()
  expect playback.rows().map(row => "{row.cut(' ').0}") == ["a", "A", "queens-chamber-nort…"]
  expect playback.session.layout.gauge_rows == view.border_rows + 3
  expect names.words().map(name => playback.counts(name)) == [900, 1800, 2700]
}
