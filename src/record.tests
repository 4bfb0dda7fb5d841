// The lines that whole sessions give, with no disk.
import ./reports { lines_of, restarting, status_line, steady }
import ./session { Session, Settings }

const start = Moment.from_seconds(1_799_388_000)  // 2027-01-08T06:00:00Z

// Prints `output(half_second)` up to the end, with a review a quarter of a second after each.
fn recorded(seconds: Int, output: fn(Int) -> Text, settings: Settings = Settings {}) -> Batch {
  var session = Session.new(80, 24, settings), all = Batch {}
  session.carry_on(Memory {}, start)
  for tick in 0..=2 * seconds {
    _ = session.show_output(output(tick), 500ms * tick)
    now = 500ms * tick + 250ms
    if tick < 2 * seconds { session.review(now, start + now) }
    all.add(session.take_batch())
  }

  session.finish(1s * seconds, start + 1s * seconds)
  all.add(session.take_batch())
  all
}

fn line(second: Int, total_of_c: Int) -> Text {
  status_line([steady(second), steady(second), total_of_c])
}

fn each_second(tick: Int, total_of_c: fn(Int) -> Int) -> Text {
  if tick % 2 == 0 { "{line(tick / 2, total_of_c(tick / 2))}\r\n" } else { "" }
}

test "each panel has a row for each window and for the end, and a line for each status" {
  all = recorded(150, tick => each_second(tick, steady))
  expect all.counts.starts_with("2027-01-08T06:01:00Z,A,5900,59.000\n2027-01-08T06:01:00Z,B,")
  expect all.events.starts_with("2027-01-08T06:00:00Z,,began\n2027-01-08T06:00:00Z,A,measuring\n")
  expect all.events.ends_with("Z,C,ok\n2027-01-08T06:02:30Z,,ended\n")
  for name in ["A", "B", "C"] {
    expect lines_of(name, all.counts) == ["5900,59.000", "6000,60.000", "3000,30.000"]
    expect lines_of(name, all.events) == ["measuring", "learning", "ok"]
  }
}

test "a rollover and histories leave the rows as they were" {
  all = recorded(150, tick => {
    first = if tick is 141 | 201 { 0 } else { tick }
    List
      .filled_by(
        tick - first + 1,
        n => each_second(first + n, second => (50_000 + steady(second)) % 65_536),
      )
      .join("")
  })

  expect lines_of("C", all.counts) == ["5900,59.000", "6000,60.000", "3000,30.000"]
  expect lines_of("C", all.events) == ["measuring", "learning", "ok"]
}

test "a number that's cut short over the time for rows is counted once it's whole" {
  // From 53,780 the total at 118 s is 44, whose front passes for a rollover.
  (first, front, rest) = each((10_000, 218, "00"), (53_780, 4, "4"))
  all = recorded(150, tick => match tick {
    236 => line(118, front)
    242 => "{rest}\r\n"
    237..=241 => ""
    else => each_second(tick, second => (first + 100 * second) % 65_536)
  })

  expect lines_of("C", all.counts) == ["5900,59.000", "5700,57.000", "3300,33.000"]
  expect not all.events.contains("restarted")
}

test "a status line's last counts wait until it ends, or the session does" {
  (end, rows): (Str, List<Text>) =
    each(("\n", ["4900,49.000", "0,0.000"]), ("", ["4800,48.000", "100,1.000"]))
  all = recorded(70, tick => {
    if tick <= 100 and tick % 2 == 0 { return "\r{line(tick / 2, steady(tick / 2))}" }
    if tick == 110 { end } else { "" }
  })

  expect lines_of("C", all.counts) == rows
}

test "a line that was printed just before the end is read, though it never ended" {
  all = recorded(10, tick => if tick % 2 == 0 {
    "\r{line(tick / 2, steady(tick / 2))}"
  } else {
    ""
  })

  expect lines_of("C", all.counts) == ["900,9.000"]
}

test "a restart has one line, and its seconds are left out with its counts" {
  all = recorded(150, tick => each_second(tick, restarting))
  expect lines_of("C", all.counts) == ["5900,59.000", "5400,54.000", "3000,30.000"]
  expect lines_of("C", all.events) == ["measuring", "learning", "ok", "restarted"]
}

test "each restart has its line, though the gauge says LOW or is still telling of the last one" {
  (rate, events) = each((100, "ok restarted restarted ok"), (50, "ok LOW restarted restarted"))
  all = recorded(260, tick => each_second(tick, second => match second {
    0..=150 => steady(min(second, 100)) + rate * max(second - 100, 0)
    151..=180 => rate * (second - 150) + 1
    else => rate * (second - 180) + 2
  }))

  expect lines_of("C", all.events)[2..].join(" ") == events
}

test "a restart that's settled by a cut number, and again by the whole one, has one line" {
  all = recorded(150, tick => match tick {
    212 => line(106, 600)
    216 => "0\r\n"
    213..=215 => ""
    else => each_second(tick, second => restarting(second) + if second > 108 { 5200 } else { 0 })
  })

  expect all.events.count("restarted") == 1
}

test "a silent panel is stale, and its rows are empty" {
  all = recorded(
    200,
    tick => each_second(tick, steady)
      .replace("panel C", if tick > 200 { "gone" } else { "panel C" }),
  )
  expect lines_of("C", all.counts) == ["5900,59.000", "4000,40.000", "0,0.000", "0,0.000"]
  expect all.events.contains("06:02:10Z,C,STALE\n")
}

test "a fault that passes leaves its lines, even if there's no room for its gauge" {
  all = recorded(
    300,
    tick => each_second(tick, second => steady(second) - 50 * (second.clamp(100, 130) - 100)),
    each(Settings {}, Settings { panel_rows: 1 }),
  )

  expect lines_of("C", all.events) == ["measuring", "learning", "ok", "LOW", "ok"]
  expect all.events.lines()
    .any(row => row.ends_with("C,LOW") and "06:01:40" <= row[11..19] <= "06:02:01")
  for name in ["A", "B"] {
    expect lines_of(name, all.events) == ["measuring", "learning", "ok"]
  }
}
