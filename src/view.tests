import ./gauge { Share }
import ./slots { Rate }

fn live(name: Str, value: Amount, share: Share = :learning) -> Gauge {
  Gauge { name, state: :live(Rate { value, noise: 0.8 }, share), trend: [none, value, value] }
}

fn off_by(sigmas: F64, share: F64) -> Share {
  :compared(Verdict { share, usual_share: 0.25, sigmas, is_flagged: sigmas.abs() > 5.0 })
}

test "each state has its row" {
  gauges = [
    live("top", 41.8, off_by(0.3, 0.251)),
    Gauge { ..live("north", 20.0, off_by(-7.31, 0.09)), restart_age: 12s },
    live("south", 900.0, off_by(61.0, 1.0)),
    Gauge { ..live("bottom", 7.25), restart_age: 12s },
    live("new", 3.0),
    live("only", 3.0, :alone),
    live("paused", 3.0, :waiting),
    live("dead", 0.0),
    Gauge { name: "east", state: :stale(95s), trend: [40.0, none, none] },
    Gauge { name: "west", state: :measuring },
  ]

  expect draw(gauges, 62, 12, "").text().trim_end() == """
     PANEL  COUNTS/S        STATUS            SHARE  USUAL  TREND
     top       41.80 ±0.80  ok                25.1%  25.0%  ·▄▄
     north     20.00 ±0.80  LOW by 7.3σ        9.0%  25.0%  ·▄▄
     south     900.0 ±0.80  HIGH by 61σ      100.0%  25.0%  ·▄▄
     bottom    7.250 ±0.80  restarted 12s                   ·▄▄
     new       3.000 ±0.80  learning                        ·▄▄
     only      3.000 ±0.80  no peers                        ·▄▄
     paused    3.000 ±0.80  measuring                       ·▄▄
     dead      0.000 ±0.80  no counts                       ·__
     east          -        STALE for 1m35s                 ▄··
     west          -        measuring
    ──────────────────────────────────────────────────────────────
    """
}

test "panels in trouble come first if there isn't room for all" {
  stale = Gauge { name: "C", state: :stale(1m) }
  rows = draw([live("A", 1.0), live("B", 1.0), stale, live("D", 1.0, off_by(6.0, 0.5))], 60, 3, "")
    .text()
  expect rows.lines()[1].starts_with(" C ")
  expect rows.lines()[2].starts_with("─ 3 more, 1 in trouble ─")
}

expect chart([40.0, 41.0, 39.0, 40.0]).join("") == "▄▄▄▄"
expect chart([10.0, 10.0, 0.0, none, 80.0]).join("") == "▂▂_·█"

expect [0.0417, 5.0, 123.44, 9876.0, 54_321.0, 2.5e9].map(format_rate).join(" ")
  == "0.042 5.000 123.4 9876 54.32k 2500M"

expect [0.026, 1.26, 45.0, 2600.0].map(format_noise).join(" ") == "0.03 1.3 45 2.6k"
expect [59.9s, 1m, 1h + 5m, 50h].map(format_age).join(" ") == "59s 1m00s 1h05m 2d02h"

test "any gauges can be drawn at any size" (gauges: List<Gauge>, columns: u8, rows: u8) {
  frame = draw(gauges, columns, rows, "waiting")
  expect frame.columns == Int(columns) and frame.rows == Int(rows)
}

test "a panel with no counts isn't hidden as if all were well" {
  rows = draw([live("A", 1.0), live("B", 0.0), live("C", 0.0)], 60, 3, "").text()
  expect rows.lines()[1].starts_with(" B ")
  expect rows.lines()[2].starts_with("─ 2 more, 1 in trouble ─")
}

test "a panel keeps its row exactly if its status is a warning" (other: Gauge, is_dead: Bool) {
  var gauge = Gauge { ..other, name: "B", restart_age: none }
  if is_dead and other.state is :live(_, share) { gauge = live("B", 0.0, share) }
  shown = most_urgent([live("A", 1.0), gauge], 1)
  expect (shown[0].name == "B") == (status_of(gauge).color is :yellow | :red)
}
