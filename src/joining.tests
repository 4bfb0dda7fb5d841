// Panels that join a detector whose shares are already known.
import ./detector { Detector }
import ./gauge { stale_names }
import ./panel { Settings }
import ./playback { Playback }
import ./reports { status_line }
import ./rig { gauges_at, has_flag, letters, watch_detector }

// A and C count 10 a second, with a chance dip of 2.1σ after this second.
fn dim_pair(second: Int, dips_after: Int) -> Text {
  total = 10_000 + 10 * second - 3 * (second - dips_after).clamp(0, 5)
  status_line([total; 2], "A C")
}

// B counts 100 a second from 200 s, and 50 from 400 s.
fn late_b(second: Int) -> Text {
  if second < 200 { return "" }
  "  panel B: {1 + 100 * (second - 200) - 50 * max(second - 400, 0)}"
}

test "a chance dip doesn't get a bright panel that joins late flagged, but its own fault does" {
  var playback = Playback.of_run()
  for until in [400s, 460s] {
    playback.play_seconds(until, second => "{dim_pair(second, 205)}{late_b(second)}\r\n")
    if until == 400s {
      expect not playback.was_flagged("B") and playback.says("B", "ok")
      expect playback.usual_share("B") is some(share) and 82.0 <= share <= 85.0
    }
  }

  expect playback.says("B", "LOW")
    and not playback.was_flagged("A")
    and not playback.was_flagged("C")
}

test "a late panel that reports late in the next session has kept up with its twin" {
  var first = Detector.new(Settings {}, 5.0)
  watch_detector(
    edit first,
    4,
    700,
    (number, second) => {
      if number < 2 { return 10 * second - 2 * (second - 600).clamp(0, 30) }
      if second >= 600 { 3000 * second } else { none }
    },
    (_, gauges) => { expect not has_flag(gauges) },
  )

  var next = Detector.new(Settings {}, 5.0, first.roll.memory(700s, Moment.epoch()))
  watch_detector(
    edit next,
    4,
    500,
    (number, second) => {
      if number == 3 and second < 400 { none } else { [10, 10, 3000, 3000][number] * second }
    },
    (second, gauges) => {
      expect not has_flag(gauges)
      if second == 500 { expect letters(gauges) == "oooo" }
    },
  )
}

test "a chance dip doesn't get a bright replacement flagged" {
  var detector = Detector.new(Settings {}, 5.0)
  for second in 0..=600 {
    dim = 10_000 + 10 * second - 3 * (second - 210).clamp(0, 5)
    for name in ["A", "C"] { detector.roll.read(name, dim, 1s * second) }

    if second <= 100 or second >= 200 {
      total = if second <= 100 { 10_000 + 100 * second } else { 1 + 100 * (second - 200) }
      detector.roll.read("B", total, 1s * second)
    }

    now = 1s * second + 500ms
    gauges = gauges_at(edit detector, now)
    if second == 135 { detector.roll.drop_panels(stale_names(gauges), now) }
    expect not has_flag(gauges)
    if second >= 400 { expect letters(gauges) == "ooo" }
  }
}
