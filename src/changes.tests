// Changes of rate that all the panels share, as when the voltage is turned up.
import ./detector { Detector }
import ./panel { Settings }
import ./playback { Playback }
import ./reports { names, report }
import ./rig { Interval, Pause, Rig, Second, gauges_at, letters, watch_detector }

// Each panel has a line every 15 seconds, off the edges of the slots.
fn in_turn(ms: Int, counted: fn(Int) -> Int) -> Text {
  if ms % 5000 != 100 { return "" }
  report([10_000 + counted(ms)], names[ms / 5000 % 3])
}

test "turning up the voltage while learning leaves the shares right, in the next session too" {
  var playback = Playback.of_run()
  for second in 306..=400 {
    playback.play(1s * second, ms => in_turn(ms, at => (20 * at + 80 * max(at - 65_100, 0)) / 1000))
    for name in names {
      expect playback.says(name, "ok")
      expect playback.usual_share(name) is some(share) and 32.8 <= share <= 33.8
    }
  }

  playback.finish()
  var next = Playback.of_run(playback.written.memory else panic("a session saves its shares"))
  next.play(400s, ms => in_turn(ms, at => at / 10))
  expect names.all(name => next.says(name, "ok") and not next.was_flagged(name))
}

test "a panel whose rate never settles doesn't keep the shares from being learned" {
  var playback = Playback.of_run()
  playback.play(400s, ms => in_turn(ms, at => {
    is_jumpy = at / 5000 % 3 == 2
    at / 10 + if is_jumpy { 400 * (at / 15_000 % 2) } else { 0 }
  }))

  expect names.all(name => playback.usual_share(name) is not none)
}

// In percent of a panel's own rate.
type Gain = Int where 10 <= it <= 5000

test "a change that all the panels share leaves their usual shares right, and no flag" (
  rig: Rig,
  before: Gain,
  after: Gain,
  changes_at: Second,
  ramp: Interval?,
) {
  // The voltage may be turned over as much as 100 seconds.
  steps = 5 * (ramp else 0) + 1
  end = changes_at + steps - 1
  var detector = Detector.new(Settings { ..rig.settings(), rollovers: [1 << 32] }, 5.0)
  watch_detector(
    edit detector,
    4,
    end + 300,
    (number, second) => rig.total(number, second, [], (panel, time) => {
      turned = (time - changes_at).clamp(0, steps)
      since = turned * (turned + 1) / 2 + steps * max(time - changes_at - steps, 0)
      rig.rates[panel] * (before * time * steps + (after - before) * since) / (100 * steps)
    }),
    (second, gauges) => {
      if second >= end + 240 { expect letters(gauges) == "oooo" }
    },
  )

  // There's no noise, so they're well within what one window's would explain.
  for gauge in gauges_at(edit detector, 1s * (end + 301)) {
    expect gauge.state is :live(_, :compared(verdict)) and verdict.sigmas.abs() < 1.5
  }
}

test "the rise that ends a pause doesn't put off learning from the next" {
  (rig, pauses): (Rig, List<Pause>) = each(
    (
      Rig { rates: [11, 1, 1, 1], period: 27, is_staggered: true, habit: :reports },
      [Pause { from: 0, to: 244 }, Pause { from: 254, to: 324 }],
    ),
    (
      Rig { rates: [1, 36, 1, 1], period: 30, is_staggered: true, habit: :reprints },
      [Pause { from: 27, to: 93 }],
    ),
  )

  end = pauses[pauses.size - 1].to
  rig.watch_healthy(pauses, end + 300, (second, gauges) => {
    if second >= end + 240 { expect letters(gauges) == "oooo" }
  })
}
