// Changes of rate that all the panels share, as when the voltage is turned up.
import ./playback { Playback }
import ./reports { names, report }

// Each panel has a line every 15 seconds, off the edges of the slots.
fn in_turn(ms: Int, counted: fn(Int) -> Int) -> Text {
  if ms % 5000 != 100 { return "" }
  report([10_000 + counted(ms)], names[ms / 5000 % 3])
}

test "turning up the voltage while learning leaves the shares right, in the next session too" {
  var playback = Playback.of_run()
  for second in 306..=400 {
    playback.play(1s * second, ms => in_turn(ms, at => (20 * at + 80 * max(at - 65_100, 0)) / 1000))
    for name in names {
      expect playback.says(name, "ok")
      expect playback.usual_share(name) is some(share) and 32.8 <= share <= 33.8
    }
  }

  playback.finish()
  var next = Playback.of_run(playback.written.memory else panic("a session saves its shares"))
  next.play(400s, ms => in_turn(ms, at => at / 10))
  expect names.all(name => next.says(name, "ok") and not next.was_flagged(name))
}

test "a panel whose rate never settles doesn't keep the shares from being learned" {
  var playback = Playback.of_run()
  playback.play(400s, ms => in_turn(ms, at => {
    is_jumpy = at / 5000 % 3 == 2
    at / 10 + if is_jumpy { 400 * (at / 15_000 % 2) } else { 0 }
  }))

  expect names.all(name => playback.usual_share(name) is not none)
}
