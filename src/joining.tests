// Panels that join a detector whose shares are already known.
import ./playback { Playback }
import ./reports { status_line }

// A and C count 10 a second, with a chance dip of 2.1σ after this second.
fn dim_pair(second: Int, dips_after: Int) -> Text {
  total = 10_000 + 10 * second - 3 * (second - dips_after).clamp(0, 5)
  status_line([total; 2], "A C")
}

// B counts 100 a second from 200 s, and 50 from 400 s.
fn late_b(second: Int) -> Text {
  if second < 200 { return "" }
  "  panel B: {1 + 100 * (second - 200) - 50 * max(second - 400, 0)}"
}

test "a chance dip doesn't get a bright panel that joins late flagged, but its own fault does" {
  var playback = Playback.of_run()
  for until in [400s, 460s] {
    playback.play_seconds(until, second => "{dim_pair(second, 205)}{late_b(second)}\r\n")
    if until == 400s {
      expect not playback.was_flagged("B") and playback.says("B", "ok")
      expect playback.usual_share("B") is some(share) and 82.0 <= share <= 85.0
    }
  }

  expect playback.says("B", "LOW")
    and not playback.was_flagged("A")
    and not playback.was_flagged("C")
}
