// Panels that join a detector whose shares are already known.
import ./playback { Playback }
import ./reports { status_line }

// A and C count 10 a second, with a chance dip of 2.1σ after this second.
fn dim_pair(second: Int, dips_after: Int) -> Text {
  total = 10_000 + 10 * second - 3 * (second - dips_after).clamp(0, 5)
  status_line([total; 2], "A C")
}

// B counts 100 a second from 200 s, and 50 from 400 s.
fn late_b(second: Int) -> Text {
  if second < 200 { return "" }
  "  panel B: {1 + 100 * (second - 200) - 50 * max(second - 400, 0)}"
}

test "a chance dip doesn't get a bright panel that joins late flagged, but its own fault does" {
  var run = Playback.new()
  for until in [400s, 460s] {
    run.play(until, ms => {
      if ms % 1000 == 0 { "{dim_pair(ms / 1000, 205)}{late_b(ms / 1000)}\r\n" } else { "" }
    })

    if until == 400s {
      expect not run.was_flagged("B") and run.says("B", "ok")
      expect run.usual_share("B") is some(share) and 82.0 <= share <= 85.0
    }
  }

  expect run.says("B", "LOW") and not run.was_flagged("A") and not run.was_flagged("C")
}
