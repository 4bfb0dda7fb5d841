// The menu's keys that lose something, and commands that are typed with the menu left open.
import ./playback { Playback, menu_key, relearn_keys }
import ./reports { report }

const up = "\u{1b}[A"
const escape = "\u{1b}"

fn halving_b(ms: Int) -> Text {
  if ms % 1000 != 0 { return "" }
  steady = 10_000 + ms / 10
  report([steady, steady - max(ms - 110_000, 0) / 20, steady])
}

fn b_falls_silent(ms: Int) -> Text {
  line = halving_b(ms)
  if ms <= 100_000 { line } else { line.replace("panel B", "gone") }
}

test "typing restart while scrolled back forgets no share, and nor does r until y follows" {
  var playback = Playback.of_run()
  playback.play(150s, halving_b)
  expect playback.press("{menu_key}{up}restart\r") == "restart\r".bytes
  playback.play(160s, halving_b)
  expect playback.press("{menu_key}r{escape}").is_empty()
  playback.play(260s, halving_b)
  expect playback.says("B", "LOW") and playback.usual_share("B") == 33.3
  expect playback.times_of("", "relearn").is_empty()

  playback.play(261s, halving_b)
  expect playback.press(relearn_keys).is_empty()
  playback.play(262s, halving_b)
  expect playback.times_of("", "relearn") == [261s]
  expect ["A", "B", "C"].all(name => playback.says(name, "learning"))
}

test "typing dim while scrolled back drops no panel, and nor does d until y follows" {
  var playback = Playback.of_run()
  playback.play(135s, b_falls_silent)
  expect playback.press("{menu_key}{up}dim") == "dim".bytes
  playback.play(140s, b_falls_silent)
  expect playback.press("{menu_key}d").is_empty()
  playback.play(142s, b_falls_silent)
  expect playback.says("B", "STALE")
  rule = playback.screen().lines()[4]
  expect rule.contains("Drop") and rule.contains(" y ") and rule.contains(" Esc ")

  expect playback.press("y").is_empty()
  expect playback.gauge("B").is_empty() and playback.says("A", "ok") and playback.says("C", "ok")
  expect playback.times_of("B", "dropped") == [142s]
}

test "a y that's pasted confirms nothing" {
  var playback = Playback.of_run()
  expect playback.press("{menu_key}r\u{1b}[200~y\u{1b}[201~") == "ry".bytes
  expect playback.screen().contains("Ctrl-] menu") and playback.times_of("", "relearn").is_empty()
}
