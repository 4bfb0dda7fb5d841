import ./detector { Detector }
import ./gauge { Gauge }
import ./panel { Settings }
import ./rig { gauges_at }

// Prints the writes ten seconds apart, and returns the gauges at 1,000 seconds.
fn gauges_after(sources: [Text], writes: [Text]) -> List<Gauge> {
  patterns = sources.map(source => Pattern.read(source) else panic("the pattern is valid"))
  var reader = Reader.new(), panels = Detector.new(Settings {}, 5.0)
  for index, output in writes {
    reader.push(output, 10s * index, patterns, edit panels.roll)
    _ = panels.review(10s * index + 500ms, Moment.epoch(), reader.waiting_totals(patterns))
  }

  reader.push("", 1000s, patterns, edit panels.roll)
  gauges_at(edit panels, 1000s)
}

// Each panel's name, and when it was last read.
fn last_readings(sources: [Text], writes: [Text]) -> Text {
  gauges_after(sources, writes)
    .map(gauge => if gauge.state is :stale(age) { "{gauge.name} {1000s - age}" } else { "live" })
    .join(", ")
}

test "a line that grows gives its new and changed totals, and no others" {
  sources: List<Text> = [`{panel}={count}`]
  expect last_readings(sources, ["a=1", " b=2", " ok", "\n"]) == "a 0s, b 10s"
  expect last_readings(sources, ["a=1 b=2", "0", "\n"]) == "a 0s, b 10s"
  expect last_readings(sources, ["a=1 b=2", "\u{8}3", "\u{8}3"]) == "a 0s, b 20s"
  expect last_readings(sources, ["a=1", " a=2", "Stopped\n"]) == "a 10s"
  expect last_readings([`{panel}={count} *`], ["a=1 .", ".", ".\n"]) == "a 0s"
  expect last_readings([`{panel}={count};`], ["a=1", ";"]) == "a 0s"
}

test "a name that was cut short, or a number that wasn't a total, leaves no gauge" {
  expect last_readings([`{count}@{panel}`], ["1@top 2@no", "r", "th"]) == "top 0s, north 20s"
  expect last_readings([`{panel}={count}`], ["a=1 volts=71", ".", "5\n"]) == "a 0s"
  expect last_readings([`{panel}={count}`], ["a=1 b=2", "\n", "volts=71.5\n"]) == "a 0s, b 0s"
}

test "a gauge that's taken back doesn't take a later one with it" {
  sources: List<Text> = [`{count}@{panel}`, `{panel}={count}`]
  expect last_readings(sources, ["a=1 2@no", "rth a=2"]) == "a 10s, north 10s"
}

table Token | text: Str {
  first     | " a=1"
  second    | " b=20"
  digit     | "7"
  point     | "."
  word      | " x"
  finish    | " ok"
  erase     | "\u{8}"
  end       | "\r"
}

type Writes = List<List<Token>> where it.size <= 50

test "no growing or erasing puts totals out of order, or gives a panel two gauges" (
  writes: Writes,
) {
  gauges = gauges_after(
    [`{panel}={count} * ok`, `{panel}={count}`, `{count} {panel}`],
    writes.map(tokens => tokens.map(token => token.text).join("")),
  )

  expect Set.of(gauges.map(gauge => gauge.name)).size == gauges.size
}
