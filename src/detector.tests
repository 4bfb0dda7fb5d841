test "each panel has its own gauge, in the order that they first reported" {
  var detector = Detector.new(Settings {})
  for second in 0..=50 {
    if second <= 10 {
      detector.read(Reading { panel: "west", total: 4 * second }, 1s * second)
    }

    detector.read(Reading { panel: "east", total: 8 * second }, 1s * second)
  }

  detector.read(Reading { panel: "top", total: 9 }, 50s)
  gauges = detector.review(51s)
  expect gauges.map(gauge => gauge.name).join(" ") == "west east top"
  expect gauges.map(gauge => gauge.state)
    == [:stale(41s), :live(Rate { value: 8.0, noise: 0.4 }), :measuring]
  expect gauges[0].trend.last_items(11).first_items(4) == [none, 4.0, 4.0, none]
}

test "a restart is mentioned for one window" {
  var detector = Detector.new(Settings {})
  detector.read(Reading { panel: "A", total: 5000 }, 0s)
  for second in 1..=70 {
    detector.read(Reading { panel: "A", total: second }, 1s * second)
    expect detector.review(1s * second)[0].restart_age
      == if 6 <= second < 66 { 1s * (second - 6) } else { none }
  }
}
