import ./rig { gauges_at }
import ./slots { Rate }

test "each panel has its own gauge, in the order that they first reported" {
  var detector = Detector.new(Settings {}, 5.0)
  for second in 0..=50 {
    if second <= 10 { detector.roll.read("west", 4 * second, 1s * second) }

    detector.roll.read("east", 8 * second, 1s * second)
  }

  detector.roll.read("top", 9, 50s)
  gauges = gauges_at(edit detector, 51s)
  expect gauges.map(gauge => gauge.name).join(" ") == "west east top"
  expect gauges.map(gauge => gauge.state) == [
    :stale(41s),
    :live(Rate { value: 8.0, noise: (8.0 * 49.0).sqrt() / 49.0 }, :learning),
    :measuring,
  ]
  expect gauges[0].trend.last_items(11).first_items(4) == [none, 4.0, 4.0, none]
}
