// A panel that has been learned for `learned` seconds at one rate, and has now had a minute at
// another.
fn sample(usual_rate: F64, rate: F64, learned: F64 = 600.0) -> Sample {
  Sample {
    usual: Usual { counts: usual_rate * learned, exposure: learned, seconds: learned },
    window: [Tally { counts: rate * 5.0, seconds: 5.0 }; slots_per_window],
  }
}

fn flags(samples: [Sample]) -> Text {
  compare(samples, 5.0)
    .map(verdict => match verdict {
      none => "?"
      some(found) if not found.is_flagged => "ok"
      some(found) => if found.sigmas < 0.0 { "low" } else { "high" }
    })
    .join(" ")
}

// The answers were worked out separately, from the two-by-two table of counts.
test "it's the textbook G-test, so a usual share that's barely known counts for less" {
  (learned, sigmas) = each((600.0, "-4.02"), (30.0, "-2.50"))
  samples = [sample(10.0, 8.0, learned), sample(10.0, 10.0, learned), sample(10.0, 10.0, learned)]
  verdict = compare(samples, 5.0)[0] else panic("it has peers")
  expect verdict.sigmas.to_fixed(2) == sigmas
  expect (verdict.share.to_fixed(3), verdict.usual_share.to_fixed(3)) == ("0.286", "0.333")
}

test "the same fall is noise at a low rate, and a fault at a high one" {
  expect flags([sample(1.0, 0.8), sample(1.0, 1.0), sample(1.0, 1.0)]) == "ok ok ok"
  expect flags([sample(100.0, 80.0), sample(100.0, 100.0), sample(100.0, 100.0)]) == "low ok ok"
}

test "a change that every panel shares flags none" {
  factor = each(0.01, 0.5, 3.0)
  expect flags([20.0, 50.0, 400.0].map(rate => sample(rate, rate * factor))) == "ok ok ok"
}

test "bad panels don't get the good ones flagged" {
  rates = [0.0, 100.0, 100.0, 900.0, 100.0]
  expect flags(rates.map(rate => sample(100.0, rate))) == "low ok ok high ok"
}

test "too few panels, or no counts" {
  expect flags([]) == ""
  expect flags([sample(100.0, 50.0)]) == "?"
  expect flags([sample(100.0, 50.0), sample(100.0, 100.0)]) == "low high"
  expect flags([sample(100.0, 0.0), sample(100.0, 0.0)]) == "? ?"
  expect flags([sample(0.0, 0.0), sample(9.0, 9.0), sample(9.0, 9.0)]) == "ok ok ok"
  expect flags([sample(0.0, 5.0), sample(9.0, 9.0), sample(9.0, 9.0)]) == "high ok ok"
}

test "a panel that missed a bright spell isn't low" {
  var samples = List.filled(3, sample(100.0, 100.0))
  for slot in 0..6 {
    samples[0].window[slot] = Tally {}
    for other in 1..3 { samples[other].window[slot].counts *= 2.0 }
  }

  expect flags(samples) == "ok ok ok"
}

test "a panel that joins under a brighter sky is learned at its true share" {
  var usuals = List.filled(3, Usual {})
  dim = Tally { counts: 500.0, seconds: 5.0 }
  bright = Tally { counts: 1000.0, seconds: 5.0 }
  for _ in 0..100 { learn(edit usuals, [dim, dim, Tally {}]) }
  for _ in 0..10 { learn(edit usuals, [bright, bright, bright]) }
  expect (usuals[2].weight() / usuals[0].weight()).to_fixed(2) == "1.00"
}

type Brightness = Int where 20 <= it <= 300

test "a bright panel that stops counting is low, as long as any other counts" (
  panels: List<(Brightness, Bool)>,
) {
  if panels.all(((_, is_dead)) => is_dead) { return }

  samples =
    panels.map(((rate, is_dead)) => sample(F64(rate), if is_dead { 0.0 } else { F64(rate) }))
  words = flags(samples)
  for index, word in words.words().list() { expect (word == "low") == panels[index].1 }
}
