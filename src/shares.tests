import random { Rng }
import ./pretend

// A panel that has been learned for `learned` seconds at one rate, and has now had a minute at
// another.
fn sample(usual_rate: F64, rate: F64, learned: F64 = 600.0) -> Sample {
  Sample {
    usual: Usual { counts: usual_rate * learned, exposure: learned, seconds: learned },
    window: [Tally { counts: rate * 5.0, seconds: 5.0 }; slots_per_window],
  }
}

fn flags(samples: [Sample]) -> Text {
  compare(samples, 5.0)
    .map(verdict => match verdict {
      none => "?"
      some(found) if not found.is_flagged => "ok"
      some(found) => if found.sigmas < 0.0 { "low" } else { "high" }
    })
    .join(" ")
}

// The answers were worked out separately, from the two-by-two table of counts.
test "it's the textbook G-test, so a usual share that's barely known counts for less" {
  (learned, sigmas) = each((600.0, "-4.02"), (30.0, "-2.50"))
  samples = [sample(10.0, 8.0, learned), sample(10.0, 10.0, learned), sample(10.0, 10.0, learned)]
  verdict = compare(samples, 5.0)[0] else panic("it has peers")
  expect verdict.sigmas.to_fixed(2) == sigmas
  expect (verdict.share.to_fixed(3), verdict.usual_share.to_fixed(3)) == ("0.286", "0.333")
}

test "the same fall is noise at a low rate, and a fault at a high one" {
  expect flags([sample(1.0, 0.8), sample(1.0, 1.0), sample(1.0, 1.0)]) == "ok ok ok"
  expect flags([sample(100.0, 80.0), sample(100.0, 100.0), sample(100.0, 100.0)]) == "low ok ok"
}

test "a change that every panel shares flags none" {
  factor = each(0.01, 0.5, 3.0)
  expect flags([20.0, 50.0, 400.0].map(rate => sample(rate, rate * factor))) == "ok ok ok"
}

test "bad panels don't get the good ones flagged" {
  rates = [0.0, 100.0, 100.0, 900.0, 100.0]
  expect flags(rates.map(rate => sample(100.0, rate))) == "low ok ok high ok"
}

test "too few panels, or no counts" {
  expect flags([]) == ""
  expect flags([sample(100.0, 50.0)]) == "?"
  expect flags([sample(100.0, 50.0), sample(100.0, 100.0)]) == "low high"
  expect flags([sample(100.0, 0.0), sample(100.0, 0.0)]) == "? ?"
  expect flags([sample(0.0, 0.0), sample(9.0, 9.0), sample(9.0, 9.0)]) == "ok ok ok"
  expect flags([sample(0.0, 5.0), sample(9.0, 9.0), sample(9.0, 9.0)]) == "high ok ok"
}

test "a panel that missed a bright spell isn't low" {
  var samples = List.filled(3, sample(100.0, 100.0))
  for slot in 0..6 {
    samples[0].window[slot] = Tally {}
    for other in 1..3 { samples[other].window[slot].counts *= 2.0 }
  }

  expect flags(samples) == "ok ok ok"
}

test "a panel that joins under a brighter sky is learned at its true share" {
  var usuals = List.filled(3, Usual {})
  dim = Tally { counts: 500.0, seconds: 5.0 }
  bright = Tally { counts: 1000.0, seconds: 5.0 }
  for _ in 0..100 { learn(edit usuals, [dim, dim, Tally {}]) }
  for _ in 0..10 { learn(edit usuals, [bright, bright, bright]) }
  expect (usuals[2].weight() / usuals[0].weight()).to_fixed(2) == "1.00"
}

type Brightness = Int where 20 <= it <= 300

test "a bright panel that stops counting is low, as long as any other counts" (
  panels: List<(Brightness, Bool)>,
) {
  if panels.all(((_, is_dead)) => is_dead) { return }

  samples =
    panels.map(((rate, is_dead)) => sample(F64(rate), if is_dead { 0.0 } else { F64(rate) }))
  words = flags(samples)
  for index, word in words.words().list() { expect (word == "low") == panels[index].1 }
}

// A healthy panel, which is measured from one slot on, except for a while.
data Joiner { rate: F64, from: Int, away: (Int, Int) = (0, 0) }

fn noisy_slot(edit rng: Rng, panels: [Joiner], slot: Int) -> List<Tally> {
  sky = 1.0 + 0.3 * (F64(slot) / 40.0).sin()
  panels.map(panel => {
    if slot < panel.from or panel.away.0 <= slot < panel.away.1 { return Tally {} }
    Tally { counts: F64(pretend.muons(edit rng, sky * panel.rate, 5s)), seconds: 5.0 }
  })
}

// Learns this many slots, and returns how far each panel is from its usual share in the next
// window.
fn noisy_sigmas(edit rng: Rng, panels: [Joiner], slots: Int) -> List<F64> {
  var usuals = List.filled(panels.size, Usual {})
  for slot in 0..slots { learn(edit usuals, noisy_slot(edit rng, panels, slot)) }

  var samples = usuals.map(usual => Sample { usual, window: [Tally {}; slots_per_window] })
  for slot in 0..slots_per_window {
    for index, tally in noisy_slot(edit rng, panels, slots + slot) {
      samples[index].window[slot] = tally
    }
  }

  compare(samples, 99.0).map(verdict => verdict?.sigmas else panic("they all count"))
}

// Each level is twice as bright as the one below.
type Level = Int where 0 <= it <= 10
type Slots = Int where 0 <= it <= 120
type Joiners = List<(Level, Slots)> where 1 <= it.size <= 4

// A flag is as likely as the spread of the standard deviations makes it, and that should be 1.
fn expect_true_noise(panels: [Joiner], slots: Int, seed: u16, margin: F64 = 0.25) {
  var rng = random.new(seed), squares = List.filled(panels.size, 0.0)
  for _ in 0..300 {
    for index, sigmas in noisy_sigmas(edit rng, panels, slots) { squares[index] += sigmas * sigmas }
  }

  for sum in squares { expect ((sum / 300.0).sqrt() - 1.0).abs() < margin }
}

test "whenever panels join, and however bright they are, the noise is the size it's taken to be" (
  first: (Level, Level),
  joiners: Joiners,
  longer_by: Slots,
  seed: u16,
) {
  panels = ([(first.0, Slots(0)), (first.1, Slots(0))] + joiners).map(((level, from)) => Joiner {
    rate: F64(8 << level),
    from,
  })

  // A share is known after half a window.
  last = panels.map(panel => panel.from).max() else 0
  expect_true_noise(panels, last + 6 + longer_by, seed)
}

test "so it is if two bright panels join together" {
  panels = [(8.0, 0), (8.0, 0), (2048.0, 58), (16.0, 2), (512.0, 58)]
  expect_true_noise(panels.map(((rate, from)) => Joiner { rate, from }), 70, 0)
}

test "so it is if a bright panel is away while its late twin is learned against dim ones" {
  twin_from = each(0, 120)
  panels = [
    Joiner { rate: 10.0, from: 0 },
    Joiner { rate: 10.0, from: 0 },
    Joiner { rate: 3000.0, from: 120 },
    Joiner { rate: 3000.0, from: twin_from, away: (130, 200) },
  ]

  // The two have had little time together, which is a limit in README.md.
  expect_true_noise(panels, 200, 1, margin: 0.45)
}

// A panel's counts in a slot are 0 or a power of ten, or it isn't measured.
type Power = Int where 0 <= it <= 7

test "however wildly the counts swing, every share that's learned is a number" (
  slots: List<[Power?; 4]>,
) {
  expect_numbers(slots)
}

test "so it is for an absent panel whose elders stop counting" {
  expect_numbers([
    [0, 0, none, none],
    [none, 3, none, 0],
    [0, 4, 0, none],
    [none, none, 0, 5],
    [none, 4, 3, 0],
  ])
}

fn expect_numbers(slots: [[Power?; 4]]) {
  var usuals = List.filled(4, Usual {})
  for powers in slots {
    learn(edit usuals, powers.map(power => match power {
      some(digits) => Tally { counts: (10.0.powi(digits) / 10.0).floor(), seconds: 5.0 }
      none => Tally {}
    }))

    for usual in usuals {
      expect usual.seconds == 0.0 or 0.0 < usual.weight() < F64.infinity()
    }
  }
}
