// Decides which panels have departed from their usual share of the counts.
//
// The weather moves every panel's rate together, so a panel is only ever compared with the others,
// and only over the slots in which they were measured too.
import ./slots { Amount, Tally, slots_per_window }

// Half a count is added to what's been learned, so that no panel's weight is 0.
const prior_counts = 0.5

// What has been learned of a panel. `exposure` is its measured time, scaled by how bright the sky
// was, so that panels can be compared even if they were learned at different times.
pub data Usual {
  counts: Amount = 0.0,
  exposure: Amount = 0.0,
  seconds: Amount = 0.0,
  // What the panels with more exposure, its elders, have counted beside it. Each one's counts are
  // scaled by the part of its exposure that this panel lacks, so a twin's add nothing.
  elder_counts: Amount = 0.0,
}

// Its counts in a second under the usual sky. Its usual share is its part of all the weights.
fn Usual.weight(self) -> F64 { (@counts + prior_counts) / @exposure }

// Adds one slot to what's usual. `tallies` has each panel's part, or an empty one to leave it out.
pub fn learn(edit usuals: [Usual], tallies: [Tally]) {
  require usuals.size == tallies.size

  // A panel on its own says nothing about its share.
  if tallies.count(tally => tally.seconds > 0.0) < 2 { return }

  var counted = 0.0, expected = 0.0
  for index, tally in tallies {
    if usuals[index].exposure == 0.0 { continue }
    counted += tally.counts
    expected += usuals[index].weight() * tally.seconds
  }

  excesses = List.filled_by(usuals.size, index => {
    (usual, tally) = (usuals[index], tallies[index])
    if usual.exposure == 0.0 or expected == 0.0 { return 0.0 }
    tally.counts - counted * usual.weight() * tally.seconds / expected
  })

  sky = (counted + prior_counts) / (expected + prior_counts)
  for index, tally in tallies {
    edit usual = usuals[index]
    usual.counts += tally.counts
    usual.exposure += tally.seconds * sky
    usual.seconds += tally.seconds
  }

  align(edit usuals, tallies, excesses)
}

// Keeps each panel's weight in the proportion to its elders' that their counts have had since it
// joined. Otherwise a bright newcomer would set the sky by its own weight, and so keep the noise of
// its first slot. This changes no weight if all have had the same exposure.
//
// `excesses` are the counts that each had in this slot beyond its share. A weight is multiplied by
// dividing the exposure, so that the counts stay true.
fn align(edit usuals: [Usual], tallies: [Tally], excesses: [F64]) {
  var elders = Elders {}
  for index in eldest_first(usuals) {
    edit usual = usuals[index]
    if tallies[index].seconds == 0.0 {
      elders.align_absent(edit usual)
    } else {
      elders.align_present(edit usual, tallies[index].counts, excesses[index])
    }
  }
}

// Sums over the panels that have more exposure than the one in hand, and were measured in the slot.
// Below, e is that panel's exposure, and an elder has exposure eᵢ, and nᵢ counts in the slot, of
// which xᵢ are its excess.
data Elders {
  counts: F64 = 0.0,               // Σ nᵢ
  counts_per_exposure: F64 = 0.0,  // Σ nᵢ / eᵢ
  excess: F64 = 0.0,               // X = Σ xᵢ
  // Their weight is now W + G + S.
  weight: F64 = 0.0,               // W, what it was before the slot
  gain: F64 = 0.0,                 // G = Σ xᵢ / eᵢ, what their excess has added
  shift: F64 = 0.0,                // S, what aligning them has added
  // The weight of those that weren't measured in it, which have no part in the other sums.
  absent_weight: F64 = 0.0,
}

// All of their excess came in this panel's time, so they've counted W e + X beside it. Their weight
// spreads that over their own longer time, and would have it that they'd counted (W + G + S) e. To
// stay in proportion, the panel's weight is multiplied by
//
//   (W + G + S) e / (W e + X)  =  1 + ((G + S) e - X) / (W e + X)
//
// Then it's added to the sums, as an elder of the rest.
fn Elders.align_present(edit self, edit usual: Usual, counts: F64, excess: F64) {
  (exposure, unaligned) = (usual.exposure, usual.weight())

  // This is Σ nᵢ (1 - e / eᵢ), so a twin's counts add nothing.
  usual.elder_counts += max(@counts - @counts_per_exposure * exposure, 0.0)
  missing = (@gain + @shift) * exposure - @excess
  usual.exposure /= 1.0 + missing / @counts_beside(usual, @excess)

  gain = excess / exposure
  @counts += counts
  @counts_per_exposure += counts / exposure
  @excess += excess
  @weight += unaligned - gain
  @gain += gain
  @shift += usual.weight() - unaligned
}

// The slot says nothing of a panel that wasn't measured in it, so that one only follows their
// shift. Its weight is multiplied by
//
//   (W + G + S) / (W + G)  =  1 + S e / (W e + G e)
fn Elders.align_absent(edit self, edit usual: Usual) {
  (exposure, unaligned) = (usual.exposure, usual.weight())
  usual.exposure /= 1.0 + @shift * exposure / @counts_beside(usual, @gain * exposure)
  @absent_weight += unaligned
}

// The divisor in both formulas: what they've counted in this panel's time, or W e + `excess`. The
// absent ones may have counted beside it too, or may have gone before it joined. So they add what
// its `elder_counts` show, up to their weight times e.
fn Elders.counts_beside(self, usual: Usual, excess: F64) -> F64 {
  present = max(@weight * usual.exposure + excess, 0.0)
  min(max(usual.elder_counts, present), present + @absent_weight * usual.exposure) + prior_counts
}

// The positions of the panels that have been learned. Each is taken to have been learned alongside
// all those with more exposure.
fn eldest_first(usuals: [Usual]) -> List<Int> {
  var positions = List.filled_by(usuals.size, index => index)
  positions.retain(index => usuals[index].exposure > 0.0)
  positions.sort_by(index => -usuals[index].exposure)
  positions
}

// For each panel, the variance of the logarithm of its usual odds against the rest. Those are only
// known from the time that they've had together, however long the elders were learned before that.
//
// The logarithm of the odds between two counts a and b has a variance of 1/a + 1/b. So take a panel
// of weight w and exposure e, where all the weights add up to A and the rest's to R = A - w. It has
//
//   (1/w + 1/R) / e  +  U (A / R)²
//
// The first term would be all of it if the rest had been learned for as long. U is what the younger
// panels add to the variance of the logarithm of its share, and A / R turns a share into odds. U
// sums each step down from an exposure e₁ to the next, e₂, below which the weights add up to Y:
//
//   (1/e₂ - 1/e₁) Y / (A - Y) / A
//
// That's the extra variance of the odds of Y against A - Y, times the square of their part, Y / A.
fn variances(usuals: [Usual]) -> List<F64> {
  var found = List.filled(usuals.size, 0.0)
  order = eldest_first(usuals)
  all_weights = usuals.sum(usual => usual.weight())

  // These are Y and U.
  var younger = 0.0, unsure = 0.0
  for rank, index in reverse order {
    usual = usuals[index]
    if order.get(rank + 1) is some(next) {
      elders = max(all_weights - younger, usual.weight())
      unsure += (1.0 / usuals[next].exposure - 1.0 / usual.exposure) * younger / elders
        / all_weights
    }

    rest = max(all_weights - usual.weight(), prior_counts / usual.exposure)
    found[index] =
      (1.0 / usual.weight() + 1.0 / rest) / usual.exposure + unsure * (all_weights / rest).powi(2)
    younger += usual.weight()
  }

  found
}

// A panel's part in a comparison. Something has to have been learned of it.
pub data Sample { usual: Usual, window: [Tally; slots_per_window] } where usual.exposure > 0.0

// The shares are fractions of all the panels that were compared. `sigmas` is how far the panel is
// above its usual share, in standard deviations of counting noise.
pub data Verdict { share: F64, usual_share: F64, sigmas: F64, is_flagged: Bool }

// Returns a verdict for each sample, or none if there was nothing to compare it with.
//
// One bad panel moves the others' shares too. So the worst is flagged and set aside, and the rest
// are compared again without it. If the last two disagree, either may be at fault. If those that
// are left have no counts, each is compared with the last that had some.
pub fn compare(samples: [Sample], limit: F64) -> List<Verdict?> {
  var sigmas: List<F64?> = List.filled(samples.size, none)
  var remaining = List.filled_by(samples.size, index => index)
  var last_set_aside: Int? = none
  while remaining.size >= 2 {
    sums = Sums.new(samples, remaining)
    if last_set_aside is some(other) and sums.counts.all(counts => counts == 0.0) {
      for index in remaining {
        variance = variances([samples[index].usual, samples[other].usual])[0]
        sigmas[index] = departure(samples[index], Sums.new(samples, [index, other]), variance)
      }

      break
    }

    for position, variance in variances(remaining.map(index => samples[index].usual)) {
      index = remaining[position]
      sigmas[index] = departure(samples[index], sums, variance)
    }

    worst =
      remaining.find_max_by(index => (sigmas[index] else 0.0).abs()) else panic("there are two")
    if remaining.size == 2 or not is_beyond(sigmas[remaining[worst]] else 0.0, limit) { break }
    last_set_aside = remaining.remove(worst)
  }

  all_rates = samples.sum(rate_of)
  all_weights = samples.sum(sample => sample.usual.weight())
  List.filled_by(samples.size, index => sigmas[index].map(distance => Verdict {
    share: rate_of(samples[index]) / all_rates,
    usual_share: samples[index].usual.weight() / all_weights,
    sigmas: distance,
    is_flagged: is_beyond(distance, limit),
  }))
}

fn is_beyond(sigmas: F64, limit: F64) -> Bool { sigmas.abs() > limit }

fn rate_of(sample: Sample) -> F64 {
  var total = Tally {}
  for tally in sample.window { total.add(tally) }
  total.rate()?.value else 0.0
}

// Totals over the panels that are being compared, in each slot.
data Sums {
  counts: [F64; slots_per_window] = [0.0; slots_per_window],
  weights: [F64; slots_per_window] = [0.0; slots_per_window],
}

fn Sums.new(samples: [Sample], included: [Int]) -> Sums {
  var sums = Sums {}
  for index in included {
    sample = samples[index]
    for slot, tally in sample.window {
      sums.counts[slot] += tally.counts
      sums.weights[slot] += sample.usual.weight() * tally.seconds
    }
  }

  sums
}

// Some counts, divided between one panel and the rest.
data Split { own: F64 = 0.0, others: F64 = 0.0 }

fn Split.total(self) -> F64 { @own + @others }

// Returns none if there were no counts while both this panel and another were measured.
fn departure(sample: Sample, sums: Sums, variance: F64) -> F64? {
  var observed = Split {}, expected = Split {}
  for slot, tally in sample.window {
    own = sample.usual.weight() * tally.seconds
    others = sums.weights[slot] - own
    if own == 0.0 or others <= 0.0 { continue }

    observed.own += tally.counts
    observed.others += sums.counts[slot] - tally.counts
    expected.own += sums.counts[slot] * own / sums.weights[slot]
    expected.others += sums.counts[slot] * others / sums.weights[slot]
  }

  if expected.own == 0.0 or expected.others == 0.0 { return none }

  // The usual share has counting noise of its own. It stands in the test as a sample in the
  // expected proportion, of the size that has the same `variance`.
  scale = (1.0 / expected.own + 1.0 / expected.others) / variance
  g_test(observed, Split { own: expected.own * scale, others: expected.others * scale })
}

// The likelihood-ratio test of whether two samples are split alike, as standard deviations. Unlike
// a difference divided by its error, it holds up when there are only a few counts.
fn g_test(recent: Split, usual: Split) -> F64 {
  both = Split { own: recent.own + usual.own, others: recent.others + usual.others }
  var deviance = 0.0
  for sample in [recent, usual] {
    part = sample.total() / both.total()
    deviance += surprise(sample.own, both.own * part) + surprise(sample.others, both.others * part)
  }

  // Rounding can leave it just below 0.
  sigmas = max(deviance, 0.0).sqrt()
  if recent.own * usual.others < usual.own * recent.others { -sigmas } else { sigmas }
}

fn surprise(observed: F64, expected: F64) -> F64 {
  if observed > 0.0 { 2.0 * observed * (observed / expected).ln() } else { 0.0 }
}
