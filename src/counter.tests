// Reads the totals a second apart, for a panel that usually has `rate` counts in a second. Returns
// a word for each step: its counts, = for a repeat, ? for a doubt, or its name.
fn steps(rate: F64, totals: [Total], rollovers: [Rollover] = usual_rollovers) -> Text {
  var counter = Counter.new(totals[0], rollovers), changed_at = 0, words = List<Text>()
  for second in 1..totals.size {
    step = counter.read(totals[second], 1s * second, rate * F64(second - changed_at))
    if step is not :doubted and step is not :repeated { changed_at = second }
    words.push(match step {
      :counted(counts) | :rolled_over(counts) => "{counts}"
      :repeated => "="
      :doubted => "?"
      :restarted => "restart"
      :skipped => "skip"
    })
  }

  words.join(" ")
}

test "a total that's printed again adds nothing" {
  expect steps(10.0, [100, 110, 110, 120]) == "10 = 10"
  expect steps(10.0, [100, 110, 120, 100, 110, 120, 130]) == "10 10 ? ? = 10"
}

test "a restart adds nothing, and counting goes on after it" {
  expect steps(10.0, [5000, 0, 10, 20, 30, 40, 50, 60]) == "? ? ? ? ? restart 10"
  expect steps(10.0, [5000, 0, 0, 0, 0, 0, 0, 0]) == "? ? ? ? ? restart ="
}

test "totals from before a restart add nothing after it" {
  expect steps(10.0, [90, 100, 0, 10, 20, 30, 40, 50, 90, 100, 50, 60])
    == "10 ? ? ? ? ? restart ? ? = 10"
}

test "old output that's mistaken for a restart isn't counted twice" {
  expect steps(10.0, [100, 150, 100, 100, 100, 100, 100, 100, 160, 170])
    == "50 ? ? ? ? ? restart skip 10"
}

test "a slow counter may go over the same totals after a restart" {
  totals = List.filled_by(21, n => Total(n))
  expect steps(1.0, totals + totals[..14]).ends_with("1 ? ? ? ? ? restart ? ? ? ? ? 6 1 1")
}

test "a rollover loses no counts" {
  top = each(65_536, 16_777_216, 4_294_967_296)
  expect steps(10.0, [top - 16, top - 6, 4, 14]) == "10 10 10"
  expect steps(10.0, [984, 994, 4, 14], [1000]) == "10 10 10"
}

test "a rollover onto the totals of the lap before is counted late, but in full" {
  lap = List.filled_by(20, n => Total(50 * n))
  expect steps(50.0, lap + lap[..8], [1000]).ends_with("50 ? ? ? ? ? 300 50 50")
}

test "a restart near the top isn't a rollover" {
  expect steps(10.0, [65_000, 0, 10, 20, 30, 40, 50]) == "? ? ? ? ? restart"
}

test "with no rate yet, only a short way round is a rollover" {
  var near = Counter.new(65_530, usual_rollovers), far = Counter.new(50_000, usual_rollovers)
  expect near.read(4, 1s, none) == :rolled_over(10)
  expect far.read(4, 1s, none) == :doubted
}

test "a garbled total adds nothing, but a real surge is counted in full" {
  expect steps(10.0, [1230, 12_405, 12, 1260]) == "? ? 30"
  expect steps(10.0, [0, 1000, 2000, 3000, 4000, 5000, 6000]) == "? ? ? ? ? 6000"
}

type Noise = Int where -20 <= it <= 20

// The panel counts for a second and prints its total, or the console prints some earlier totals.
type Happening = tick(Noise) | reprint(List<u8>)

test "whatever is printed again, the counts are those that the panel had" (
  before_rollover: u8,
  happenings: List<Happening>,
) {
  start = 65_535 - 4 * Int(before_rollover)
  var counter = Counter.new(start, usual_rollovers), printed: List<Total> = [start]
  var now = 0s, real = 0, counted = 0
  for happening in happenings {
    totals: List<Total> = match happening {
      :tick(noise) => {
        now += 1s
        real += 50 + noise
        printed.push((start + real) % 65_536)
        [printed[printed.size - 1]]
      }
      :reprint(picks) => picks.map(pick => printed[Int(pick) % printed.size])
    }

    for total in totals {
      if counter.read(total, now, 50.0) is :counted(n) | :rolled_over(n) { counted += n }
      expect counted == real
    }
  }
}

test "the last 4,096 totals are remembered" {
  var counter = Counter.new(0, usual_rollovers)
  for total in 1..=5000 { _ = counter.read(total, 1s * total, 1.0) }
  expect counter.believed.in_order.into_list() == List.filled_by(4096, n => Total(905 + n))
}

// Prints the totals this far apart, for a panel with 10 counts a second that was last measured at
// 0s, and returns the counts that they add.
fn replay(edit counter: Counter, totals: [Total], from: Duration, gap: Duration) -> Int {
  var added = 0
  for index, total in totals {
    now = from + gap * index
    if counter.read(total, now, 10.0 * now.float_seconds()) is :counted(n) | :rolled_over(n) {
      added += n
    }
  }

  added
}

test "a log from before this session adds nothing as it passes the current total" {
  var counter = Counter.new(305, usual_rollovers)
  expect replay(edit counter, List.filled_by(500, n => Total(10 * n)), 500ms, 1ms) == 0
  expect counter.read(325, 2s, 20.0) == :counted(20)
}

test "a history that takes a minute to come down a slow line adds nothing" {
  log = List.filled_by(600, n => Total(10 * n))
  var counter = Counter.new(0, usual_rollovers)
  for index, total in log { _ = counter.read(total, 1s * (index - 599), 10.0) }
  expect replay(edit counter, log, 0s, each(100ms, 400ms)) == 0
  expect counter.total == 5990
}

test "a restart from a small total isn't counted as a slow rise when it passes that total" {
  expect steps(100.0, [250, 98, 203, 301, 399]) == "? ? restart 98"

  // A garbled total is followed by all the counts, and a remembered one may be old output.
  expect steps(100.0, [250, 35, 450]) == "? 200"
  expect steps(100.0, [150, 250, 150, 260]) == "100 ? 10"

  // Nor is it settled early by a total from before an earlier restart.
  expect steps(100.0, [610, 0, 100, 200, 300, 400, 500, 600, 5, 610]).ends_with("100 ? ?")
}
