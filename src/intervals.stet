// The usual time between events, such as a panel's reports.

// Enough that neither two long waits nor an extra event, which makes two short ones, decide it.
const kept_intervals = 6

pub type Intervals { latest: List<Duration> = [] }

pub fn Intervals.new() -> Intervals { Intervals {} }

pub fn Intervals.add(edit self, interval: Duration) {
  if @latest.size >= kept_intervals { _ = @latest.remove(0) }
  @latest.push(interval)
}

// The median of the latest ones, or the longer of the middle two.
pub fn Intervals.usual(self) -> Duration? { @latest.sorted().get(@latest.size / 2) }

pub fn Intervals.shortest(self) -> Duration? { @latest.min() }
pub fn Intervals.is_full(self) -> Bool { @latest.size >= kept_intervals }

test "odd intervals aren't usual until they keep coming" {
  var intervals = Intervals.new()
  expect intervals.usual() is none
  for seconds in [10, 10, 10, 4, 6, 10, 200, 10, 90, 10, 10, 10, 10, 60, 60] {
    intervals.add(1s * seconds)
    expect intervals.usual() == 10s
  }

  intervals.add(60s)
  expect intervals.usual() == 60s
}
