// One detector panel: when its counts came, what its rate is, and whether it's still reporting.
import ./counter { Counter, Rollover, burst_time }
import ./history { Amount, History, Rate }
import ./pattern { Total }

pub type Period = Duration where it >= 1s, "must be at least 1s"

pub data Settings {
  window: Period = 60s,
  stale_after: Period = 30s,
  rollovers: List<Rollover> = counter.usual_rollovers,
}

const least_patience = 5s

// The counts since `measured_to`, while more totals may arrive with them. They aren't measured if
// the time when they began isn't known.
data Burst { began: Duration, latest: Duration, counts: Amount = 0.0, is_measured: Bool }

pub type Panel {
  pub readonly history: History,
  measured_to: Duration,
  pub readonly heard_at: Duration,
  pub readonly restarted_at: Duration? = none,
  pub readonly stale_after: Duration,
  counter: Counter,
  burst: Burst?,
  believed_at: Duration,
  changed_at: Duration,
  // How long the total has to stand still to mean that there were no counts. Until then, it may
  // only be that the console hasn't read the panel again.
  patience: Duration,
  // When a stale panel's total was last printed again.
  repeated_at: Duration? = none,
  // The latest rate that was known, even from before a restart.
  pace: F64? = none,
}

pub fn Panel.new(total: Total, at: Duration, settings: Settings) -> Panel {
  Panel {
    history: History.new(settings.window),
    measured_to: at,
    heard_at: at,
    stale_after: settings.stale_after,
    counter: Counter.new(total, settings.rollovers),
    burst: Burst { began: at, latest: at, is_measured: false },
    believed_at: at,
    changed_at: at,
    patience: settings.stale_after,
  }
}

// The age of the last reading, if that's too long ago.
pub fn Panel.stale_age(self, now: Duration) -> Duration? {
  age = now - @heard_at
  if age >= @stale_after { age } else { none }
}

pub fn Panel.last_slot(self) -> Int { @history.slot_at(@measured_to) }

// The average over the window that ends with the last measurement.
pub fn Panel.rate(self) -> Rate? { @history.window(@last_slot()).rate() }

// Takes a total that was printed at this time. Totals have to be passed in the order of printing.
pub fn Panel.read(edit self, total: Total, at: Duration) {
  @catch_up(at)
  was_stale = @stale_age(at) is not none
  match @counter.read(total, at, @expected_counts(at)) {
    // The panel isn't silent while its totals are being checked, but that can't go on forever.
    :doubted => {
      if not was_stale and at - @believed_at < @stale_after + counter.settling_time {
        @heard_at = at
      }

      return
    }
    :repeated => {
      if was_stale and not @is_repeating(at) { return }
      if @burst is none and at - @changed_at >= @patience { @measure(at, 0.0) }
    }
    // After a silence, a restart could pass for a rollover.
    :rolled_over(_) if was_stale => @start_again(at)
    :counted(counts) | :rolled_over(counts) => {
      burst = @burst else Burst { began: at, latest: at, is_measured: true }
      @burst = Burst { ..burst, latest: at, counts: burst.counts + F64(counts) }
    }
    :restarted => {
      @start_again(at)
      @restarted_at = at
    }
    :skipped => @start_again(at)
  }

  @heard_at = at
  @believed_at = at
}

// Measures the last totals, if no more can join them. Call it before looking at the rate.
pub fn Panel.catch_up(edit self, now: Duration) {
  burst = @burst else return
  if now - burst.began < burst_time { return }

  if burst.is_measured {
    @measure(burst.latest, burst.counts)
    @patience = min(max((burst.latest - @changed_at) * 3, least_patience), @stale_after)
  }

  @measured_to = burst.latest
  @changed_at = burst.latest
  @burst = none
}

fn Panel.expected_counts(self, at: Duration) -> F64? {
  in_all = (try @pace) * (at - @measured_to).float_seconds()
  max(in_all - (@burst?.counts else 0.0), 0.0)
}

// Notes that a stale panel's total was printed again, and returns whether that keeps happening. A
// console that redraws its screen does it once, which shouldn't bring the panel back to life.
fn Panel.is_repeating(edit self, at: Duration) -> Bool {
  if @repeated_at is some(before) and at - before < @stale_after {
    return at - before >= burst_time
  }

  @repeated_at = at
  false
}

fn Panel.measure(edit self, to: Duration, counts: Amount) {
  @history.add(@measured_to, to, counts)
  @measured_to = to
  if @rate() is some(rate) { @pace = rate.value }
}

fn Panel.start_again(edit self, at: Duration) {
  @measured_to = at
  @burst = Burst { began: at, latest: at, is_measured: false }
}
