// Drawn lives of a panel, with old output drawn among its reports.
import ./detector { Detector, Gauge }
import ./panel { Settings }
import ./pattern { Reading, Total }

type Seconds = Int where 1 <= it <= 40
type Phase = counting(Seconds) | standing(Seconds) | silent(Seconds) | restart
type Life = List<Phase> where it.size <= 8

// The total that a panel prints at each second, on a 16-bit counter. It begins by counting for 20
// seconds, and ends with 40 of silence.
fn totals_of(life: [Phase], start: u16, counts: fn(Int) -> Int) -> List<Total?> {
  var totals = List<Total?>(), total = Int(start)
  for phase in [Phase.counting(20)] + life + [Phase.silent(40)] {
    match phase {
      :counting(seconds) => for _ in 0..seconds {
        total = (total + counts(totals.size)) % 65_536
        totals.push(total)
      }
      :standing(seconds) => totals.grow_by(seconds, total)
      :silent(seconds) => totals.grow_by(seconds, none)
      :restart => total = 0
    }
  }

  totals
}

fn print(edit detector: Detector, name: Str, totals: [Total], at: Duration) {
  for total in totals { detector.read(Reading { panel: name, total }, at) }
}

type Form = whole | newest_first | last_ten | with_earlier_session | twice

fn history(form: Form, totals: [Total]) -> List<Total> {
  match form {
    :whole => copy totals
    :newest_first => totals.reversed()
    :last_ten => copy totals.last_items(10)
    :with_earlier_session =>
      List.filled_by(40, n => Total(totals.last() else 0) + 77 * (n + 1)) + totals
    :twice => totals + totals
  }
}

const short_window = Settings { window: 12s, stale_after: 8s }

test "a history changes nothing that the gauges say" (
  life: Life,
  start: u16,
  is_dim: Bool,
  every_nth: Seconds,
  form: Form,
) {
  totals =
    totals_of(life, start, second => if is_dim { second % 3 } else { 80 + second * second % 41 })

  // This may put off the restart, which is allowed.
  if form is :newest_first and is_dim and life.has(:restart) { return }

  var with_history = Detector.new(short_window, 5.0), without = Detector.new(short_window, 5.0)
  var so_far = List<Total>()
  for second, total in totals {
    at = 1s * second
    if total is some(live) { so_far.push(live) }
    for (name, live) in [("A", Total.of(100 * second)), ("C", total)] {
      if live is not some(number) { continue }
      print(edit with_history, name, [number], at)
      print(edit without, name, [number], at)
    }

    // Totals that are all the same aren't a history.
    again = history(form, so_far)
    if second % every_nth == 0 and again.min() != again.max() {
      print(edit with_history, "C", again, at + 500ms)
    }

    expect with_history.review(at + 900ms) == without.review(at + 900ms)
  }
}
