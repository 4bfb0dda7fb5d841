// A panel that has printed a total every `period` up to the time `until`, at 10 counts a second.
fn steady(
  until: Duration,
  period: Duration = 1s,
  start: Total = 0,
  stale_after: Period = 30s,
) -> Panel {
  var panel = Panel.new(start, 0s, Settings { stale_after })
  for n in 1..=until / period {
    panel.read((start + (period * n).ms() / 100) % 65_536, period * n)
  }

  panel
}

fn shown_rate(edit panel: Panel, now: Duration) -> Text {
  panel.catch_up(now)
  panel.rate().map(rate => rate.value.to_fixed(2)) else "none"
}

test "the rate doesn't depend on how often totals are printed, or on a rollover" {
  var panel = steady(4m, each(100ms, 1s, 7s, 2m), each(0, 63_500), 5m)
  expect shown_rate(edit panel, 241s) == "10.00"
}

test "the noise is the square root of the counts" {
  var panel = steady(40s)
  panel.catch_up(41s)
  expect panel.rate() == Rate { value: 10.0, noise: 0.5 }
}

test "a history that's printed at the start isn't a rate" {
  var panel = Panel.new(100, 0s, Settings {})
  for n in 2..=50 { panel.read(100 * n, 1ms * n) }
  expect shown_rate(edit panel, 1s) == "none"
  panel.read(5010, 1050ms)
  expect shown_rate(edit panel, 2s) == "10.00"
}

test "totals that were held up aren't a spike" {
  var panel = steady(60s)
  for second in 61..=200 { panel.read(10 * second, 200s) }
  expect shown_rate(edit panel, 201s) == "10.00"
}

test "a slow console's total may be printed again without lowering the rate" {
  var panel = steady(3m, 1m, stale_after: 3m)
  panel.read(1800, 239s)
  expect shown_rate(edit panel, 239.5s) == "10.00"
}

test "a total that stands still is a rate of 0, and not stale" {
  var panel = steady(60s)
  for second in 61..=120 { panel.read(600, 1s * second) }
  expect shown_rate(edit panel, 121s) == "0.00"
  expect panel.stale_age(121s) is none
}

test "a restart leaves the rate as it was" {
  var panel = steady(60s, start: each(0, 40_000, 64_800))
  for second in 61..=130 {
    panel.read(10 * (second - 61) + 3, 1s * second)
    expect shown_rate(edit panel, 1s * second + 500ms) == "10.00"
  }

  expect panel.restarted_at == 66s
}

test "a restart during a silence isn't taken for a rollover" {
  var panel = steady(60s, start: 58_000)
  panel.read(5, 660s)
  expect shown_rate(edit panel, 661s) == "none"
  panel.read(15, 661s)
  expect shown_rate(edit panel, 662s) == "10.00"
}

test "a silent panel is stale until it reports again" {
  var panel = steady(60s)
  expect panel.stale_age(89.9s) is none
  expect panel.stale_age(90s) == 30s
  panel.read(1000, 100s)
  expect panel.stale_age(101s) is none
  expect shown_rate(edit panel, 101s) == "10.00"
}

test "a panel isn't stale while its restart is being checked" {
  var panel = steady(60s, stale_after: 3s)
  for second in 61..=70 {
    expect panel.stale_age(1s * second) is none
    panel.read(10 * (second - 61) + 3, 1s * second)
  }
}

test "a panel whose totals never make sense goes stale" {
  var panel = steady(60s)
  for second in 61..=130 { panel.read(600 - second, 1s * second) }
  expect panel.stale_age(130s) is not none
}

test "old output doesn't revive a stale panel, but steady reports of the same total do" {
  var panel = steady(60s)
  for total in [590, 600, 600] { panel.read(total, 100s) }
  panel.read(600, 200s)
  expect panel.stale_age(200s) == 140s
  panel.read(600, 201s)
  expect panel.stale_age(201s) is none
}

test "no totals give a rate that's negative or not a number" (totals: List<(u16, Total)>) {
  var panel = Panel.new(0, 0s, Settings { window: 1s }), now = 0s
  for (wait, total) in totals {
    now += 1ms * Int(wait)
    panel.read(total, now)
    if panel.rate() is some(rate) { expect 0.0 <= rate.value < F64.infinity() }
  }
}

test "a fast console gets over a garbled total, and over a restart" {
  var panel = steady(60s, 100ms)
  panel.read(7, 60.05s)
  for tenth in 601..=700 { panel.read(tenth, 100ms * tenth) }
  expect shown_rate(edit panel, 70.05s) == "10.00" and panel.restarted_at is none

  for tenth in 701..=1400 { panel.read(tenth - 701, 100ms * tenth) }
  expect shown_rate(edit panel, 141s) == "10.00" and panel.restarted_at is not none
}
