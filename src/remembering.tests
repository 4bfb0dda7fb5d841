// What a later session of a run makes of the panels and shares that an earlier one left.
import ./detector { Detector }
import ./panel { Settings }
import ./pretend
import ./rig {
  Habit, Interval, Pause, Rig, Schedule, gauges_at, has_flag, learned, letters, names_of,
  watch_detector,
}
import ./shares { Usual }

test "a fault between sessions is flagged alone and never learned, however the sessions go" (
  period: Interval,
  is_staggered: Bool,
  habit: Habit,
  stops: Bool,
  sessions: Schedule,
) {
  rig = Rig { rates: [100; 4], period, is_staggered, habit }
  healthy = learned([100; 4])
  var earlier = healthy
  for (begins_at, seconds) in sessions {
    var detector = Detector.new(rig.settings(), 5.0, earlier)
    watch_detector(
      edit detector,
      4,
      begins_at + 2 * seconds,
      (number, second) => rig.total(
        number,
        second,
        [Pause { from: 0, to: begins_at }],
        (panel, time) => {
          time * if panel != 1 { 100 } else if stops { 0 } else { 50 }
        },
      ),
      (second, gauges) => {
        // After a pause only one peer may have been measured yet, and two that disagree are both
        // flagged.
        peers = gauges.filter(gauge => gauge.name != "1")
        expect not has_flag(peers) or (begins_at > 0 and letters(peers).count("-") == 2)
        if second >= begins_at + 40 + 5 * period { expect letters(gauges) == "oLoo" }
      },
    )

    earlier = detector.roll.memory(1h, Moment.epoch())

    // Its exposure keeps step with the others' as they're aligned, which is by next to nothing.
    (faulty, before) = (earlier.panels[1].usual, healthy.panels[1].usual)
    expect Usual { ..faulty, exposure: before.exposure } == before
    expect (faulty.exposure / before.exposure - 1.0).abs() < 1e-6
  }
}

test "the first healthy panel to be measured in a session isn't flagged with a faulty one" {
  (period, faulty, rate) = (each(14, 15, 20), each(0..4), each(0, 50))
  rig = Rig { rates: [100; 4], period, is_staggered: true, habit: :reprints }
  var detector = Detector.new(rig.settings(), 5.0, learned([100; 4]))
  watch_detector(
    edit detector,
    4,
    100,
    (number, second) => rig.total(
      number,
      second,
      [],
      (panel, time) => time * if panel == faulty { rate } else { 100 },
    ),
    (second, gauges) => {
      expect not has_flag(gauges.filter(gauge => gauge.name != "{faulty}"))
      if second == 100 { expect letters(gauges)[faulty] == 'L' }
    },
  )
}

test "a fault isn't learned from a silence at the start of a session" {
  healthy = learned([100; 3])
  var detector = Detector.new(Settings {}, 5.0, healthy)
  watch_detector(
    edit detector,
    3,
    300,
    (number, second) => if 1 < second < 110 { none } else { [100, 100, 50][number] * second },
    (_, _) => {},
  )

  expect detector.roll.memory(1h, Moment.epoch()).panels[2].usual == healthy.panels[2].usual
}

test "a panel that's dead from the start of a session doesn't keep the others from being judged" {
  var detector = Detector.new(Settings {}, 5.0, learned([100; 3]))
  watch_detector(
    edit detector,
    3,
    60,
    (number, second) => [100, 100, 0][number] * second,
    (second, gauges) => {
      // They didn't all rise together, so the slot of their start is left out, and the next has to
      // end.
      if second >= 11 {
        expect letters(gauges) == if second < 30 { "oo-" } else { "ooL" }
      }
    },
  )
}

test "a share stays known under a longer window" {
  var earlier = learned([100; 3])
  for _ in 0..2 {
    var detector = Detector.new(Settings { window: 10m }, 5.0, earlier)
    watch_detector(
      edit detector,
      3,
      120,
      (number, second) => [100, 100, 50][number] * second,
      (_, _) => {},
    )
    expect letters(gauges_at(edit detector, 121s)) == "ooL"
    earlier = detector.roll.memory(121s, Moment.epoch())
  }
}

test "remembered panels keep their order, and relearning removes those that haven't reported" {
  var detector = Detector.new(Settings {}, 5.0, learned([100; 3]))
  expect names_of(gauges_at(edit detector, 0s)) == "0 1 2"
  for name in ["new", "2", "0"] { detector.roll.read(name, 5, 1s) }

  // A total that's taken back is no report.
  before = detector.roll.snapshot("1")
  detector.roll.read("1", 5, 1s)
  detector.roll.restore(before)
  expect names_of(gauges_at(edit detector, 2s)) == "0 1 2 new"

  detector.roll.relearn(2s)
  detector.roll.read("0", 9, 20s)
  gauges = gauges_at(edit detector, 40s)
  expect names_of(gauges) == "0 2 new" and letters(gauges) == "-SS"
  expect detector.roll.memory(40s, Moment.epoch()).panels
    .all(known => known.usual == Usual {} and not known.is_known)
}

test "an earlier session's history is no report, but the total after it is" {
  totals = pretend.history(each(pretend.Form.all), List.filled_by(20, n => 100 * n))
  var detector = Detector.new(Settings {}, 5.0, learned([100; 2]))
  for at in [40s, 50s] {
    for total in totals { detector.roll.read("1", total, at) }
    expect detector.review(at + 1s, Moment.epoch() + 1h)[1].state == :stale(1h)
  }

  expect detector.roll.memory(51s, Moment.epoch() + 1h) == learned([100; 2])

  var relearned = copy detector
  relearned.roll.relearn(52s)
  relearned.roll.restore(detector.roll.snapshot("1"))
  expect gauges_at(edit relearned, 53s).is_empty()

  detector.roll.read("1", 2001, 55s)
  expect gauges_at(edit detector, 56s)[1].state == :measuring
}

test "a fast console's first reports aren't taken for a history" {
  var detector = Detector.new(Settings { stale_after: 1s }, 5.0, learned([100; 2]))
  for tenth in 0..80 {
    for name in ["0", "1"] { detector.roll.read(name, 10 * tenth, 100ms * tenth) }

    expect not letters(gauges_at(edit detector, 100ms * tenth)).has('S')
  }
}

test "a remembered panel goes stale with its true age, or the session's if the clock went back" {
  (date, age) = each((Moment.epoch() + 10m, 10m), (Moment.epoch() - 1h, 30s))
  var detector = Detector.new(Settings {}, 5.0, learned([100; 2]))
  expect detector.review(29.9s, date)[0].state == :measuring
  expect detector.review(30s, date)[0].state == :stale(age)
  expect detector.roll.memory(30s, date) == learned([100; 2])
}
