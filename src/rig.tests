// Prints exact totals straight at a detector, with no console or screen, and reads its gauges.
import ./detector { Detector }
import ./gauge { Gauge }
import ./memory { Memory }
import ./panel { Settings }

pub type Brightness = Int where 1 <= it <= 300

// These are bright enough for a fault to show in a few seconds.
pub type FullBrightness = Int where 100 <= it <= 300

pub type Second = Int where 0 <= it <= 200

pub type Interval = Int where 1 <= it <= 20

// README.md asks for a window of at least two reports.
pub type SlowInterval = Int where 1 <= it <= 30

pub type Schedule = List<(Second, Second)> where 1 <= it.size <= 3

// A letter for each gauge: o for ok, L or H if it's flagged, S if it's stale, and otherwise a dash.
pub fn letters(gauges: [Gauge]) -> Text {
  gauges
    .map(gauge => match gauge.state {
      :live(_, :compared(verdict)) if not verdict.is_flagged => "o"
      :live(_, :compared(verdict)) => if verdict.sigmas < 0.0 { "L" } else { "H" }
      :stale(_) => "S"
      else => "-"
    })
    .join("")
}

pub fn has_flag(gauges: [Gauge]) -> Bool { letters(gauges).has('L') or letters(gauges).has('H') }

// A review for which the date doesn't matter.
pub fn gauges_at(edit detector: Detector, now: Duration) -> List<Gauge> {
  detector.review(now, Moment.epoch())
}

pub fn names_of(gauges: [Gauge]) -> Text { gauges.map(gauge => gauge.name).join(" ") }

// Has each panel print `total(panel, second)`, unless that's none, and calls `look` every second.
// There's no noise, so any flag is earned or false.
pub fn watch_gauges(
  panels: Int,
  seconds: Int,
  total: fn(Int, Int) -> Int?,
  look: fn(Int, List<Gauge>),
  settings: Settings = Settings {},
) {
  var detector = Detector.new(settings, 5.0)
  watch_detector(edit detector, panels, seconds, total, look)
}

pub fn watch_detector(
  edit detector: Detector,
  panels: Int,
  seconds: Int,
  total: fn(Int, Int) -> Int?,
  look: fn(Int, List<Gauge>),
) {
  for second in 0..=seconds {
    for number in 0..panels {
      printed = total(number, second) else continue
      detector.roll.read("{number}", printed, 1s * second)
    }

    look(second, gauges_at(edit detector, 1s * second + 500ms))
  }
}

// What a healthy session of 200 seconds leaves.
pub fn learned(rates: [Int]) -> Memory {
  var detector = Detector.new(Settings {}, 5.0)
  watch_detector(
    edit detector,
    rates.size,
    200,
    (number, second) => rates[number] * second,
    (_, _) => {},
  )
  detector.roll.memory(200s, Moment.epoch())
}

// A console may print each total as it's read, or do that only while the detector counts, or print
// them all every second.
pub type Habit = reports | falls_silent | reprints

pub data Rig { rates: [Brightness; 4], period: SlowInterval, is_staggered: Bool, habit: Habit }

pub data Pause { from: Int, to: Int }

pub fn Rig.settings(self) -> Settings { Settings { stale_after: max(30s, 3s * @period) } }

// Each panel's counter is at `counted(panel, seconds of counting)`.
pub fn Rig.total(
  self,
  number: Int,
  second: Int,
  pauses: [Pause],
  counted: fn(Int, Int) -> Int,
) -> Int? {
  turn = if @is_staggered { number * @period / 4 } else { 0 }
  read_at = second - (second - turn).floor_mod(@period)
  is_printed = match @habit {
    :reports => read_at == second
    :falls_silent => read_at == second and not pauses.any(pause => pause.from < second < pause.to)
    :reprints => read_at >= 0
  }

  if not is_printed { return none }
  lost = pauses.sum(pause => read_at.clamp(pause.from, pause.to) - pause.from)
  counted(number, read_at - lost)
}

pub fn Rig.watch_healthy(self, pauses: [Pause], seconds: Int, look: fn(Int, List<Gauge>)) {
  watch_gauges(
    4,
    seconds,
    (number, second) => @total(number, second, pauses, (panel, time) => @rates[panel] * time),
    look,
    @settings(),
  )
}
