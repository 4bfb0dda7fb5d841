// Decides what a session adds to its run's files, and when. Nothing here uses a port.
import big { Nat }
import time
import ./gauge { Gauge }
import ./memory { Memory }
import ./meter { Measured }
import ./roll { Roll }
import ./view

pub const counts_heading = "time,panel,counts,seconds\n"
pub const events_heading = "time,panel,event\n"

// Whole lines for each CSV file, and the latest memory if that's to be saved. No cell needs quotes,
// since a panel's name can't hold a comma, a quote or a blank.
pub data Batch { counts: Text = "", events: Text = "", memory: Memory? = none }

pub fn Batch.is_empty(self) -> Bool {
  @counts.is_empty() and @events.is_empty() and @memory is none
}

pub fn Batch.add(edit self, take later: Batch) {
  @counts.add(later.counts)
  @events.add(later.events)
  if later.memory is not none { @memory = take later.memory }
}

// What this session's lines have said of a panel so far.
type Entry { counted: Measured = Measured {}, status: Text = "", last_restart: Duration = -1s }

// Returns the counts and the milliseconds for the panel's next row.
fn Entry.count_up_to(edit self, settled: Measured) -> (Nat, Int) {
  // A panel's rows add up to just what's settled.
  claim identical(@counted, settled)
  claim (old @counted).counts.value() + result.0.value() == settled.counts.value()
  claim (old @counted).time.ms() + result.1 == settled.time.ms()

  before = replace(edit @counted, settled)
  counts =
    settled.counts.checked_sub(before.counts) else panic("settled counts are never taken back")

  // Rounding the totals, and not each row, keeps the errors from adding up.
  (counts, settled.time.ms() - before.time.ms())
}

pub type Record {
  window: Duration,
  rows_due: Duration,
  entries: Map<Text, Entry> = Map(),
  batch: Batch = Batch {},
} where window > 0s

pub fn Record.new(window: Duration, began: Moment) -> Record {
  var record = Record { window, rows_due: window }
  record.add_event(began, "", "began")
  record
}

pub fn Record.take_batch(edit self) -> Batch { replace(edit @batch, Batch {}) }

// Call it with the gauges of each review.
pub fn Record.note_changes(edit self, gauges: [Gauge], panels: Roll, date: Moment) {
  for gauge in gauges {
    edit entry = @entries.get_or_insert(gauge.name, Entry {})
    var events = List<Str>()
    if panels.panel(gauge.name) is some(source) {
      for restart in source.restarts[
        source.restarts.partition_point(at => at <= entry.last_restart)..
      ] {
        entry.last_restart = restart
        events.push("restarted")
      }
    }

    status = view.status_of(gauge).word
    if status != entry.status {
      entry.status = status
      if status != "restarted" { events.push(status) }
    }

    for event in events { @add_event(date, gauge.name, event) }
  }
}

pub fn Record.note_relearning(edit self, panels: Roll, now: Duration, date: Moment) {
  @add_event(date, "", "relearn")
  @batch.memory = panels.memory(now, date)
  @entries.retain((name, _) => panels.panel(name) is not none)
}

// Gives each panel its last row and line. `rest` is the memory without them.
pub fn Record.note_dropping(
  edit self,
  names: Set<Text>,
  take rest: Memory,
  date: Moment,
  settled: fn(Str) -> Measured,
) {
  for name in names {
    @add_row(date, name, settled(name))
    @add_event(date, name, "dropped")
    _ = @entries.swap_remove(name)
  }

  @batch.memory = rest
}

pub fn Record.note_end(edit self, date: Moment) { @add_event(date, "", "ended") }

fn Record.add_event(edit self, date: Moment, name: Str, event: Str) {
  @batch.events.add("{format_time(date)},{name},{event}\n")
}

pub fn Record.needs_rows(self, now: Duration) -> Bool { now >= @rows_due }

// Adds a row for each panel in the memory, which is saved with them.
pub fn Record.add_rows(
  edit self,
  take memory: Memory,
  now: Duration,
  date: Moment,
  settled: fn(Str) -> Measured,
) {
  for known in memory.panels { @add_row(date, known.name, settled(known.name)) }
  @batch.memory = memory
  @rows_due = now.round_down(@window) + @window
}

fn Record.add_row(edit self, date: Moment, name: Str, settled: Measured) {
  (counts, ms) = @entries.get_or_insert(name, Entry {}).count_up_to(settled)
  @batch.counts.add("{format_time(date)},{name},{counts},{ms / 1000}.{(ms % 1000).zero_pad(3)}\n")
}

fn format_time(date: Moment) -> Text { time.Timestamp.of(date).format_fixed(0) }
