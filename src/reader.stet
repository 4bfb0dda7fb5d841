// Passes each total in the console's output to its panel once, with the time of its printing.
import ./lines { Line, Scanner }
import ./meter { Measured }
import ./pattern { Match, Pattern }
import ./roll { Roll, Snapshot }

pub type Reader {
  scanner: Scanner = Scanner.new(),
  latest_at: Duration = 0s,
  // Where the last total that was read ends in its line, and its panel as it was before. If the
  // line hasn't ended, that total may turn out to have been cut short.
  last_end: Size = 0,
  before_last: List<Snapshot> = [],
}

pub fn Reader.new() -> Reader { Reader {} }

pub fn Reader.take_bell(edit self) -> Bool { @scanner.take_bell() }

// With no output, this reads a line that has come to rest.
pub fn Reader.push(edit self, output: [u8], now: Duration, patterns: [Pattern], edit panels: Roll) {
  for line in @scanner.push(output, now) { @read(line, patterns, edit panels) }
}

// Reads all the totals that are waiting, for good, since no more output will come: those of the
// last line as it stands, and those that the panels are holding.
pub fn Reader.finish(edit self, now: Duration, patterns: [Pattern], edit panels: Roll) {
  @push([], now + lines.rest_time, patterns, edit panels)
  @before_last.clear()
  panels.catch_up(forever)
}

// What has been measured of a panel and can't be taken back.
pub fn Reader.settled(self, name: Str, panels: Roll) -> Measured {
  if @last_end <= @scanner.known_size()
      and @before_last.first_where(each => each.name == name) is some(snapshot) {
    return snapshot.settled()
  }

  panels.panel(name)?.settled() else Measured {}
}

// When each panel's next total was printed, if it's in a line that's waiting to be read.
pub fn Reader.waiting_totals(self, patterns: [Pattern]) -> Map<Text, Duration> {
  var times = Map<Text, Duration>()
  line = @scanner.unread_line() else return times
  for found in matches_in(line, patterns) {
    if found.end > line.known_size {
      _ = times.get_or_insert(found.panel, line.time_of(found.fields_end))
    }
  }

  times
}

fn matches_in(line: Line, patterns: [Pattern]) -> List<Match> {
  var matches = patterns.flat_map(wanted => wanted.matches(line.text))
  matches.sort_by(found => line.time_of(found.fields_end))
  matches
}

// Whether a match that ended here has grown, or has turned out to be the front of another kind of
// number. A word that runs into a total is more likely to be a message, or the echo of a key.
fn was_cut_at(end: Size, line: Line, matches: [Match]) -> Bool {
  if matches.any(found => found.end == end) { return false }
  matches.any(found => found.start < end < found.end) or not line.text[end].is_letter()
}

fn Reader.read(edit self, line: Line, patterns: [Pattern], edit panels: Roll) {
  matches = matches_in(line, patterns)
  if @last_end > line.known_size {
    @before_last.clear()
  } else if was_cut_at(@last_end, line, matches) {
    while @before_last.pop() is some(snapshot) { panels.restore(snapshot) }
  }

  last_end = matches.max_by(found => found.end)?.end else return
  if last_end <= line.known_size { return }

  @last_end = last_end
  @before_last.clear()
  for found in matches {
    if found.end <= line.known_size { continue }
    if found.end == last_end and not line.has_ended {
      @before_last.push(panels.snapshot(found.panel))
    }

    // Totals have to be in order, though one pattern's match may be finished after a later one's.
    @latest_at = max(@latest_at, line.time_of(found.fields_end))
    panels.read(found.panel, found.total, @latest_at)
  }
}
