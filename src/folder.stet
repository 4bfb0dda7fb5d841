// A run's files on disk: checking them at the start, and adding each batch to them exactly once.
import io
import ./memory { Memory }
import ./record { Batch, counts_heading, events_heading }

const block_bytes = 4096

// A CSV file that's only ever added to. It's opened for each write, so it can be moved away.
type Table {
  path: Path,
  heading: Text,
  unwritten: Text = "",
  // Where a write that failed began, since some of it may still be there.
  failed_at: Size? = none,
}

// Fails if the file has another heading. It may be missing, or have only the front of its own.
fn Table.check(self) {
  file = io.open(@path) catch io.Error { reason: :missing, .. } { return }
  @check_heading(file)
}

fn Table.check_heading(self, file: io.File) {
  if file.stat().kind is not :file { fail file.error(:not_file) }

  front = file.read_exact(0, min(file.size(), @heading.size)) else fail file.error(:changed)
  if not @heading.bytes.starts_with(front) { fail Refusal.other_heading(file.name) }
}

fn Table.open(self) -> io.Appender {
  // A power cut could garble a heading that was appended, and the next session would refuse it.
  if (io.stat(@path)?.size else 0) < @heading.size {
    @check()
    io.save(@path, @heading)
  }

  log = io.open_appender(@path, wait: 1s)
  @check_heading(log.file)
  log
}

// The size of the file without any half-written last line.
fn whole_size(file: io.File, size: Size) -> Size {
  var end = size
  while end > 0 {
    from = max(end - block_bytes, 0)
    block = file.read_exact(from, end - from) else fail file.error(:changed)
    if block.find_last('\n') is some(at) { return from + at + 1 }
    end = from
  }

  0
}

fn Table.write(edit self) {
  if @unwritten.is_empty() { return }

  var log = @open()
  if @failed_at is some(at)
      and at <= log.size <= at + @unwritten.size
      and log.file.read_exact(at, log.size - at) is some(left)
      and @unwritten.bytes.starts_with(left) {
    log.cut_to(at)
  }

  log.cut_to(whole_size(log.file, log.size))
  @failed_at = log.size
  log.add(@unwritten)
  log.sync()
  @failed_at = none
  @unwritten = ""
}

// Each has the name of the file or the folder.
pub type Refusal = in_use(Text) | damaged(Text) | other_heading(Text)

pub Refusal is Shown {
  fn text(self) -> LogLine {
    match self {
      :in_use(name) => "another session is using {name}"
      :damaged(name) => "the saved shares in {name} are damaged"
      :other_heading(name) => "{name} has another heading"
    }
  }
}

// Keeps other sessions out until it's dropped, or the process ends in any way.
pub type Lock { held: io.Lock, folder: io.Stat }

pub fn Lock.covers(self, found: io.Stat) -> Bool { @folder.is_same_file(found) }

pub fn identify(path: Path) -> io.Stat { io.stat(path) else fail io.error(path, :missing) }

pub fn lock(path: Path) -> Lock {
  held = io.lock("{path}/", 0s) catch io.Error(e) {
    if e.reason is :busy { fail Refusal.in_use(e.path) }
    fail e
  }

  Lock { held, folder: identify(path) }
}

pub type Folder { memory_path: Path, unsaved: Memory? = none, counts: Table, events: Table }

pub fn Folder.new(path: Path) -> Folder {
  Folder {
    memory_path: "{path}/shares.bin",
    counts: Table { path: "{path}/counts.csv", heading: counts_heading },
    events: Table { path: "{path}/events.csv", heading: events_heading },
  }
}

// Returns what earlier sessions left. Call it with the lock held.
pub fn Folder.recover(self) -> Memory {
  earlier = @read_memory()
  @counts.check()
  @events.check()

  // Saving it as it was shows that the folder can be written, and has room.
  io.save(@memory_path, earlier.encode())
  var logs = [@counts.open(), @events.open()]
  for edit log in logs { log.cut_to(whole_size(log.file, log.size)) }
  earlier
}

fn Folder.read_memory(self) -> Memory {
  file = io.open(@memory_path) catch io.Error { reason: :missing, .. } { return Memory {} }
  Memory.decode(file.read_all()) else fail Refusal.damaged(file.name)
}

pub fn Folder.add(edit self, take batch: Batch) {
  @counts.unwritten.add(batch.counts)
  @events.unwritten.add(batch.events)
  if batch.memory is not none { @unsaved = take batch.memory }
}

// Writes all that has been added and not yet written. If any is still left, it returns why.
pub fn Folder.write(edit self) -> Text? {
  // The rows come last, so that a crash loses nothing from before them.
  var trouble: Text? = none
  @save_memory() catch e { trouble = "{e}" }
  @events.write() catch e { trouble = "{e}" }
  @counts.write() catch e { trouble = "{e}" }
  trouble
}

fn Folder.save_memory(edit self) {
  io.save(@memory_path, (@unsaved else return).encode())
  @unsaved = none
}
