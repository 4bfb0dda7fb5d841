// Writes a run's batches in a task of its own, so that no trouble with the disk holds up the
// console.
import cores
import tasks
import ./folder { Folder }
import ./record { Batch }

// A disk that has hung never fails a write, so one that takes this long is shown as trouble.
const slow_write = 5s

const has_changed = tasks.Notify.new()

type Backlog {
  waiting: Batch = Batch {},
  writing_since: MonotonicTime? = none,
  // Why the last write left something unwritten.
  trouble: Text? = none,
}

shared port Outbox = Backlog { add, begin, end, is_idle, is_recording, unwritten }

default Outbox = Backlog {}

fn Backlog.add(edit self, take batch: Batch) {
  @waiting.add(batch)
  has_changed.wake_all()
}

fn Backlog.begin(edit self, now: MonotonicTime) -> Batch {
  @writing_since = now
  replace(edit @waiting, Batch {})
}

fn Backlog.end(edit self, take trouble: Text?) {
  @writing_since = none
  @trouble = trouble
  has_changed.wake_all()
}

fn Backlog.is_idle(self) -> Bool { @waiting.is_empty() and @writing_since is none }

fn Backlog.is_recording(self, now: MonotonicTime) -> Bool {
  @trouble is none and now - (@writing_since else now) < slow_write
}

fn Backlog.unwritten(self) -> Text? {
  if @is_idle() { @trouble } else { "the disk isn't answering" }
}

pub fn post(take batch: Batch) {
  if not batch.is_empty() { Outbox.add(batch) }
}

pub fn is_recording() -> Bool { Outbox.is_recording(Clock.monotonic()) }

// Waits until all that was posted has been tried, even in a canceled task. If any of it is still
// unwritten, it returns why.
pub fn flush(limit: Duration) -> Text? {
  _ = tasks.uncanceled(limit, () => has_changed.wait_until(() => Outbox.is_idle()))
  Outbox.unwritten()
}

// Writes what's posted until it's canceled. The caller holds `first`, the lock of the folder at
// `path`.
pub fn keep_writing(path: Path, first: folder.Lock) {
  var files = Folder.new(path), later_locks = List<folder.Lock>()
  while has_changed.wait_until(() => not Outbox.is_idle()) {
    files.add(Outbox.begin(Clock.monotonic()))
    Outbox.end(write(edit files, path, first, edit later_locks) catch e { "{e}" })
  }
}

fn write(
  edit files: Folder,
  path: Path,
  first: folder.Lock,
  edit later_locks: List<folder.Lock>,
) -> Text? {
  // A folder that has been made again, or whose disk was replugged, needs a lock of its own.
  found = cores.without_blocking(() => folder.identify(path))
  if not first.covers(found) and not later_locks.any(held => held.covers(found)) {
    later_locks.push(cores.without_blocking(() => folder.lock(path)))
  }

  (rest, trouble) = cores.without_blocking(() => written(copy files))
  files = rest
  trouble
}

fn written(take files: Folder) -> (Folder, Text?) {
  trouble = files.write()
  (files, trouble)
}
