import system { FakeDisk }
import ./memory { Remembered }
import ./shares { Usual }

with Fs, Disk, FileInfo, FileControl = FakeDisk.new()

fn recovered() -> Folder {
  io.make_folders("run")
  files = Folder.new("run")
  _ = files.recover()
  files
}

fn batch(number: Int) -> Batch {
  known = Remembered {
    name: "{number}",
    last_reading: Moment.epoch(),
    usual: Usual {},
    is_known: false,
  }

  Batch {
    counts: "A,{number}\nB,{number}\n",
    events: "event {number}\n",
    memory: Memory { panels: [known] },
  }
}

fn Folder.write_batch(edit self, take next: Batch) -> Text? {
  @add(next)
  @write()
}

const all_counts = "time,panel,counts,seconds\nA,1\nB,1\nA,2\nB,2\nA,3\nB,3\n"
const all_events = "time,panel,event\nevent 1\nevent 2\nevent 3\n"

test "whichever changes fail, even the undoing of a write, each line is written once and in order" {
  var files = recovered()
  (first, failures) = (each(0..20), each(1..=4))
  Fs.failing_changes = List.filled_by(failures, n => first + n)
  _ = files.write_batch(batch(1))
  _ = files.write_batch(batch(2))
  Fs.failing_changes = []
  expect files.write_batch(batch(3)) is none

  Disk.restart(each(0..3))
  expect io.read_text("run/counts.csv") == all_counts
  expect io.read_text("run/events.csv") == all_events
  expect Folder.new("run").recover() == batch(3).memory
}

test "a power cut at any time loses only what came after the last rows" {
  Disk.power_loss_after = each(0..60)
  var written = 0
  {
    var files = recovered()
    while written < 3 and files.write_batch(batch(written + 1)) is none { written += 1 }
  } catch _ {}

  Disk.power_loss_after = -1
  Disk.restart(each(0..5))
  earlier = recovered().recover()
  (counts, events) = (io.read_text("run/counts.csv"), io.read_text("run/events.csv"))
  expect all_counts.starts_with(counts) and counts.ends_with("\n") and counts.count("B,") >= written
  expect all_events.starts_with(events) and events.ends_with("\n")

  rows = counts.count("A,")
  expect events.count("event ") >= rows
  expect rows == 0 or earlier == batch(rows).memory or earlier == batch(rows + 1).memory
}

test "a half-written last line is removed, however long it is, and so is half of a heading" {
  (whole, half) =
    each((all_counts, "A,"), (all_counts, "\u{0}".repeat(9000)), ("", "time,pa"), ("", ""))
  Fs.files["run/counts.csv"] = concat([whole, half])
  _ = recovered()
  expect io.read_text("run/counts.csv") == if whole.is_empty() { counts_heading } else { whole }
}

test "a file with other text is refused, and no file changes" {
  _ = recovered()
  Fs.files["run/counts.csv"] = concat([all_counts, "A,"])
  name = each("run/shares.bin", "run/counts.csv", "run/events.csv")
  Fs.files[name] = copy each("mine", "time,panel\n", "time,panel,event,note\n1,2,3,4\n").bytes
  before = copy Fs.files
  expect Folder.new("run").recover() fails Refusal
  expect Fs.files == before
}

test "a file that's moved away is started again, and another's lines are never cut" {
  var files = recovered()
  Fs.free_bytes = 0
  expect files.write_batch(batch(1)) is not none
  Fs.free_bytes = 1_000_000
  io.rename("run/events.csv", "run/old.csv")
  io.append_lines("run/counts.csv", "mine\n")
  expect files.write() is none
  expect io.read_text("run/events.csv") == "{events_heading}event 1\n"
  expect io.read_text("run/counts.csv") == "{counts_heading}mine\nA,1\nB,1\n"
}
