// Ways to look at the fake disk of home.fakes, and to make it fail.
import /src/home { Home }
import /src/journal { Journal }
import /src/put_back
import /src/session

with home

pub fn text_of(name: Str) -> Text? { Fs.files.get("home/{name}").map(bytes => bytes.utf8_lossy()) }

pub fn stored_session() -> Text { text_of("session.json") else panic("there's a session") }

pub fn write_session(contents: Str) { Fs.write_file("home/session.json", contents) }

pub fn accept_session() { put_back.accept(Home.open("home"), stored_session()) }

pub fn stored_notes() -> Journal? { journal.parse(try Fs.files.get("home/unloop/journal")) }

pub fn last_attempt() -> journal.Attempt? {
  notes = try stored_notes()
  copy notes.attempts.last()
}

pub fn withheld_ids() -> Text {
  list = text_of("unloop/withheld.txt") else panic("a desktop has a list")
  list.lines().filter_map(line => line.split('"').get(1)).join(" ")
}

pub fn has_copy_of(contents: Str) -> Bool {
  text_of("unloop/copy-{journal.digest_of(contents)}.json") == contents
}

pub fn has_copy_of_items(file: Str) -> Bool {
  contents = session.contents_of(file) catch e { panic("{e}") }
  has_copy_of(contents.file().utf8_lossy())
}

pub fn copy_count() -> Int { Fs.files.count((path, _) => path.contains("/copy-")) }

// A power cut's seed chooses which writes are lost, of those that weren't synced.
pub type Fault = power_cut(seed: Int) | failed_write

pub fn each_power_cut() -> Fault { :power_cut(each(0..4)) }

pub fn each_fault() -> Fault { each(each_power_cut(), Fault.failed_write) }

// Runs the test once for each change that the work makes to the disk, with the fault at that step,
// and also with the fault coming too late. The test fails if `steps` is too few for that. Returns
// whether the work succeeded, and leaves a disk that works again.
pub fn Fault.strike_each_step<E>(self, steps: Int, work: fn() fails E) -> Bool {
  step = each(0..steps)
  match self {
    :power_cut(_) => Fs.power_loss_after = step
    :failed_write => Fs.failing_changes = [step]
  }

  before = Fs.changes_tried
  var has_succeeded = true
  work() catch _ { has_succeeded = false }
  if step == steps - 1 { expect Fs.changes_tried - before <= step and has_succeeded }

  match self {
    :power_cut(seed) => Disk.restart(seed)
    :failed_write => Fs.failing_changes = []
  }

  has_succeeded
}
