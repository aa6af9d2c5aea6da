// A compositor that's only a rule about items, and ways to log in with it on the fake disk.
import file_details
import io
import json
import system
import /src/compositor { Compositor, Ending, Startup }
import /src/home { Home }
import /src/journal { Journal }
import /src/requests
import /src/restorer { Result, restore }
import /src/session
import /src/tests/helpers/fake_disk {
  Fault, each_fault, has_copy_of, last_attempt, stored_notes, stored_session, text_of,
  write_session,
}
import /src/tests/helpers/sessions { Id, session_with, with_count }

with home

// A test sets how the compositor behaves, and afterward reads what happened in `seen`.
pub data FakeDesktop {
  // What it crashes on.
  bad: List<Text> = [],  // items with these ids
  flaw: Flaw? = none,
  mishaps: List<Mishap> = [],    // one for each of the first starts
  fates: List<Fate> = [:lives],  // one for each crash, over and over

  // What it saves. It only syncs `saves_at_end` if it ends in a power cut.
  saves: Text? = none,           // at each start
  saves_at_end: Text? = none,    // as the desktop ends
  saves_in_place: Bool = false,  // to session.json, and not to the file that it was given
  leaves: Leftover = :plain_file,

  // Whether each start writes a new count of starts straight into session.json, and the starts,
  // from 1, that don't after all.
  counts_starts: Bool = false,
  quiet_starts: List<Int> = [],

  // What else happens once it has started.
  fills_disk: Bool = false,          // The next write fails.
  forgets: Text? = none,             // The user asks to forget this id.
  overwrites_session: Text? = none,  // Someone writes this to session.json.
  end: End = :logout,

  seen: Seen = Seen {},
}

// What has happened to a FakeDesktop, over all its logins.
pub data Seen {
  // The ids of the items of each start, and of those that stayed up and those that didn't.
  starts: List<List<Text>> = [],
  successes: List<List<Text>> = [],
  failures: List<List<Text>> = [],
  reboots: Int = 0,

  // The latest start.
  file: Text = "",         // the path that it was given
  loaded: Text = "",       // what was in that file
  notes: Journal? = none,  // as they were on disk when it began
  is_running: Bool = false,
  has_signal: Bool = false,

  // With `counts_starts`, the count that each start was given, which tells the versions apart, and
  // the latest version that it wrote.
  counts_given: List<Int> = [],
  written: Text? = none,

  // With `forgets`, whether the request was stored.
  has_asked_forget: Bool = false,
}

// What makes a compositor crash, besides its bad items.
pub type Flaw = broken | needs_screen | chokes_on(Text)

// What can happen to one start, whatever its items.
pub type Mishap = nothing | crash | lucky_start | power_cut | sigterm | ctrl_c

pub type Mishaps = List<Mishap> where it.size <= 16

// What a bad item's crash does to unloop.
pub type Fate = lives | dies | gets_sigterm

pub type Start = Int where 1 <= it <= 12

// How a desktop ends.
pub type End = logout | crash | power_cut

// What a start can leave at the name that it saved to.
pub type Leftover = plain_file | read_only_file | unreadable_file | link | folder | pipe | no_file

fn Leftover.make(self, name: Str) {
  path = system.any_path(name)
  if self is :link | :folder | :pipe | :no_file { io.remove(path) }
  match self {
    :plain_file | :no_file => {}
    :read_only_file => file_details.chmod(path, 0o444)
    :unreadable_file => file_details.chmod(path, 0)
    :link => file_details.make_symlink("../session.json", path)
    :folder => io.make_folders("{path}/inner")
    :pipe => file_details.make_pipe(path, 0o600)
  }
}

pub FakeDesktop is Compositor {
  fn is_told_to_end(edit self) -> Bool { @seen.has_signal }

  fn start(edit self, session_file: Str) -> Startup {
    expect not @seen.is_running
    given = session_file.trim_prefix("/here/")
    fed = session.parse(Fs.files[given]) catch e { panic("{e}") }
    ids = fed.items.map(item => item.id)
    expect fed.unusable.is_empty()  // Nothing is without what it needs.
    expect last_attempt() is some(noted) and noted.plan.items == ids and noted.outcome is none

    mishap = @mishaps.get(@seen.starts.size) else :nothing
    @seen.starts.push(ids)
    @seen.notes = stored_notes()
    @seen.file = given
    @seen.loaded = Fs.files[given].utf8_lossy()
    if @saves is some(contents) { Fs.write_file(@save_path(), contents) }
    if @counts_starts { @count_start(given) }
    @leaves.make(@save_path()) catch e { panic("{e}") }
    @seen.has_signal = mishap is :ctrl_c
    if @seen.has_signal { return :interrupted }

    is_bad = @crashes_on(fed.items)
    if mishap is :crash | :power_cut | :sigterm or (is_bad and mishap is not :lucky_start) {
      fate = @fates[@seen.failures.size % @fates.size]
      @seen.failures.push(ids)
      @seen.has_signal = fate is :gets_sigterm
      if mishap is :sigterm or @seen.has_signal { return :terminated }
      if mishap is :power_cut or fate is :dies { Fs.power_loss_after = 0 }
      return :failed("it crashed")
    }

    @seen.successes.push(ids)
    if @fills_disk { Fs.failing_changes = [0] }
    @seen.is_running = true
    :running
  }

  fn stop(edit self) { @seen.is_running = false }

  fn wait(edit self) -> Ending {
    if @forgets is some(id) {
      {
        requests.ask_forget(Home.open("home"), id)
        @seen.has_asked_forget = true
      } catch _ {}
    }

    if @saves_at_end is some(contents) {
      // The power may be off by now.
      io.save(system.any_path(@save_path()), contents, @end is :power_cut) catch _ {}
    }

    if @overwrites_session is some(contents) { write_session(contents) }
    @seen.is_running = false
    if @end is :power_cut { Fs.power_loss_after = 0 }
    if @end is :crash { :crashed("it crashed") } else { :normal }
  }
}

fn FakeDesktop.save_path(self) -> Text {
  if @saves_in_place { "home/session.json" } else { @seen.file }
}

fn FakeDesktop.crashes_on(self, items: [session.Item]) -> Bool {
  if items.any(item => @bad.has(item.id)) { return true }
  match @flaw {
    some(:broken) => true
    some(:needs_screen) => not items.any(item => item.kind is :screen)
    some(:chokes_on(text)) => @seen.loaded.contains(text)
    none => false
  }
}

data Counted is json.Json { starts: Int = 0 }

fn FakeDesktop.count_start(edit self, given: Str) {
  counted = json.decode<Counted>(Fs.files[given]) catch e { panic("{e}") }
  @seen.counts_given.push(counted.starts)
  @expect_nothing_lost()
  if @quiet_starts.has(@seen.starts.size) { return }

  contents = with_count(stored_session(), @seen.starts.size)
  write_session(contents)
  @seen.written = contents
}

pub fn FakeDesktop.log_in(edit self) -> Result {
  @seen.is_running = false
  @seen.has_signal = false
  restore(Home.open("home"), edit self)
}

// Returns none if the disk failed. Then the machine restarts, and `seed` chooses which writes it
// loses, of those that weren't synced. 0 loses them all.
pub fn FakeDesktop.log_in_or_reboot(edit self, seed: Int = 0) -> Result? {
  some(@log_in()) catch io.Error(_) {
    Disk.restart(seed)
    @seen.reboots += 1
    none
  }
}

pub fn FakeDesktop.die_in_a_trial(edit self) {
  expect @log_in() fails io.Error { .. }
  Disk.restart(0)
}

pub fn FakeDesktop.is_refused(take self) -> Bool {
  _ = @log_in() catch json.Error(_) { return true }
  false
}

// Logs in until unloop sees a login through, which has to end as expected.
pub fn FakeDesktop.boot_until(edit self, expected: Result, max_logins: Int, seed: Int = 0) {
  for _ in 0..max_logins {
    result = @log_in_or_reboot(seed) else continue
    if @seen.has_signal and result is :told_to_end { continue }
    expect result == expected
    return
  }

  panic("the crash loop never ended")
}

pub fn FakeDesktop.boot_until_restored(edit self, seed: Int = 0) {
  @boot_until(:ended(:normal), max_logins: 50, seed: seed)
}

// Returns whether unloop saw the login through.
pub fn FakeDesktop.log_in_with(edit self, fault: Fault, steps: Int) -> Bool {
  fault.strike_each_step(steps, () => { _ = @log_in() })
}

// Logs in with each fault, and then again to save nothing.
pub fn FakeDesktop.recover_from_each_fault(edit self, steps: Int) {
  _ = @log_in_with(each_fault(), steps)
  @saves_at_end = none
  expect @log_in() == :ended(:normal)
}

// Leaves "a b bad" in session.json, and "n a bad" carried.
pub fn carrying_desktop() -> FakeDesktop {
  write_session(session_with("a b bad"))
  var desktop = FakeDesktop { bad: ["bad"], saves_at_end: session_with("n a") }
  expect desktop.log_in() == :ended(:normal)
  FakeDesktop { bad: ["bad"] }
}

pub fn FakeDesktop.restored(self) -> Text { (@seen.starts.last() else panic("no start")).join(" ") }

pub fn FakeDesktop.expect_nothing_lost(self) {
  if @seen.written is some(contents) {
    expect stored_session() == contents or has_copy_of(contents)
  }
}

// Holds the list against what the compositor itself saw, and not against the notes.
pub fn FakeDesktop.expect_fair_list(self) { @expect_fair_list_of(Id.all.map(id => copy id.name)) }

pub fn FakeDesktop.expect_fair_list_of(self, session_ids: [Text]) {
  list = text_of("unloop/withheld.txt") else panic("a desktop has a list")
  restored = @seen.successes.last() else panic("a desktop has started")
  expect restored.size + list.count("\n") == session_ids.size
  for id in session_ids {
    line = list.lines().first_where(each => each.cut(':').0.ends_with("\"{id}\""))
    expect (line is none) == restored.has(id)
    if line is some(found) and found.contains("failed with it") {
      expect @seen.failures.any(ids => {
        ids.has(id)
          and @seen.failures.count(each => each == ids) >= 2
          and @seen.successes.count(each => each == ids.filter(other => other != id)) >= 2
      })
    }
  }
}
