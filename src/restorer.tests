// These tests run the restorer on a fake disk, with a compositor that's only a rule about items.
import clock { FakeRandom }
import file_details
import json
import system { Disks, FakeDisk, FakeLog, FakeStdout }
import unix { FakeStderr }

const full_session = """
  \{"items": [
    \{"id": "left", "kind": "screen"},
    \{"id": "mail", "kind": "workspace", "needs": ["left"]},
    \{"id": "blur", "kind": "plugin"},
    \{"id": "inbox", "kind": "window", "needs": ["mail"]},
    \{"id": "clock", "kind": "window", "needs": ["mail", "blur"]}
  ]}
  """

fn disk_with_session() -> FakeDisk {
  var disk = FakeDisk.new()
  disk.files["home/session.json"] = full_session.bytes
  disk
}

with Fs, Disk, Disks, FileInfo, FileControl = disk_with_session(),
  Random = FakeRandom.new(),
  Log = FakeLog.new(),
  Stdout = FakeStdout.new(),
  Stderr = FakeStderr.new()

// What makes a compositor crash, besides its bad items.
type Flaw = broken | needs_screen | chokes_on(Text)

// What can happen to one start, whatever its items.
type Mishap = nothing | crash | lucky_start | power_cut | sigterm | ctrl_c

// What a bad item's crash does to unloop.
type Fate = lives | dies | gets_sigterm

// How a desktop ends.
type End = logout | crash | power_cut

// What a start can leave at the name that it saved to.
type Leftover = plain_file | read_only_file | unreadable_file | link | folder | pipe | no_file

fn Leftover.make(self, name: Str) {
  path = system.any_path(name)
  if self is :link | :folder | :pipe | :no_file { io.remove(path) }
  match self {
    :plain_file | :no_file => {}
    :read_only_file => file_details.chmod(path, 0o444)
    :unreadable_file => file_details.chmod(path, 0)
    :link => file_details.make_symlink("../session.json", path)
    :folder => io.make_folders("{path}/inner")
    :pipe => file_details.make_pipe(path, 0o600)
  }
}

// A test sets how the compositor behaves, and afterward reads what happened in `seen`.
data FakeDesktop {
  // What it crashes on.
  bad: List<Text> = [],  // items with these ids
  flaw: Flaw? = none,
  mishaps: List<Mishap> = [],    // one for each of the first starts
  fates: List<Fate> = [:lives],  // one for each crash, over and over

  // What it saves. It only syncs `saves_at_end` if it ends in a power cut.
  saves: Text? = none,           // at each start
  saves_at_end: Text? = none,    // as the desktop ends
  saves_in_place: Bool = false,  // to session.json, and not to the file that it was given
  leaves: Leftover = :plain_file,

  // Whether each start writes a new count of starts straight into session.json, and the starts,
  // from 1, that don't after all.
  counts_starts: Bool = false,
  quiet_starts: List<Int> = [],

  // What else happens once it has started.
  fills_disk: Bool = false,          // The next write fails.
  forgets: Text? = none,             // The user asks to forget this id.
  overwrites_session: Text? = none,  // Someone writes this to session.json.
  end: End = :logout,

  seen: Seen = Seen {},
}

// What has happened to a FakeDesktop, over all its logins.
data Seen {
  // The ids of the items of each start, and of those that stayed up and those that didn't.
  starts: List<List<Text>> = [],
  successes: List<List<Text>> = [],
  failures: List<List<Text>> = [],
  reboots: Int = 0,

  // The latest start.
  file: Text = "",         // the path that it was given
  loaded: Text = "",       // what was in that file
  notes: Journal? = none,  // as they were on disk when it began
  is_running: Bool = false,
  has_signal: Bool = false,

  // With `counts_starts`, the count that each start was given, which tells the versions apart, and
  // the latest version that it wrote.
  counts_given: List<Int> = [],
  written: Text? = none,

  // With `forgets`, whether the request was stored.
  has_asked_forget: Bool = false,
}

FakeDesktop is Compositor {
  fn is_told_to_end(edit self) -> Bool { @seen.has_signal }

  fn start(edit self, session_file: Str) -> Startup {
    expect not @seen.is_running
    given = session_file.trim_prefix("/here/")
    fed = session.parse(Fs.files[given]) catch e { panic("{e}") }
    ids = fed.items.map(item => item.id)
    expect fed.unusable.is_empty()  // Nothing is without what it needs.
    expect last_attempt() is some(noted) and noted.plan.items == ids and noted.outcome is none

    mishap = @mishaps.get(@seen.starts.size) else :nothing
    @seen.starts.push(ids)
    @seen.notes = stored_notes()
    @seen.file = given
    @seen.loaded = Fs.files[given].utf8_lossy()
    if @saves is some(contents) { Fs.write_file(@save_path(), contents) }
    if @counts_starts { @count_start(given) }
    @leaves.make(@save_path()) catch e { panic("{e}") }
    @seen.has_signal = mishap is :ctrl_c
    if @seen.has_signal { return :interrupted }

    is_bad = @crashes_on(fed.items)
    if mishap is :crash | :power_cut | :sigterm or (is_bad and mishap is not :lucky_start) {
      fate = @fates[@seen.failures.size % @fates.size]
      @seen.failures.push(ids)
      @seen.has_signal = fate is :gets_sigterm
      if mishap is :sigterm or @seen.has_signal { return :terminated }
      if mishap is :power_cut or fate is :dies { Fs.power_loss_after = 0 }
      return :failed("it crashed")
    }

    @seen.successes.push(ids)
    if @fills_disk { Fs.failing_changes = [0] }
    @seen.is_running = true
    :running
  }

  fn stop(edit self) { @seen.is_running = false }

  fn wait(edit self) -> Ending {
    if @forgets is some(id) {
      {
        requests.ask_forget(Home.open("home"), id)
        @seen.has_asked_forget = true
      } catch _ {}
    }

    if @saves_at_end is some(contents) {
      // The power may be off by now.
      io.save(system.any_path(@save_path()), contents, @end is :power_cut) catch _ {}
    }

    if @overwrites_session is some(contents) { write_session(contents) }
    @seen.is_running = false
    if @end is :power_cut { Fs.power_loss_after = 0 }
    if @end is :crash { :crashed("it crashed") } else { :normal }
  }
}

fn FakeDesktop.save_path(self) -> Text {
  if @saves_in_place { "home/session.json" } else { @seen.file }
}

fn FakeDesktop.crashes_on(self, items: [session.Item]) -> Bool {
  if items.any(item => @bad.has(item.id)) { return true }
  match @flaw {
    some(:broken) => true
    some(:needs_screen) => not items.any(item => item.kind is :screen)
    some(:chokes_on(text)) => @seen.loaded.contains(text)
    none => false
  }
}

data Counted is json.Json { starts: Int = 0 }

fn FakeDesktop.count_start(edit self, given: Str) {
  counted = json.decode<Counted>(Fs.files[given]) catch e { panic("{e}") }
  @seen.counts_given.push(counted.starts)
  @expect_nothing_lost()
  if @quiet_starts.has(@seen.starts.size) { return }

  contents = with_count(stored_session(), @seen.starts.size)
  write_session(contents)
  @seen.written = contents
}

fn FakeDesktop.expect_nothing_lost(self) {
  if @seen.written is some(contents) {
    expect stored_session() == contents or has_copy_of(contents)
  }
}

fn stored_session() -> Text { text_of("session.json") else panic("there's a session") }

fn write_session(contents: Str) { Fs.write_file("home/session.json", contents) }

fn with_count(contents: Str, count: Int) -> Text {
  items = contents.cut_text(`"items"`).1 else panic("a session has items")
  "\{\"starts\":{count},\"items\"{items}"
}

fn stored_notes() -> Journal? { journal.parse(try Fs.files.get("home/unloop/journal")) }

fn last_attempt() -> journal.Attempt? {
  notes = try stored_notes()
  copy notes.attempts.last()
}

fn FakeDesktop.log_in(edit self) -> Result {
  @seen.is_running = false
  @seen.has_signal = false
  restore(Home.open("home"), edit self)
}

// Returns none if the disk failed. Then the machine restarts, and `seed` chooses which writes it
// loses, of those that weren't synced. 0 loses them all.
fn FakeDesktop.log_in_or_reboot(edit self, seed: Int = 0) -> Result? {
  some(@log_in()) catch io.Error(_) {
    Disk.restart(seed)
    @seen.reboots += 1
    none
  }
}

// Logs in until unloop sees a login through, which has to end as expected.
fn FakeDesktop.boot_until(edit self, expected: Result, max_logins: Int, seed: Int = 0) {
  for _ in 0..max_logins {
    result = @log_in_or_reboot(seed) else continue
    if @seen.has_signal and result is :told_to_end { continue }
    expect result == expected
    return
  }

  panic("the crash loop never ended")
}

fn FakeDesktop.boot_until_restored(edit self, seed: Int = 0) {
  @boot_until(:ended(:normal), max_logins: 50, seed: seed)
}

fn FakeDesktop.restored(self) -> Text { (@seen.starts.last() else panic("no start")).join(" ") }

fn text_of(name: Str) -> Text? { Fs.files.get("home/{name}").map(bytes => bytes.utf8_lossy()) }

test "the user gets the rest, and a list of what's withheld" {
  var desktop = FakeDesktop { bad: ["blur"] }
  expect desktop.log_in() == :ended(:normal)
  expect desktop.restored() == "left mail inbox"
  expect text_of("unloop/withheld.txt") == """
    withheld plugin "blur": trial 6 failed with it, and trial 5 started without it
    withheld window "clock": it needs "blur", which is withheld

    """
}

test "the next login goes straight to what worked, until the session changes" {
  var desktop = FakeDesktop { bad: ["blur"] }
  _ = desktop.log_in()
  desktop.seen.starts.clear()
  _ = desktop.log_in()
  expect desktop.seen.starts == [["left", "mail", "inbox"]]

  Fs.files["home/session.json"] = full_session.replace("blur", "glow").bytes
  _ = desktop.log_in()
  expect desktop.restored() == "left mail glow inbox clock" and text_of("unloop/withheld.txt") == ""
}

test "crashes that take the machine down lead to the same trials as ones that don't" {
  bad: List<Text> = [each("left", "mail", "blur", "inbox", "clock"), each("blur", "inbox")]
  var survivable = FakeDesktop { bad }, fatal = FakeDesktop { bad, fates: [:dies] }
  fatal.boot_until_restored(each(0..4))
  io.remove_tree("home/unloop")
  survivable.boot_until_restored()
  expect fatal.seen.reboots >= 3 and survivable.seen.reboots == 0
  expect fatal.seen.starts == survivable.seen.starts
}

test "a power cut or a failed write at any moment doesn't change who's blamed" {
  var desktop = FakeDesktop { bad: ["blur"] }
  seed = each(0..3)
  fault = each(Fault.power_cut(seed), :failed_write)
  _ = fault.strike_each_step(240, () => desktop.boot_until_restored(seed))
  expect desktop.restored() == "left mail inbox" and text_of("session.json") == full_session
}

test "no trial begins if it can't be noted" {
  var desktop = FakeDesktop {}
  _ = desktop.log_in()
  Fs.denied = ["home/unloop/journal"]
  expect desktop.log_in() fails io.Error { reason: :denied, .. }
  expect desktop.seen.starts.size == 1
}

test "damaged notes only cost the search again" {
  var desktop = FakeDesktop { bad: ["blur"] }
  _ = desktop.log_in()
  notes = text_of("unloop/journal") else panic("there are notes")
  Fs.files["home/unloop/journal"] = each("", "\0\0", notes.replace("mail", "male")).bytes
  expect desktop.log_in() == :ended(:normal) and desktop.restored() == "left mail inbox"
}

test "before anything has been saved, the desktop starts empty" {
  io.remove("home/session.json")
  var desktop = FakeDesktop {}
  expect desktop.log_in() == :ended(:normal) and desktop.seen.starts == [[]]
}

const newer_session = `{"items":[{"id":"right","kind":"screen"}]}`

fn has_copy_of(contents: Str) -> Bool {
  text_of("unloop/copy-{journal.digest_of(contents)}.json") == contents
}

test "what a whole desktop saves is the next session" {
  var desktop = FakeDesktop { saves: newer_session }
  _ = desktop.log_in()
  expect text_of("session.json") == newer_session
  _ = desktop.log_in()
  expect desktop.restored() == "right"
}

test "saving nothing, or half a file, leaves the session as it was" {
  var desktop = FakeDesktop { saves: each(none, some(""), some(`{"items":[{"id"`)) }
  _ = desktop.log_in()
  expect text_of("session.json") == full_session
}

test "what's saved with items withheld is carried, and the next login takes one trial" {
  var desktop = FakeDesktop { bad: ["blur"], saves: newer_session }
  _ = desktop.log_in()
  desktop.seen.starts.clear()
  _ = desktop.log_in()
  expect text_of("session.json") == full_session and desktop.seen.starts == [["right"]]
  expect text_of("unloop/withheld.txt") == """
    withheld plugin "blur": trial 6 failed with it, and trial 5 started without it
    withheld window "clock": it needs "mail", which isn't in the session

    """
}

test "an item that can't be used counts as withheld" {
  damaged = full_session.replace(`["left"]`, `["gone"]`)
  Fs.files["home/session.json"] = damaged.bytes
  var desktop = FakeDesktop { saves: newer_session }
  _ = desktop.log_in()
  expect desktop.restored() == "left blur" and text_of("session.json") == damaged
}

test "the list has a line for each item that can't be used" {
  Fs.files["home/session.json"] =
    `{"items":[7,{"id":"a\nb","kind":"window","needs":["gone"]}]}`.bytes
  var desktop = FakeDesktop {}
  _ = desktop.log_in()
  expect text_of("unloop/withheld.txt") == """
    withheld item 1: it can't be read: must be an object
    withheld window "a\\nb": it needs "gone", which isn't in the session

    """
}

test "a compositor that writes the saved session itself is undone, and both versions are kept" {
  var desktop = FakeDesktop { bad: ["blur"], saves: newer_session, saves_in_place: true }
  _ = desktop.log_in()
  expect text_of("session.json") == full_session
  expect has_copy_of(full_session) and has_copy_of(newer_session)
}

test "the full session survives a start that overwrites it and takes the machine down" {
  var desktop = FakeDesktop {
    bad: ["blur"],
    fates: [:dies],
    saves: newer_session,
    saves_in_place: true,
  }

  desktop.boot_until_restored()
  expect has_copy_of(full_session)
}

test "a damaged copy isn't put back in place of the session" {
  var desktop = FakeDesktop { bad: ["blur"] }
  _ = desktop.log_in()
  digest = journal.digest_of(full_session)
  Fs.files["home/unloop/copy-{digest}.json"] = "damaged".bytes
  Fs.files["home/session.json"] = newer_session.bytes
  saves.collect(
    Home.open("home"),
    Journal { session: digest },
    last_attempt() else panic("there was a trial"),
    may_have_crashed: false,
  )
  expect text_of("session.json") == newer_session
}

test "an accepted edit doesn't let the compositor make the same one to a later session" {
  requests.accept(Home.open("home"), newer_session)
  var desktop = FakeDesktop { bad: ["blur"], saves: newer_session, saves_in_place: true }
  _ = desktop.log_in()
  expect text_of("session.json") == full_session
}

test "what's saved in mid-search isn't taken for the user's desktop" {
  mishaps: List<Mishap> = [:nothing, :nothing, :nothing, :power_cut]
  var desktop = FakeDesktop { bad: ["blur"], saves: newer_session, mishaps }
  expect desktop.log_in() fails io.Error { .. }
  Disk.restart(0)
  expect desktop.seen.successes.size == 1 and text_of("unloop/carried") is none
}

test "a start that can't be noted at once keeps its desktop, and is noted afterward" {
  var desktop = FakeDesktop { fills_disk: true }
  expect desktop.log_in() == :ended(:normal)
  expect last_attempt() is some(noted) and noted.outcome is some(:started)
}

test "an edit that's made while a whole desktop runs isn't overwritten" {
  edited = session_with("edited")
  var desktop = FakeDesktop {
    saves_at_end: each(none, some(newer_session)),
    overwrites_session: edited,
  }

  _ = desktop.log_in()
  expect text_of("session.json") == edited
  expect has_copy_of(newer_session) == (desktop.saves_at_end is not none)
}

test "a read-only session doesn't keep the user from logging in" {
  file_details.chmod("home/session.json", 0o444)
  var desktop = FakeDesktop { saves: newer_session }
  expect desktop.log_in() == :ended(:normal) and desktop.log_in() == :ended(:normal)
  expect text_of("session.json") == full_session and has_copy_of(newer_session)
}

test "wherever the power fails, a trial with items withheld doesn't cost the full session" {
  var desktop = FakeDesktop { bad: ["blur"] }
  _ = desktop.log_in()

  desktop.saves = newer_session
  desktop.saves_in_place = each(false, true)
  var is_carried = false
  if not desktop.log_in_with(each_power_cut(), steps: 70) {
    is_carried = not desktop.saves_in_place and desktops_noted() == 2
    _ = desktop.log_in()
  }

  expect desktop.restored() == if is_carried { "right" } else { "left mail inbox" }
  expect text_of("session.json") == full_session
}

fn desktops_noted() -> Int {
  notes = stored_notes() else panic("there are notes")
  notes.attempts.count(attempt => attempt.plan.is_final and attempt.outcome is some(:started))
}

test "wherever the power fails, a whole desktop leaves the old session or the new one" {
  var desktop = FakeDesktop { saves: newer_session }
  _ = desktop.log_in_with(each_power_cut(), steps: 70)
  expect text_of("session.json") == full_session or text_of("session.json") == newer_session
  expect desktop.log_in() == :ended(:normal) and text_of("session.json") == newer_session
}

test "a compositor that takes the machine down even with no items is given up on" {
  var desktop = FakeDesktop { flaw: :broken, fates: [:dies] }
  for _ in 0..8 {
    expect desktop.log_in() fails io.Error { .. }
    Disk.restart(0)
  }

  expect desktop.log_in() == :hopeless and desktop.seen.starts.size == 8
  expect desktop.seen.starts[4..] == [[], [], ["left"], ["left"]]
  desktop.flaw = none
  expect desktop.log_in() == :ended(:normal) and desktop.restored() == "left mail blur inbox clock"
}

type Id = left | mail | blur | inbox | clock
type Mishaps = List<Mishap> where it.size <= 16

// Holds the list against what the compositor itself saw, and not against the notes.
fn FakeDesktop.expect_fair_list(self) { @expect_fair_list_of(Id.all.map(id => copy id.name)) }

fn FakeDesktop.expect_fair_list_of(self, session_ids: [Text]) {
  list = text_of("unloop/withheld.txt") else panic("a desktop has a list")
  restored = @seen.successes.last() else panic("a desktop has started")
  expect restored.size + list.count("\n") == session_ids.size
  for id in session_ids {
    line = list.lines().first_where(each => each.cut(':').0.ends_with("\"{id}\""))
    expect (line is none) == restored.has(id)
    if line is some(found) and found.contains("failed with it") {
      expect @seen.failures.any(ids => {
        ids.has(id)
          and @seen.failures.count(each => each == ids) >= 2
          and @seen.successes.count(each => each == ids.filter(other => other != id)) >= 2
      })
    }
  }
}

test "through any mishaps, the list is fair and only a whole desktop replaces the session" (
  bad: Id,
  mishaps: Mishaps,
  takes_machine_down: Bool,
) {
  expect_fair_logins(bad, mishaps, takes_machine_down)
}

test "the list is fair through a crash that follows a carried save" {
  expect_fair_logins(
    :clock,
    [:nothing, :nothing, :nothing, :crash, :nothing, :crash, :nothing],
    false,
  )
}

fn expect_fair_logins(bad: Id, mishaps: [Mishap], takes_machine_down: Bool) {
  var desktop = FakeDesktop { bad: [bad.name], mishaps, saves: newer_session }
  if takes_machine_down { desktop.fates = [:dies] }
  var session_ids = Id.all.map(id => copy id.name)
  for _ in 0..60 {
    result = desktop.log_in_or_reboot() else {
      expect text_of("session.json") == full_session
      continue
    }

    if result is :ended(_) {
      desktop.expect_fair_list_of(session_ids)
      restored = desktop.seen.successes.last() else panic("a desktop has started")
      if restored.size == session_ids.size {
        expect text_of("session.json") == newer_session
        return
      }

      // The save has closed all that was restored, and opened one screen.
      session_ids = ["right"] + session_ids.filter(id => id != "right" and not restored.has(id))
    }

    expect text_of("session.json") == full_session
    if result is :ended(_) and desktop.seen.starts.size > mishaps.size { return }
  }

  panic("the crash loop never ended")
}

test "one mishap in any start doesn't change what's restored" {
  mishaps =
    List.filled(each(0..9), Mishap.nothing) + [each(Mishap.crash, :power_cut, :sigterm, :ctrl_c)]
  (bad, rest) =
    each(("left", "blur"), ("blur", "left mail inbox"), ("clock", "left mail blur inbox"))
  var desktop = FakeDesktop { bad: [bad], mishaps }
  desktop.boot_until_restored()
  expect desktop.restored() == rest
  desktop.expect_fair_list()
}

test "until all of it has started, the full session isn't lost, wherever the compositor saves" (
  bad: Id?,
  mishaps: Mishaps,
  takes_machine_down: Bool,
  saves_in_place: Bool,
) {
  var desktop = FakeDesktop { mishaps, saves: newer_session, saves_in_place }
  if takes_machine_down { desktop.fates = [:dies] }
  if bad is some(id) { desktop.bad = [id.name] }
  for _ in 0..20 {
    if desktop.log_in_or_reboot() is none { continue }

    if desktop.seen.successes.any(ids => ids.size == Id.all.size) { return }
    expect text_of("session.json") == full_session or has_copy_of(full_session)
  }
}

test "wherever the power fails, a failed start that overwrites the session doesn't cost it" {
  var desktop = FakeDesktop { bad: ["blur"], saves: newer_session, saves_in_place: true }
  seed = each(0..3)
  _ = Fault.power_cut(seed).strike_each_step(300, () => desktop.boot_until_restored(seed))
  expect text_of("session.json") == full_session or has_copy_of(full_session)
}

test "whatever a start leaves in place of its file, the user gets a desktop at each login" {
  (bad, rest) = each(("none", "left mail blur inbox clock"), ("blur", "left mail inbox"))
  var desktop = FakeDesktop { bad: [bad], leaves: each(Leftover.all) }
  for _ in 0..2 {
    expect desktop.log_in() == :ended(:normal) and desktop.restored() == rest
    expect text_of("session.json") == full_session
  }
}

test "a session that can't be put back doesn't keep the user from logging in" {
  var desktop = FakeDesktop { bad: ["blur"] }
  _ = desktop.log_in()
  desktop = FakeDesktop { saves: newer_session, saves_in_place: true, leaves: :read_only_file }

  expect desktop.log_in() == :ended(:normal)

  desktop = FakeDesktop {}
  expect desktop.log_in() == :ended(:normal) and has_copy_of(full_session)
}

test "one failed write doesn't keep a whole desktop's save from being the next session" {
  var desktop = FakeDesktop { saves: newer_session }
  _ = desktop.log_in_with(:failed_write, steps: 70)
  if desktop.seen.successes.is_empty() { return }

  desktop.saves = none
  expect desktop.log_in() == :ended(:normal) and desktop.restored() == "right"
}

test "a damaged spare isn't passed off as the old session" {
  var desktop = FakeDesktop { mishaps: [:power_cut] }
  expect desktop.log_in() fails io.Error { .. }
  Disk.restart(0)
  Fs.files["home/unloop/spare.json"] = "damaged".bytes
  Fs.files["home/session.json"] = newer_session.bytes
  expect desktop.log_in() == :ended(:normal) and not has_copy_of("damaged")
}

test "a compositor that rewrites the session and takes unloop down doesn't restart the search" {
  write_session(`{"items":[{"id":"s","kind":"screen"},{"id":"p","kind":"plugin"}]}`)
  first_change = with_count(stored_session(), 1)
  var desktop = FakeDesktop { bad: ["p"], fates: [:dies], counts_starts: true }
  desktop.boot_until_restored()
  expect desktop.seen.reboots == 4
  expect desktop.restored() == "s" and stored_session() == first_change
  expect text_of("unloop/withheld.txt")
    == "withheld plugin \"p\": trial 5 failed with it, and trial 4 started without it\n"
}

type Fates = List<Fate> where 1 <= it.size <= 4
type Start = Int where 1 <= it <= 12

table Id.rest(self) -> Str {
  :left  => "blur"
  :mail  => "left blur"
  :blur  => "left mail inbox"
  :inbox => "left mail blur clock"
  :clock => "left mail blur inbox"
}

// Holds the outcome against what the compositor itself saw.
fn FakeDesktop.expect_one_change_at_most(self, bad: Id) {
  expect @restored() == bad.rest()
  @expect_fair_list()
  @expect_nothing_lost()

  // The search starts over once at most, and the version that it ends with is the one in place.
  count = @seen.counts_given.last() else panic("a desktop has started")
  expect @seen.counts_given.is_sorted()
    and @seen.counts_given.all(given => given == 0 or given == count)
  expect stored_session() == if count == 0 { full_session } else { with_count(full_session, count) }
}

test "whichever starts rewrite the session and whichever crashes end unloop, there's a desktop" (
  bad: Id,
  fates: Fates,
  quiet_starts: List<Start>,
) {
  var desktop = FakeDesktop {
    bad: [bad.name],
    counts_starts: true,
    fates,
    quiet_starts: quiet_starts.map(start => Int(start)),
  }

  desktop.boot_until_restored()
  desktop.expect_one_change_at_most(bad)
}

test "wherever else the power or a write fails, the first change stands and no other does" {
  set_time_limit(120s)

  // The steps to allow for each login after the first, up to the one that gets a desktop.
  (bad, steps) = each<(Id, List<Int>)>((:blur, [60, 60, 80, 70, 70]), (:clock, [60, 60, 190, 70]))
  later_login = each(0..steps.size)
  var desktop = FakeDesktop { bad: [bad.name], counts_starts: true, fates: [:dies] }
  for _ in 0..=later_login { desktop.die_in_a_trial() }

  seed = each(0..3)
  fault = each(Fault.power_cut(seed), :failed_write)
  _ = fault.strike_each_step(steps[later_login], () => { _ = desktop.log_in_or_reboot(seed) })

  // The fault may come between a trial's note and its start. No run can tell that from a crash, so
  // it counts as a failure, though the compositor never saw it.
  if stored_notes() != desktop.seen.notes
      and last_attempt() is some(noted)
      and noted.outcome is none {
    desktop.seen.failures.push(noted.plan.items)
  }

  desktop.boot_until_restored(seed)
  desktop.expect_one_change_at_most(bad)
  expect stored_session() == with_count(full_session, 1)
}

fn FakeDesktop.die_in_a_trial(edit self) {
  expect @log_in() fails io.Error { .. }
  Disk.restart(0)
}

fn looping_desktop() -> FakeDesktop {
  FakeDesktop { bad: ["clock"], counts_starts: true, fates: [:dies] }
}

test "the user is told when a further change is put back, and where it's kept" {
  var desktop = looping_desktop()
  for _ in 0..2 { desktop.die_in_a_trial() }
  expect not Stderr.bytes.contains("put back")

  desktop.die_in_a_trial()
  path = "/here/home/unloop/copy-{journal.digest_of(with_count(full_session, 2))}.json"
  expect Stderr.bytes.contains("was put back. The change is in {path}\n")
}

test "a first change isn't taken for a further one by the next trial of the same run" {
  var desktop = FakeDesktop { ..looping_desktop(), fates: [:lives, :dies], quiet_starts: [2] }
  desktop.die_in_a_trial()
  desktop.boot_until_restored()
  expect desktop.seen.counts_given[..3] == [0, 0, 1]
}

test "a first change that's been put back doesn't stand when it's made again" {
  var desktop = FakeDesktop {
    bad: ["clock"],
    fates: [:lives, :lives, :dies],
    saves: newer_session,
    saves_in_place: true,
  }

  desktop.boot_until_restored()
  expect desktop.seen.reboots == 1
  expect desktop.restored() == "left mail blur inbox" and stored_session() == full_session
}

fn accept_session() { put_back.accept(Home.open("home"), stored_session()) }

test "an accepted edit counts as the first change, so what overwrites it is put back" {
  var desktop = FakeDesktop { bad: ["clock"], fates: [:dies] }
  desktop.die_in_a_trial()
  mended = full_session.replace("clock", each("watch", "clock"))
  write_session(mended)
  accept_session()
  write_session(newer_session)
  desktop.boot_until_restored()
  expect stored_session() == if mended == full_session { newer_session } else { mended }
}

test "after the first change, a mended session stands only if it's accepted" {
  var desktop = looping_desktop()
  for _ in 0..2 { desktop.die_in_a_trial() }
  mended = full_session.replace("clock", "watch")
  write_session(mended)
  (is_accepted, is_overwritten) = (each(true, false), each(true, false))
  if is_accepted { accept_session() }
  if is_overwritten { write_session(newer_session) }
  desktop.counts_starts = false
  desktop.boot_until_restored()
  expect stored_session() == if is_accepted { mended } else { with_count(full_session, 1) }
  expect has_copy_of(if is_overwritten { newer_session } else { mended })
}

test "a change stands again after a desktop, but not after just a retry" {
  var desktop = looping_desktop()
  has_had_desktop = each(true, false)
  if has_had_desktop {
    desktop.boot_until_restored()
  } else {
    for _ in 0..2 { desktop.die_in_a_trial() }
  }

  requests.ask_retry(Home.open("home"))
  desktop.die_in_a_trial()
  changed = stored_session()
  desktop.boot_until_restored()
  expect stored_session() == if has_had_desktop { changed } else { with_count(full_session, 1) }
}

test "a change in a trial that Ctrl-C cut short is neither the first nor a further one" {
  var desktop = FakeDesktop {
    ..looping_desktop(),
    mishaps: [:ctrl_c, :nothing, :ctrl_c],
    fates: [:gets_sigterm],
  }

  desktop.boot_until_restored()
  expect desktop.seen.counts_given[..4] == [0, 1, 2, 3]
  expect stored_session() == with_count(full_session, 3)
}

test "a first change that leaves no session is put back, and kept" {
  damaged = each("", `{"items":[{"id"`, "[]")
  var desktop = FakeDesktop {
    bad: ["clock"],
    fates: [each(Fate.all)],
    saves: damaged,
    saves_in_place: true,
  }

  desktop.boot_until_restored()
  expect desktop.restored() == "left mail blur inbox" and stored_session() == full_session
  expect has_copy_of(damaged)
  expect Stderr.bytes.contains("to something that isn't a session, and was put back")
}

test "a first change that's put back for leaving no session is still the first" {
  var desktop = FakeDesktop { ..looping_desktop(), quiet_starts: [1] }
  desktop.die_in_a_trial()
  write_session("")
  desktop.boot_until_restored()
  expect stored_session() == full_session
}

// Each word is the id of a window, or else a kind and an id, such as screen:left.
fn session_with(words: Str) -> Text {
  items = words.words().map(word => match word.cut(':') {
    (kind, some(id)) => json.object().put("id", id).put("kind", kind).finish()
    (id, none) => json.object().put("id", id).put("kind", "window").finish()
  })

  "\{\"items\":[{items.join(",")}]}"
}

// Leaves "a b bad" in session.json, and "n a bad" carried.
fn carrying_desktop() -> FakeDesktop {
  write_session(session_with("a b bad"))
  var desktop = FakeDesktop { bad: ["bad"], saves_at_end: session_with("n a") }
  expect desktop.log_in() == :ended(:normal)
  FakeDesktop { bad: ["bad"] }
}

// A power cut's seed chooses which writes are lost, of those that weren't synced.
type Fault = power_cut(seed: Int) | failed_write

fn each_power_cut() -> Fault { :power_cut(each(0..4)) }

fn each_fault() -> Fault { each(each_power_cut(), Fault.failed_write) }

// Runs the test once for each change that the work makes to the disk, with the fault at that step,
// and also with the fault coming too late. The test fails if `steps` is too few for that. Returns
// whether the work succeeded, and leaves a disk that works again.
fn Fault.strike_each_step<E>(self, steps: Int, work: fn() fails E) -> Bool {
  step = each(0..steps)
  match self {
    :power_cut(_) => Fs.power_loss_after = step
    :failed_write => Fs.failing_changes = [step]
  }

  before = Fs.changes_tried
  var has_succeeded = true
  work() catch _ { has_succeeded = false }
  if step == steps - 1 { expect Fs.changes_tried - before <= step and has_succeeded }

  match self {
    :power_cut(seed) => Disk.restart(seed)
    :failed_write => Fs.failing_changes = []
  }

  has_succeeded
}

// Returns whether unloop saw the login through.
fn FakeDesktop.log_in_with(edit self, fault: Fault, steps: Int) -> Bool {
  fault.strike_each_step(steps, () => { _ = @log_in() })
}

// Logs in with each fault, and then again to save nothing.
fn FakeDesktop.recover_from_each_fault(edit self, steps: Int) {
  _ = @log_in_with(each_fault(), steps)
  @saves_at_end = none
  expect @log_in() == :ended(:normal)
}

fn withheld_ids() -> Text {
  list = text_of("unloop/withheld.txt") else panic("a desktop has a list")
  list.lines().filter_map(line => line.split('"').get(1)).join(" ")
}

test "wherever a save is cut short, the next login has the old carried session or the new" {
  var desktop = FakeDesktop { ..carrying_desktop(), saves_at_end: session_with("m a") }
  desktop.recover_from_each_fault(steps: 70)
  expect desktop.restored() == "n a" or desktop.restored() == "m a"
  expect withheld_ids() == "bad" and desktop.seen.failures.is_empty()
  expect stored_session() == session_with("a b bad")
}

test "wherever a replacement is cut short, the old item is still withheld or is in a copy" {
  write_session(session_with("a bad"))
  var desktop = FakeDesktop { bad: ["bad"] }
  _ = desktop.log_in()
  desktop = FakeDesktop { saves_at_end: session_with("plugin:bad plugin:n") }
  desktop.recover_from_each_fault(steps: 80)
  if desktop.restored() == "a" {
    expect withheld_ids() == "bad"
  } else {
    expect desktop.restored() == "bad n" and withheld_ids() == ""
    expect has_copy_of_items(session_with("bad"))
  }
}

test "wherever the merging of an edit is cut short, the next login has the edit and the changes" {
  var desktop = carrying_desktop()
  write_session(session_with("a b mended"))
  desktop.recover_from_each_fault(steps: 70)
  expect desktop.restored() == "n a mended"
}

test "wherever the end of carrying is cut short, the next login has the old session or the save" {
  _ = carrying_desktop()
  requests.ask_retry(Home.open("home"))
  var desktop = FakeDesktop { saves_at_end: session_with("m bad") }
  desktop.recover_from_each_fault(steps: 90)
  if stored_session() == session_with("a b bad") {
    expect desktop.restored() == "n a bad"
  } else {
    expect stored_session() == session_with("m bad") and desktop.restored() == "m bad"
    expect text_of("unloop/carried") is none
  }
}

test "one failed write doesn't keep a save from being carried" {
  var desktop = FakeDesktop { ..carrying_desktop(), saves: session_with("m a") }
  _ = desktop.log_in_with(:failed_write, steps: 70)
  if desktop.seen.successes.is_empty() { return }

  desktop.saves = none
  expect desktop.log_in() == :ended(:normal) and desktop.restored() == "m a"
}

test "wherever a revert is cut short, it's finished, and the carried session is in a copy" {
  _ = carrying_desktop()
  requests.ask_revert(Home.open("home"))
  var desktop = FakeDesktop {}
  desktop.recover_from_each_fault(steps: 100)
  expect desktop.seen.starts.all(ids => ids.join(" ") == "a b bad")
  expect has_copy_of_items(session_with("n a bad"))
}

fn copy_count() -> Int { Fs.files.count((path, _) => path.contains("/copy-")) }

test "saves leave no lasting copy each, even if each replaces an item with the same one" {
  var desktop = carrying_desktop()
  var counts = List<Int>()
  for day in 0..5 {
    desktop.saves_at_end = session_with("day{day} a").replace("]}", `,{"id":"nan","x":NaN}]}`)
    expect desktop.log_in() == :ended(:normal)
    counts.push(copy_count())
  }

  expect counts == [1, 2, 2, 2, 2] and desktop.restored() == "day3 a"
}

test "a bad save leaves the carried session as it was" {
  var desktop = FakeDesktop { ..carrying_desktop(), saves_at_end: each("", `{"items":[{"id"`) }
  for _ in 0..2 {
    expect desktop.log_in() == :ended(:normal) and desktop.restored() == "n a"
  }
}

test "a carried item that crashes the compositor is searched for, and trial numbers go on" {
  var desktop = FakeDesktop { ..carrying_desktop(), bad: ["bad", "n"], fates: [each(Fate.all)] }
  desktop.boot_until_restored()
  expect desktop.restored() == "a"
  expect text_of("unloop/withheld.txt") == """
    withheld window "n": trial 13 failed with it, and trial 12 started without it
    withheld window "bad": trial 6 failed with it, and trial 5 started without it

    """
}

test "a change to session.json that's put back costs no carried change or blame" {
  var desktop = FakeDesktop { ..carrying_desktop(), saves: newer_session, saves_in_place: true }

  for _ in 0..2 { expect desktop.log_in() == :ended(:normal) }
  expect desktop.seen.starts == [["n", "a"], ["n", "a"]]
    and stored_session() == session_with("a b bad")
}

test "an edit that's accepted in a desktop is merged with its save, even the first" {
  write_session(session_with("a b bad"))
  var desktop = FakeDesktop { bad: ["bad"] }
  _ = desktop.log_in()
  notes = text_of("unloop/journal") else panic("there are notes")

  // It's as if unloop had died in that desktop.
  Fs.write_file("home/unloop/journal", notes.trim_suffix(Note.collected.line()))
  Fs.write_file(desktop.seen.file, session_with("n a"))
  write_session(session_with("a b mended"))
  accept_session()
  has_copy = each(true, false)
  if not has_copy {
    io.remove("home/unloop/copy-{journal.digest_of(session_with("a b bad"))}.json")
  }

  expect desktop.log_in() == :ended(:normal)
  expect desktop.restored() == if has_copy { "n a mended" } else { "a b mended" }
  expect has_copy or has_copy_of(session_with("n a"))
}

test "carrying goes on if a whole desktop's save can't replace session.json" {
  _ = carrying_desktop()
  requests.ask_retry(Home.open("home"))
  file_details.chmod("home/session.json", 0o444)
  var desktop = FakeDesktop { saves_at_end: newer_session }
  for _ in 0..2 {
    expect desktop.log_in() == :ended(:normal) and desktop.restored() == "n a bad"
  }

  expect stored_session() == session_with("a b bad") and has_copy_of(newer_session)
}

test "damaged notes don't cost the carried session" {
  var desktop = carrying_desktop()
  _ = desktop.log_in()
  notes = text_of("unloop/journal") else panic("there are notes")
  Fs.write_file("home/unloop/journal", each("", notes.replace(`"n"`, `"m"`)))
  expect desktop.log_in() == :ended(:normal) and desktop.restored() == "n a"
  expect withheld_ids() == "bad"
}

test "a carried session that can't be read is set aside" {
  var desktop = carrying_desktop()
  Fs.write_file("home/unloop/carried", "damaged")
  expect desktop.log_in() == :ended(:normal) and desktop.restored() == "a b"
  expect has_copy_of("damaged") and text_of("unloop/carried") is none
}

test "no damaged byte in the carried session keeps the user from a desktop" (
  position: u16,
  byte: u8,
  is_edited: Bool,
) {
  var desktop = FakeDesktop { ..carrying_desktop(), saves_at_end: session_with("m") }
  var damaged = copy Fs.files["home/unloop/carried"]
  damaged[Int(position) % damaged.size] = byte
  Fs.write_file("home/unloop/carried", damaged)
  if is_edited { write_session(session_with("c bad")) }
  for _ in 0..2 { expect desktop.log_in() == :ended(:normal) }
}

// A plain model of carrying, from the ticket's words. A window with mark 0 crashes the compositor.
type Mark = Int where 0 <= it <= 2
data Window { id: Id, mark: Mark }

const bad_mark = `"mark":0`

type Step =
  | log_in(List<Window>?)
  | edit_to(List<Window>)
  | retry
  | revert
  | forget(Id)
  | revert_and_forget(Id)
  | damage(Damage)
  | damage_in_desktop(Damage, End)
  | accept_and_damage(List<Window>, Damage)

table Damage | text: Str {
  emptied    | ""
  cut_short  | `{"items":[{"id":"cut`
  no_items   | `{"zoom":1}`
  zeroed     | "\0\0\0\0"
}

type Steps = List<Step> where it.size <= 10

data Model {
  stored: List<Window>,
  carried: List<Window>? = none,
  is_blame_known: Bool = false,
  to_forget: List<Id> = [],
}

fn with_id(items: [Window], id: Id) -> Window? { copy items.first_where(item => item.id == id) }

fn without_repeats(items: [Window]) -> List<Window> {
  var firsts = List<Window>()
  for item in items {
    if with_id(firsts, item.id) is none { firsts.push(item) }
  }

  firsts
}

fn file_with(items: [Window]) -> Text {
  lines = items.map(item => "\{\"id\":\"{item.id.name}\",\"kind\":\"window\",\"mark\":{item.mark}}")
  "\{\"items\":[{lines.join(",")}]}"
}

fn Model.session(self) -> List<Window> { @carried else @stored }

fn Model.save(edit self, saved: [Window]) {
  withheld = @session().filter(item => item.mark == 0)
  if withheld.is_empty() {
    self = Model { stored: saved }
  } else {
    @carried = saved + withheld.filter(item => with_id(saved, item.id) is none)
    @is_blame_known = saved.all(item => item.mark != 0)
  }
}

fn Model.edit_to(edit self, edited: [Window]) {
  if edited == @stored { return }
  if @carried is some(carried) {
    var merged = List<Window>()
    for item in carried {
      (was, now) = (with_id(@stored, item.id), with_id(edited, item.id))
      if was == now {
        merged.push(item)
      } else if was is not none and now is some(it_is) {
        merged.push(it_is)
      }
    }

    @carried = merged + edited.filter(item => not @stored.has(item) and not merged.has(item))
  }

  @stored = edited
  @is_blame_known = false
}

fn Model.ask_revert(edit self) {
  if @carried is not none { self = Model { stored: @stored } }
  @to_forget = []
  requests.ask_revert(Home.open("home"))
}

fn Model.ask_forget(edit self, id: Id) {
  @to_forget.push(id)
  requests.ask_forget(Home.open("home"), id.name)
}

// Returns the items that a run takes out.
fn Model.forget(edit self) -> List<Window> {
  taken = @session().filter(item => @to_forget.has(item.id))
  if not taken.is_empty() { @carried = @session().filter(item => not taken.has(item)) }
  @to_forget = []
  taken
}

fn FakeDesktop.is_refused(take self) -> Bool {
  _ = @log_in() catch json.Error(_) { return true }
  false
}

fn damage_in_desktop(damage: Damage, end: End) {
  var desktop = FakeDesktop {
    flaw: :chokes_on(bad_mark),
    saves_at_end: damage.text,
    saves_in_place: true,
    end,
  }

  _ = desktop.log_in_or_reboot()
}

test "through any saves, edits, requests and damage, each desktop is the model's" (
  first: List<Window>,
  steps: Steps,
  fate: Fate,
) {
  set_time_limit(120s)
  var model = Model { stored: without_repeats(first) }
  write_session(file_with(model.stored))
  var is_known = false
  for step in steps + [Step.log_in(none)] {
    var saved: List<Window>? = none, damaged: Damage? = none
    match step {
      :log_in(items) => saved = items.map(drawn => without_repeats(drawn))
      :edit_to(items) => {
        model.edit_to(without_repeats(items))
        write_session(file_with(model.stored))
      }
      :retry => {
        model.is_blame_known = false
        requests.ask_retry(Home.open("home"))
      }
      :revert => model.ask_revert()
      :forget(id) => {
        model.ask_forget(id)
        continue
      }
      :revert_and_forget(id) => {
        model.ask_revert()
        model.ask_forget(id)
      }
      :damage(damage) => {
        write_session(damage.text)
        if is_known {
          damaged = damage
        } else {
          expect FakeDesktop {}.is_refused() and stored_session() == damage.text
          write_session(file_with(model.stored))
        }
      }
      :damage_in_desktop(damage, end) => {
        damage_in_desktop(damage, end)
        damaged = damage
      }
      :accept_and_damage(items, damage) => {
        model.edit_to(without_repeats(items))
        write_session(file_with(model.stored))
        accept_session()
        write_session(damage.text)
        damaged = damage
      }
    }

    // Each other step is followed by a login. If its desktop saves, so does every other trial.
    var desktop = FakeDesktop { flaw: :chokes_on(bad_mark), fates: [fate] }
    if saved is some(items) {
      desktop.saves = newer_session
      desktop.saves_at_end = file_with(items)
    }

    desktop.boot_until_restored()
    is_known = true
    if damaged is some(damage) { expect has_copy_of(damage.text) }
    taken = model.forget()
    expect taken.is_empty() or has_copy_of_items(file_with(taken))
    (good, bad) =
      (model.session().filter(w => w.mark != 0), model.session().filter(w => w.mark == 0))
    expect session.contents_of(desktop.seen.loaded) == session.contents_of(file_with(good))
    expect withheld_ids() == bad.map(item => item.id.name).join(" ")
    if model.is_blame_known { expect desktop.seen.starts.size == 1 }

    model.is_blame_known = true
    if saved is some(items) { model.save(items) }
    expect stored_session() == file_with(model.stored)
    expect (text_of("unloop/carried") is none) == (model.carried is none)
  }
}

test "a crashing compositor's change that stands doesn't cost the only copy of a carried item" {
  _ = carrying_desktop()
  requests.ask_retry(Home.open("home"))
  var desktop = FakeDesktop {
    bad: ["bad"],
    fates: [:dies],
    saves: session_with("b"),
    saves_in_place: true,
  }

  desktop.boot_until_restored()
  expect desktop.restored() == "n" and stored_session() == session_with("b")
  expect has_copy_of_items(session_with("n a bad"))
}

test "a forget isn't undone by an earlier revert, if both come just as a run begins" {
  _ = carrying_desktop()
  folder = Home.open("home")
  resumed = Restorer.resume(folder)
  requests.ask_revert(folder)
  requests.ask_forget(folder, "a")
  _ = carrying.forget_if_asked(folder, resumed.basis, resumed.journal)

  var desktop = FakeDesktop {}
  expect desktop.log_in() == :ended(:normal) and desktop.restored() == "b bad"
}

fn has_copy_of_items(file: Str) -> Bool {
  contents = session.contents_of(file) catch e { panic("{e}") }
  has_copy_of(contents.file().utf8_lossy())
}

test "wherever a run is cut short, no trial has a forgotten item, and it's in a copy" {
  set_time_limit(120s)
  var desktop = carrying_desktop()
  (id, rest, withheld) = each(("n", "a", "bad"), ("bad", "n a", ""))
  requests.ask_forget(Home.open("home"), id)
  desktop.recover_from_each_fault(steps: 100)
  expect desktop.seen.starts.all(ids => ids.join(" ") == rest) and withheld_ids() == withheld
  expect has_copy_of_items(session_with(id)) and stored_session() == session_with("a b bad")

  // It has happened just once.
  desktop = FakeDesktop { saves_at_end: session_with("m {id}") }
  for _ in 0..2 { _ = desktop.log_in() }
  expect desktop.restored() == "m {id}"
}

test "wherever a run is cut short, a forget takes effect with nothing carried, or after a revert" {
  set_time_limit(120s)
  if each(true, false) {
    _ = carrying_desktop()
    requests.ask_revert(Home.open("home"))
  } else {
    write_session(session_with("a b bad"))
  }

  requests.ask_forget(Home.open("home"), "bad")
  var desktop = FakeDesktop { bad: ["bad"] }
  desktop.recover_from_each_fault(steps: 140)
  expect desktop.seen.starts.all(ids => ids.join(" ") == "a b")
    and has_copy_of_items(session_with("bad"))
}

test "wherever a desktop is cut short, a forget from inside it covers the old session or the save" {
  set_time_limit(120s)
  _ = carrying_desktop()
  is_whole = each(true, false)
  if is_whole { requests.ask_retry(Home.open("home")) }
  var desktop = FakeDesktop { forgets: "a", saves_at_end: session_with("m a") }
  _ = desktop.log_in_with(each_power_cut(), steps: 110)
  if not desktop.seen.has_asked_forget { return }

  desktop = FakeDesktop {}
  expect desktop.log_in() == :ended(:normal) and has_copy_of_items(session_with("a"))
  expect desktop.restored() == "m" or desktop.restored() == if is_whole { "n bad" } else { "n" }
}

test "the very first forget outlasts a power cut, straight after it or during another" {
  write_session(session_with("a b c"))
  requests.ask_forget(Home.open("home"), "a")
  is_asked =
    each_power_cut().strike_each_step(15, () => requests.ask_forget(Home.open("home"), "b"))

  var desktop = FakeDesktop {}
  expect desktop.log_in() == :ended(:normal)
  expect desktop.restored() == "c" or (desktop.restored() == "b c" and not is_asked)
}

test "wherever the power fails, a revert that cancels a forget does all of it or none" {
  _ = carrying_desktop()
  requests.ask_forget(Home.open("home"), "a")
  is_asked = each_power_cut().strike_each_step(15, () => requests.ask_revert(Home.open("home")))

  var desktop = FakeDesktop {}
  expect desktop.log_in() == :ended(:normal)
  expect desktop.restored() == "a b bad" or (desktop.restored() == "n" and not is_asked)
}

test "a forget in mid-search holds through the crashes that follow, and trial numbers go on" {
  write_session(session_with("a b bad"))
  var desktop = FakeDesktop { bad: ["bad"], fates: [:dies] }
  for _ in 0..2 { desktop.die_in_a_trial() }
  requests.ask_forget(Home.open("home"), "a")
  desktop.boot_until_restored()
  expect desktop.restored() == "b" and desktop.seen.starts[2..].all(ids => not ids.has("a"))
  expect text_of("unloop/withheld.txt")
    == "withheld window \"bad\": trial 7 failed with it, and trial 6 started without it\n"
}

test "a damaged line among the forgets costs no other" {
  write_session(session_with("a b c"))
  for id in ["a", "b"] { requests.ask_forget(Home.open("home"), id) }
  Fs.write_file("home/unloop/forget", Fs.files["home/unloop/forget"].replace("a", [0xff]))
  var desktop = FakeDesktop {}
  expect desktop.log_in() == :ended(:normal) and desktop.restored() == "a c"
}

// A save with the mark 0, in an item or outside them, crashes the compositor.
data Save { items: List<Window>, mark: Mark, is_in_place: Bool }
data Day { save: Save?, end: End }
type Days = List<Day> where it.size <= 6

fn Save.file(self, day: Int) -> Text {
  "\{\"day\":{day},\"mark\":{@mark},{file_with(without_repeats(@items))[1..]}"
}

// Whether the user has been told of a copy that has all that's in this session.
fn is_told_of_copy_with(file: Str) -> Bool {
  wanted = session.contents_of(file) catch e { panic("{e}") }
  Fs.files.any((path, bytes) => {
    if not path.contains("/copy-") or not Stderr.bytes.contains(path) { return false }
    kept = session.contents_of(bytes) catch _ { return false }
    kept.members == wanted.members and wanted.items.all(item => kept.items.has(item))
  })
}

test "whatever is saved, a crash or a failed start never costs the last session that worked" (
  first: List<Window>,
  days: Days,
) {
  set_time_limit(120s)
  write_session(file_with(without_repeats(first)))

  // What the last desktop was given, if its save has taken the place of that.
  var replaced: Text? = none, has_died = false, is_ordinary = true
  for number, day in days + [Day { save: none, end: :logout }] {
    var desktop = FakeDesktop { flaw: :chokes_on(bad_mark), end: day.end }
    if day.save is some(save) {
      desktop.saves_at_end = save.file(number)
      desktop.saves_in_place = save.is_in_place
    }

    Stderr.bytes.clear()
    _ = desktop.log_in_or_reboot()

    if replaced is some(file) and (has_died or not desktop.seen.failures.is_empty()) {
      expect is_told_of_copy_with(file)
    }

    is_ordinary = is_ordinary and desktop.seen.failures.is_empty() and day.end is :logout
    if is_ordinary { expect copy_count() == 0 }
    has_died = day.end is :power_cut
    if desktop.seen.successes.is_empty() { continue }

    is_put_back = desktop.saves_in_place and withheld_ids() != ""
    replaced = if day.save is none or is_put_back { none } else { desktop.seen.loaded }
    if replaced is some(file) and day.end is :crash { expect is_told_of_copy_with(file) }
  }
}

test "wherever a bad save's taking over is cut short, the session before it isn't lost" {
  set_time_limit(120s)
  (is_carried, is_whole) = each((false, true), (true, true), (true, false))
  if is_carried { _ = carrying_desktop() }
  if is_carried and is_whole { requests.ask_retry(Home.open("home")) }
  bad_save = Save { items: [], mark: 0, is_in_place: false }.file(1)
  var desktop = FakeDesktop { flaw: :chokes_on(bad_mark), saves_at_end: bad_save }
  _ = desktop.log_in_with(each_power_cut(), steps: 110)

  // If the save was lost, the old session gives a desktop again.
  worked = copy desktop.seen.loaded
  desktop.saves_at_end = none
  if desktop.log_in() == :hopeless { expect is_told_of_copy_with(worked) }
}

test "a save that's as the session was, or can't take its place, leaves no copy of that" {
  is_read_only = each(true, false)
  if is_read_only { file_details.chmod("home/session.json", 0o444) }
  saved = if is_read_only { newer_session } else { full_session }
  var desktop = FakeDesktop { saves_at_end: saved, end: :crash }
  expect desktop.log_in() == :ended(:crashed("it crashed")) and not has_copy_of(full_session)
}

test "wherever a putting back is cut short, the damage is in a copy and nothing else changes" {
  var desktop = carrying_desktop()
  write_session(Damage.cut_short.text)
  desktop.recover_from_each_fault(steps: 90)
  expect desktop.restored() == "n a"
    and withheld_ids() == "bad"
    and desktop.seen.failures.is_empty()
  expect stored_session() == session_with("a b bad") and has_copy_of(Damage.cut_short.text)
}

test "what's put back is the latest session, even if the compositor wrote it in place" {
  var desktop = FakeDesktop { saves: newer_session, saves_in_place: true }
  _ = desktop.log_in()
  write_session("")
  desktop = FakeDesktop {}
  expect desktop.log_in() == :ended(:normal) and stored_session() == newer_session
}

test "a damaged session.json that can't be replaced is refused" {
  var desktop = FakeDesktop {}
  _ = desktop.log_in()
  write_session("")
  file_details.chmod("home/session.json", 0o444)
  expect desktop.is_refused() and stored_session() == ""
}

test "without its own record of the last session, a run finds that by the notes" {
  var desktop = FakeDesktop { bad: [each("none", "blur")], saves: each(none, some(newer_session)) }
  _ = desktop.log_in()
  if each(true, false) {
    write_session(session_with("edited"))
    accept_session()
  }

  expected = stored_session()
  if each(true, false) {
    io.remove("home/unloop/known.json")
  } else {
    Fs.write_file("home/unloop/known.json", "damaged")
  }

  write_session("")
  desktop.saves = none
  expect desktop.log_in() == :ended(:normal) and stored_session() == expected
}

test "a version isn't foreseen if the file that it would go back to can't be replaced" {
  var desktop = FakeDesktop { bad: ["blur"] }
  _ = desktop.log_in()
  written = each(newer_session, "")
  desktop = FakeDesktop { saves_at_end: written, saves_in_place: true, end: :power_cut }
  desktop.die_in_a_trial()
  is_read_only = each(true, false)
  if is_read_only { file_details.chmod("home/session.json", 0o444) }
  foreseen = put_back.expected_file("home", home.read_journal("home"))
  expect foreseen == if is_read_only { written.bytes } else { full_session.bytes }
}

test "a compositor that needs a screen gets the rest, wherever the bad item is" {
  (words, rest) = each(
    ("plugin:a plugin:b screen:s window:bad", "a b s"),
    ("plugin:bad screen:s screen:t window:w", "s t w"),
    ("screen:bad screen:t window:w", "t w"),
  )
  write_session(session_with(words))
  var desktop = FakeDesktop { bad: ["bad"], flaw: :needs_screen, fates: [each(Fate.all)] }
  desktop.boot_until_restored()
  expect desktop.restored() == rest and withheld_ids() == "bad"
  desktop.expect_fair_list_of(rest.words().map(id => copy id) + ["bad"])

  desktop.seen.starts.clear()
  expect desktop.log_in() == :ended(:normal) and desktop.seen.starts.size == 1
}

data Part { kind: session.Kind, needs: u8?, is_bad: Bool }
type Parts = List<Part> where it.size <= 7

test "a compositor that needs a screen gets all that's good if any screen is, even after a fluke" (
  parts: Parts,
  fate: Fate,
  fluke: Start?,
) {
  set_time_limit(120s)
  var items = List<Text>(), bad = List<Text>(), good = List<Text>(), has_good_screen = false
  for at, part in parts {
    needs: List<Text> = if at > 0 and part.needs is some(n) { ["{Int(n) % at}"] } else { [] }
    items.push(
      json.object().put("id", "{at}").put("kind", part.kind.name).texts("needs", needs).finish()
    )

    if part.is_bad {
      bad.push("{at}")
    } else if needs.all(id => good.has(id)) {
      good.push("{at}")
      if part.kind is :screen { has_good_screen = true }
    }
  }

  write_session("\{\"items\":[{items.join(",")}]}")
  var desktop = FakeDesktop { bad, flaw: :needs_screen, fates: [fate] }
  if fluke is some(start) {
    desktop.mishaps = List.filled(start - 1, Mishap.nothing) + [:crash]
  }

  if has_good_screen {
    desktop.boot_until(:ended(:normal), max_logins: 200)
    expect desktop.restored() == good.join(" ")
    desktop.expect_fair_list_of(List.filled_by(parts.size, at => "{at}"))
  } else {
    desktop.boot_until(:hopeless, max_logins: 200)
    expect desktop.seen.successes.is_empty()
  }
}

test "damage to session.json doesn't keep a whole desktop's save from taking its place" {
  end = each(End.all)
  var desktop = FakeDesktop { saves_at_end: newer_session, end, overwrites_session: "" }
  _ = desktop.log_in_or_reboot()

  desktop = FakeDesktop {}
  expect desktop.log_in() == :ended(:normal) and stored_session() == newer_session
  expect has_copy_of("") and has_copy_of(full_session) == (end is not :logout)
}

test "the search goes on from a screen that starts alone, and a retry brings everything back" {
  write_session(
    `{"items":[{"id":"p","kind":"plugin"},{"id":"q","kind":"plugin"},`
      + `{"id":"s","kind":"screen"},{"id":"a","kind":"window","needs":["s"]}]}`
  )
  var desktop = FakeDesktop { bad: ["a"], flaw: :needs_screen }
  expect desktop.log_in() == :ended(:normal)
  expect Stderr.bytes.ends_with("trial 17, with 3 of 4 items, started\n")
  expect text_of("unloop/withheld.txt")
    == "withheld window \"a\": trial 16 failed with it, and trial 15 started without it\n"

  requests.ask_retry(Home.open("home"))
  desktop = FakeDesktop {}
  expect desktop.log_in() == :ended(:normal) and desktop.restored() == "p q s a"
  expect Stderr.bytes.ends_with("trial 1, with 4 of 4 items, started\n")
}
