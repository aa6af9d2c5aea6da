// Keeps the carried session from one login to the next. It's in one file with all that goes with
// it, so that a power cut leaves the old or the new.
import bytes { Bytes }
import ./basis { Basis }
import ./carried { Carried, Replaced }
import ./copies
import ./halves
import ./history { History }
import ./home { Home }
import ./journal { Digest, Journal, Plan, digest_of }
import ./layout
import ./report { say }
import ./requests
import ./saves
import ./session { Contents }

pub data Carrying {
  // Each change adds one, so that the notes can say which version they're of.
  version: Int,
  // The digest of the session.json that the changes were made to.
  base: Digest,
  session: Carried,
  past: History,
}

pub Carrying is Bytes { is_saved = true }

// Returns session.json as it is before anything has been carried. It's only written after a change,
// so the first version on disk is 1.
fn Carrying.of(file: [u8]) -> Carrying {
  Carrying { version: 0, base: digest_of(file), session: Carried.of(file), past: History {} }
}

fn read(top: Path) -> Carrying? { bytes.try_decode<Carrying>(try home.read_carried(top)) }

fn Carrying.write(self, folder: Home) { folder.save(layout.carried_session, bytes.encode(self)) }

pub fn end(folder: Home) { folder.remove(layout.carried_session) }

// Gives up the changes, if the user has asked. It's safe to repeat this after a crash.
pub fn revert_if_asked(folder: Home) {
  // The carried session is only given up when it's been asked for, and a copy has been kept.
  claim before end(_) {
    last requests.is_revert_asked returned true
      and last read returned some(carrying)
      and last Carried.contents(whole) returned contents
      and whole == carrying.session
      and last Contents.file(written) returned file
      and written == contents
      and last copies.keep(_, kept) returned _
      and kept == file
  }

  if not requests.is_revert_asked(folder) { return }
  if read(folder.top) is some(carrying) {
    path = copies.keep(folder, carrying.session.contents().file())
    say("starting over from session.json. The carried session is kept as {path}")

    // The notes may still be those of session.json, from before the first save.
    requests.ask_retry(folder)
    end(folder)
  }

  requests.clear_revert(folder)
}

// Takes out the items that the user has asked to forget, and returns whether there were any.
// `notes` are those of `basis`. It's safe to repeat this after a crash.
pub fn forget_if_asked(folder: Home, basis: Basis, notes: Journal) -> Bool {
  // What's written lacks just the items whose ids were asked for, and those are in a copy by then.
  claim before Carrying.write(written, _) {
    last requests.ids_to_forget returned ids
      and last Carrying.take_out(left, _, named) returned taken
      and named == ids
      and left == written
      and last keep_forgotten(_, kept) returned _
      and kept == taken
  }

  // The request stays on disk until the session without them is, unless there were none.
  claim before requests.clear_forgets(_) {
    last requests.ids_to_forget returned ids
      and last Carrying.take_out(_, _, named) returned taken
      and named == ids
      and (taken.items.is_empty() or Carrying.write returned _)
  }

  if requests.ids_to_forget(folder).is_empty() { return false }
  _lock = requests.lock_forgets(folder)

  // A revert that has come since this run began would undo the forgets that followed it.
  if requests.is_revert_asked(folder) { return false }

  ids = requests.ids_to_forget(folder)
  var carrying = basis.carrying else Carrying.of(basis.file)
  taken = carrying.take_out(notes, ids)
  if not taken.items.is_empty() {
    keep_forgotten(folder, taken)
    carrying.write(folder)
  }

  requests.clear_forgets(folder)
  not taken.items.is_empty()
}

fn keep_forgotten(folder: Home, items: Contents) {
  claim if succeeds {
    last Contents.file(copied) returned file
      and copied == items
      and last copies.keep(_, kept) returned _
      and kept == file
  }

  path = copies.keep(folder, items.file())
  say("what you asked to forget is kept as {path}")
}

fn Carrying.take_out(edit self, notes: Journal, ids: Set<Text>) -> Contents {
  claim @session.items
    == (old @session.items).filter(item => not carried.is_named_in(ids, item.saved))
  claim every item in old @session.items {
    @session.items.has(item) or result.items.has(item.saved)
  }

  @past.add(notes, @session.session())
  @past.take_out(ids)
  @version += 1
  @session.take_out(ids)
}

// Returns the carried session, if there is one, once it has taken in any edit. `file` is
// session.json.
pub fn read_and_update(folder: Home, file: [u8]) -> Carrying? {
  kept = try home.read_carried(folder.top)
  var carrying = bytes.try_decode<Carrying>(kept) else {
    say("the carried session is damaged, so it's set aside as {copies.keep(folder, kept)}")
    end(folder)
    return none
  }

  if carrying.base == digest_of(file) { return carrying }
  before = carrying.session
  carrying.take_edit(file)

  // The change may be a crashing compositor's, and an item from a save is in no other file.
  if carrying.session.count_from_saves() < before.count_from_saves() {
    path = copies.keep(folder, before.contents().file())
    say("the change to session.json overrides some carried items. They're still in {path}")
  }

  carrying.write(folder)
  carrying
}

// Returns what `read_and_update` will in the next run, but changes nothing.
pub fn expected_state(top: Path, file: [u8], notes: Journal?) -> Carrying? {
  var carrying = try (with_uncollected_save(top, notes) else read(top))
  if carrying.base != digest_of(file) { carrying.take_edit(file) }
  carrying
}

// A desktop that's still running, or whose unloop died, may have made a save that isn't in the file
// yet. Returns what that will make.
fn with_uncollected_save(top: Path, kept_notes: Journal?) -> Carrying? {
  notes = try kept_notes
  last = try notes.attempts.last()
  if last.is_collected or last.plan.is_whole or not last.is_desktop() { return none }

  // A bad save may only be half written, and it's for a run to report.
  folder = Home.open(top)
  save = try (saves.read_save(folder, last.plan) catch _ { none })
  var carrying = try tried_version(folder, notes, read(top))
  _ = carrying.take_save(notes, last.plan, session.contents_of(save))
  carrying
}

// Takes in a new version of session.json.
fn Carrying.take_edit(edit self, file: [u8]) {
  @session.merge_edit(session.contents_of(file))
  @base = digest_of(file)
  @clear_past()
}

fn Carrying.clear_past(edit self) {
  @past = History {}
  @version += 1
}

// Forgets the blame and the trials, but not the changes.
pub fn Carrying.start_over(edit self, folder: Home) {
  @clear_past()
  @write(folder)
}

// Carries what the desktop of the latest trial saved. It's safe to repeat this after a crash.
pub fn carry(folder: Home, notes: Journal, plan: Plan, save: [u8]) {
  // The carried session is written once at most, and not before the items that it drops are kept.
  claim Carrying.write.calls.size <= 1
  claim before Carrying.write(_, _) {
    last Carrying.take_save returned replaced
      and (replaced.is_empty() or (last keep_replaced(_, items) returned _ and items == replaced))
  }

  kept = read(folder.top)
  if kept is some(on_disk) and on_disk.is_newer_than(notes) { return }
  var carrying = tried_version(folder, notes, kept) else {
    path = copies.keep(folder, save)
    say("the session that the desktop came from is missing or damaged, so it was saved as {path}")
    return
  }

  replaced = carrying.take_save(notes, plan, session.contents_of(save))
  if not replaced.is_empty() { keep_replaced(folder, replaced) }
  carrying.write(folder)
  say("what the desktop saved is now in the carried session")
}

fn Carrying.is_newer_than(self, notes: Journal) -> Bool {
  tried = notes.carried_version else return true
  @version > tried
}

// Returns the version that the notes are of. `kept` is the one on disk.
fn tried_version(folder: Home, notes: Journal, take kept: Carrying?) -> Carrying? {
  if kept is some(carrying) {
    return if carrying.version == notes.carried_version { carrying } else { none }
  }

  if notes.carried_version is not none { return none }
  var file = home.read_session(folder.top)
  if digest_of(file) != notes.session { file = try copies.read(folder, notes.session) }
  Carrying.of(file)
}

// Returns the session that the notes are of, as a file, unless it's gone.
pub fn tried_file(folder: Home, notes: Journal) -> List<u8>? {
  if notes.carried_version is none { return copies.read_copy_or_spare(folder, notes.session) }
  (try tried_version(folder, notes, read(folder.top))).session.contents().file()
}

// Whether a save has changed the carried session, or ended it, since these notes began. One that a
// revert is about to give up doesn't count.
pub fn has_changed_since(folder: Home, notes: Journal) -> Bool {
  kept = read(folder.top)
  kept?.version != notes.carried_version and (kept is none or not requests.is_revert_asked(folder))
}

fn Carrying.take_save(edit self, notes: Journal, plan: Plan, save: Contents) -> List<Replaced> {
  @past.add(notes, @session.session())
  replaced = @session.merge_save(Set.of(plan.items), save)
  ids = Set.of(replaced.map(item => copy item.id))
  @past.blames.retain(blamed => not ids.has(blamed.id))
  @version += 1
  replaced
}

// The copy has nothing else, so an item that's replaced at each login doesn't fill the disk.
fn keep_replaced(folder: Home, replaced: [Replaced]) {
  old_items = Contents { members: [], items: replaced.map(item => copy item.saved) }
  path = copies.keep(folder, old_items.file())
  for item in replaced {
    say("a new {halves.quote(item.id)} has replaced the one that was withheld, which is in {path}")
  }
}
