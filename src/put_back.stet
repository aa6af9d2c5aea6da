// Putting session.json back. That happens at two times, and one function chooses the version for
// each:
//
// - After a trial, `judge_change` says whether a change is undone, and what takes its place.
// - If the file isn't a session when one is needed, `replacement_if_damaged` gives the last it had.
//
// Neither writes anything. A run acts on them in `undo_change` and `mend`, and `expected_file` asks
// them the same questions for `status` and `forget`.
import ./copies
import ./home { Home }
import ./journal { Attempt, Digest, Journal, digest_of }
import ./layout
import ./report { say }
import ./requests
import ./saves
import ./session { is_session }

// What becomes of a change to session.json since a trial began.
type Verdict =
  | stands
  | accepted  // It would be undone, but it's the user's own edit.
  | undo(Undo)

data Undo {
  when: Text,           // how the change came about, for the user
  wanted: Digest,       // of the version that goes back
  original: List<u8>?,  // that version, unless its copy is missing or damaged
}

// What's in session.json, with a digest that's only worked out once.
data Version { bytes: List<u8>, digest: Digest }

fn Version.read(top: Path) -> Version {
  bytes = home.read_session(top)
  Version { digest: digest_of(bytes), bytes }
}

// `full` is the digest of the session.json that the run read, and `current` is what's there now.
fn judge_change(folder: Home, full: Digest, attempt: Attempt, current: Version) -> Verdict {
  when = reason_to_undo(folder, full, attempt, current) else return :stands
  wanted = users_version(folder, full)
  if current.digest == wanted { return :accepted }

  // A trial with items withheld has made a copy first, and a whole one only a spare.
  original = if attempt.plan.is_whole {
    copies.read_copy_or_spare(folder, wanted)
  } else {
    copies.read(folder, wanted)
  }

  :undo(Undo { when, wanted, original })
}

// A compositor may know where its session is kept, and save there whatever it's told. That can't be
// told from an edit by the user, unless they say so.
//
// A whole trial that didn't start may have saved what it had loaded so far. The first time, that
// isn't undone, as it's just as likely that the user has been mending the session after the crash.
// If it never were, a compositor that writes at each start would have the search start over for
// ever. What isn't a session is undone even the first time.
fn reason_to_undo(folder: Home, full: Digest, attempt: Attempt, current: Version) -> Text? {
  if not attempt.plan.is_whole { return "while items were withheld" }

  // SIGTERM or SIGHUP counts here, since it may be how each crash ends unloop.
  if attempt.outcome is some(:started | :skipped(_)) { return none }
  if is_further_change(folder, full, current.digest) {
    return "again since a trial that didn't start"
  }

  if is_session(current.bytes) { none } else { "to something that isn't a session" }
}

// An accepted edit is a change too, even if it was overwritten before unloop saw it in place.
fn is_further_change(folder: Home, full: Digest, current: Digest) -> Bool {
  (folder.read(layout.changed) is some(first) and first != current.bytes)
    or (requests.accepted(folder) is some(edited) and edited != full and edited != current)
}

// Returns the digest of the version that the user last stood by.
fn users_version(folder: Home, full: Digest) -> Digest { requests.accepted(folder) else full }

// Whether this is the edit that the user has accepted, or if there's none, the session as it was
// before the trial.
pub spec fn is_users_own(contents: [u8], full: Digest) -> Bool {
  last requests.accepted returned edit_digest and digest_of(contents) == (edit_digest else full)
}

// If `current` isn't a session, returns the last one that session.json is known to have had.
fn replacement_if_damaged(folder: Home, notes: Journal?, current: [u8]) -> List<u8>? {
  if is_session(current) { none } else { last_known(folder, notes) }
}

fn last_known(folder: Home, kept_notes: Journal?) -> List<u8>? {
  if folder.read(layout.known) is some(known) and is_session(known) { return known }

  // Earlier releases didn't keep that file, but their notes show which version they left in place.
  notes = try kept_notes
  wanted = users_version(folder, notes.session)
  if wanted == notes.session
      and home.read_carried(folder.top) is none
      and notes.attempts.last() is some(attempt)
      and saves.whole_save(folder, attempt) is some(save) {
    return save
  }

  copies.read_copy_or_spare(folder, wanted)
}

// Returns session.json as `undo_change` and then `mend` will leave it, and changes nothing. A trial
// that's under way is taken to fail, as it will have if unloop dies now.
pub fn expected_file(top: Path, kept_notes: Journal?) -> List<u8> {
  current = Version.read(top)
  if kept_notes?.session == current.digest or not home.can_put_back(top) { return current.bytes }

  folder = Home.open(top)
  if kept_notes is some(notes)
      and notes.attempts.last() is some(attempt)
      and not attempt.is_collected
      and judge_change(folder, notes.session, attempt, current) is :undo(undo)
      and undo.original is some(original) {
    return original
  }

  replacement_if_damaged(folder, kept_notes, current.bytes) else current.bytes
}

// Undoes any change to session.json since this trial began, unless the change stands. Either way
// both versions are kept. It's safe to repeat this after a crash.
pub fn undo_change(folder: Home, full: Digest, attempt: Attempt) {
  found = digest_of(home.read_session(folder.top))
  if found == full { return }

  var old_path: Text? = none
  if attempt.plan.is_whole {
    if copies.read_spare(folder, full) is some(spare) { old_path = copies.keep(folder, spare) }
    if attempt.outcome is not some(:skipped(_)) and folder.read(layout.changed) is none {
      folder.save(layout.changed, found)
    }
  }

  // Those writes take time, and the version that's kept should be the one that's replaced.
  current = Version.read(folder.top)
  match judge_change(folder, full, attempt, current) {
    :stands => if old_path is some(path) {
      say("session.json has changed since a trial that didn't start. It used to be {path}")
    }
    :accepted => {}
    :undo(undo) => say("session.json changed {undo.when}, and {undo.apply(folder, current.bytes)}")
  }
}

// Returns how it went, for the user.
fn Undo.apply(self, folder: Home, current: [u8]) -> Text {
  original = @original else return "its copy is missing or damaged"
  other = copies.keep(folder, current)
  if folder.try_to_replace_session(original) {
    "was put back. The change is in {other}"
  } else {
    "used to be {folder.path_of(layout.copy_of(@wanted))}"
  }
}

// If session.json isn't a session, whoever damaged it, this puts back the last one that it had.
pub fn mend(folder: Home, notes: Journal?) {
  claim before Home.replace_session(_, contents) { is_mended_with(contents) }

  current = home.read_session(folder.top)
  original = replacement_if_damaged(folder, notes, current) else return
  damaged = copies.keep(folder, current)
  if folder.try_to_replace_session(original) {
    say("session.json was damaged, so its last session was put back. The damage is in {damaged}")
  }
}

// Whether session.json was found not to be a session and is now in a copy, and this is the last
// session that it's known to have had.
pub spec fn is_mended_with(contents: [u8]) -> Bool {
  last home.read_session returned current
    and (any is_session(judged) returned false { judged == current })
    and last last_known returned some(original)
    and contents == original
    and last Home.save(_, name, kept) returned _
    and name == layout.copy_of(digest_of(current))
    and kept == current
}

// The rest keep what those choices go by.

// `contents` is the session.json that the run read.
pub fn prepare_for_trial(folder: Home, contents: [u8], is_whole: Bool) {
  if not is_whole {
    _ = copies.keep(folder, contents)
    return
  }

  folder.save(layout.spare, contents)

  // Whatever is in session.json now isn't a change that this trial made.
  if folder.read(layout.changed) is not none {
    folder.save(layout.changed, digest_of(home.read_session(folder.top)))
  }
}

// Called after a desktop, so that the next change is a first one again.
pub fn clear_first_change(folder: Home) { folder.remove(layout.changed) }

// `contents` is what's in session.json now. It's passed over if it isn't a session.
pub fn remember(folder: Home, contents: [u8]) {
  if folder.read(layout.known) != contents and is_session(contents) {
    folder.save(layout.known, contents)
  }
}

// Makes this edit the version that's put back, if session.json is overwritten or damaged.
pub fn accept(folder: Home, contents: [u8]) {
  _ = copies.keep(folder, contents)
  requests.accept(folder, contents)
  remember(folder, contents)
}
