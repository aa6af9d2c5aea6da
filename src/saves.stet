// What becomes of the session that the compositor saves. Nothing else writes the saved session.
import io
import json
import ./carrying
import ./copies
import ./fallback
import ./home { Home }
import ./journal { Attempt, Digest, Journal, Outcome, Plan, digest_of }
import ./known
import ./layout
import ./report { say }
import ./requests
import ./session { is_session }

// The file that a trial's command reads, and saves over. A trial with items withheld is never told
// the name of the one that can become the saved session.
pub fn trial_file(plan: Plan) -> Str {
  if plan.is_whole { layout.whole_trial } else { layout.partial_trial }
}

// `contents` is the full session.
pub fn prepare_for_whole_trial(folder: Home, contents: [u8]) {
  folder.save(layout.spare, contents)
  if folder.read(layout.changed) is not none {
    folder.save(layout.changed, digest_of(home.read_session(folder.top)))
  }
}

// Makes this edit the version that's put back, if session.json is overwritten or damaged.
pub fn accept(folder: Home, contents: [u8]) {
  _ = copies.keep(folder, contents)
  requests.accept(folder, contents)
  known.remember(folder, contents)
}

// Deals with what a trial wrote, once its processes are gone. `attempt` is the latest in the notes.
// `has_crashed` is whether the desktop or unloop died after the start. It's safe to repeat this
// after a crash.
pub fn collect(folder: Home, notes: Journal, attempt: Attempt, has_crashed: Bool) {
  // The saved session is only replaced after a trial that had every item and started, or else with
  // the very contents of the user's full session.
  claim before Home.replace_session(_, contents) {
    (attempt.plan.is_whole and attempt.outcome is some(:started))
      or is_users_own(contents, notes.session)
  }

  // What replaces it then is what's in the file that only whole trials are given.
  claim before Home.replace_session(_, contents) {
    is_users_own(contents, notes.session)
      or any Home.read(_, name) returned some(saved) { name == "whole.json" and saved == contents }
  }

  // When the session is put back, the version that it replaces has been kept under its own digest.
  claim before Home.replace_session(_, _) {
    (attempt.plan.is_whole and attempt.outcome is some(:started))
      or (last home.read_session returned current
        and last Home.save(_, name, kept) returned _
        and name == layout.copy_of(digest_of(current))
        and kept == current)
  }

  // Only a desktop's save is carried, and carrying only ends here once session.json has taken over.
  claim before carrying.carry(_, _, _, _) {
    attempt.plan.is_final and attempt.outcome is some(:started)
  }

  claim before carrying.end(_) { attempt.plan.is_whole and last adopt returned true }

  // No save takes over before the session that it replaces is held, and only a desktop frees that.
  claim before take_save(_, _, _, _) { last fallback.hold(_, held) returned _ and held == notes }
  claim before fallback.release(_) { attempt.plan.is_final and attempt.outcome is some(:started) }

  if not attempt.plan.is_whole or attempt.outcome is not some(:started) {
    judge_change(folder, notes.session, attempt)
  }

  // A save starts new notes, so this is the first trial that it has failed.
  if attempt.has_failed() and notes.attempts.count(each => each.has_failed()) == 1 {
    fallback.keep(folder)
  }

  if not attempt.is_desktop() { return }
  folder.remove(layout.changed)
  save = what_was_saved(folder, attempt.plan)
  if save is not none or has_moved_on(folder, notes) { fallback.hold(folder, notes) }
  if save is some(contents) { take_save(folder, notes, attempt.plan, contents) }
  if not has_moved_on(folder, notes) {
    fallback.release(folder)
  } else if has_crashed {
    fallback.keep(folder)
  }
}

fn take_save(folder: Home, notes: Journal, plan: Plan, contents: [u8]) {
  // A revert covers this save too, so it mustn't replace the session.json that's to be gone back
  // to.
  if not plan.is_whole or (notes.carried != 0 and requests.is_revert_asked(folder)) {
    carrying.carry(folder, notes, plan, contents)
  } else if notes.carried == 0 {
    _ = adopt(folder, notes.session, contents)
  } else {
    // If the power fails between the next two steps, the save is how the next run knows to finish.
    // Without it, the new session.json would be merged into the old carried session, as an edit.
    folder.sync(trial_file(plan))
    if adopt(folder, notes.session, contents) { carrying.end(folder) }
  }
}

// Whether the next run will try another session than the notes are of. The compositor may have
// saved straight into session.json.
fn has_moved_on(folder: Home, notes: Journal) -> Bool {
  current = home.read_session(folder.top)
  (digest_of(current) != notes.session and is_session(current))
    or carrying.has_moved_on(folder, notes)
}

// Whether this is the edit that the user has accepted, or if there's none, the session as it was
// before the trial.
spec fn is_users_own(contents: [u8], full: Digest) -> Bool {
  last requests.accepted returned edit_digest and digest_of(contents) == (edit_digest else full)
}

// Each run begins by finishing `collect`, so a failure that will only happen again has to be got
// past, or it would stop every later login. The others are left for the next run to retry.
fn is_lasting(failure: io.Error) -> Bool {
  failure.reason is not :full | :too_many | :canceled | :changed | :other
}

// Returns the session that the command saved, if it saved anything. Fails if that's no good.
pub fn read_save(folder: Home, plan: Plan) -> List<u8>? {
  contents = try folder.read(trial_file(plan))
  if digest_of(contents) == plan.digest { return none }
  _ = session.parse(contents)
  contents
}

// Returns what this trial saved, if it was a desktop with nothing withheld, and the save is good.
pub fn whole_save(folder: Home, attempt: Attempt) -> List<u8>? {
  if not attempt.is_desktop() or not attempt.plan.is_whole { return none }
  read_save(folder, attempt.plan) catch _ { none }
}

// Returns a good save, and tells the user of a bad one.
fn what_was_saved(folder: Home, plan: Plan) -> List<u8>? {
  read_save(folder, plan) catch e {
    match e {
      io.Error(failure) => {
        if not is_lasting(failure) { fail failure }
        say("what the compositor saved can't be read, so it's not kept: {failure}")
      }
      json.Error(reason) =>
        say("what the compositor saved isn't a session, so it's not kept: {reason}")
    }

    none
  }
}

// Returns whether the save is now session.json.
fn adopt(folder: Home, full: Digest, contents: [u8]) -> Bool {
  current = home.read_session(folder.top)
  if current == contents { return true }
  if digest_of(current) != full {
    say(
      "session.json changed meanwhile, so the desktop was saved as {copies.keep(folder, contents)}"
    )
    return false
  }

  if try_to_replace(folder, contents) { return true }
  say("the desktop was saved as {copies.keep(folder, contents)}")
  false
}

// Returns whether session.json was replaced. It may be read-only, or a mount of its own.
fn try_to_replace(folder: Home, contents: [u8]) -> Bool {
  folder.replace_session(contents) catch e {
    if not is_lasting(e) { fail e }
    say("session.json can't be replaced: {e}")
    return false
  }

  true
}

// A compositor may know where its session is kept, and save there whatever it's told. That can't be
// told from an edit by the user, unless they say so, so the other version is kept too.
fn protect(folder: Home, full: Digest, when: Str) {
  current = home.read_session(folder.top)
  digest = digest_of(current)
  wanted = requests.accepted(folder) else full
  if digest == full or digest == wanted { return }
  if copies.read(folder, wanted) is some(original) {
    other = copies.keep(folder, current)
    remedy = if try_to_replace(folder, original) {
      "was put back. The change is in {other}"
    } else {
      "used to be {folder.path_of(layout.copy_of(wanted))}"
    }

    say("session.json changed {when}, and {remedy}")
  } else {
    say("session.json changed {when}, and its copy is missing or damaged")
  }
}

// Returns why a change to session.json since this trial began is to be undone, or none if it
// stands.
//
// A whole trial that didn't start may have saved what it had loaded so far. The first time, that
// isn't undone, as it's just as likely that the user has been mending the session after the crash.
// If it never were, a compositor that writes at each start would have the search start over for
// ever. What isn't a session is undone even the first time.
fn reason_to_undo(folder: Home, full: Digest, attempt: Attempt, current: [u8]) -> Text? {
  if not attempt.plan.is_whole { return "while items were withheld" }

  // SIGTERM or SIGHUP counts here, since it may be how each crash ends unloop.
  if attempt.outcome is some(:started | :skipped(_)) { return none }
  if is_further_change(folder, full, digest_of(current)) {
    return "again since a trial that didn't start"
  }

  if is_session(current) { none } else { "to something that isn't a session" }
}

// An accepted edit is a change too, even if it was overwritten before unloop saw it in place.
fn is_further_change(folder: Home, full: Digest, current: Digest) -> Bool {
  (folder.read(layout.changed) is some(first) and first != current.bytes)
    or (requests.accepted(folder) is some(edited) and edited != full and edited != current)
}

fn judge_change(folder: Home, full: Digest, attempt: Attempt) {
  current = home.read_session(folder.top)
  digest = digest_of(current)
  if digest == full { return }

  var old_path: Text? = none
  if attempt.plan.is_whole {
    // This is also the copy that `protect` puts back.
    if copies.read_spare(folder, full) is some(original) {
      old_path = copies.keep(folder, original)
    }

    if attempt.outcome is not some(:skipped(_)) and folder.read(layout.changed) is none {
      folder.save(layout.changed, digest)
    }
  }

  if reason_to_undo(folder, full, attempt, current) is some(when) {
    protect(folder, full, when)
  } else if old_path is some(path) {
    say("session.json has changed since a trial that didn't start. It used to be {path}")
  }
}

// If session.json isn't a session, whoever damaged it, this puts back the last one that it had.
pub fn mend(folder: Home, notes: Journal?) {
  // Only what isn't a session is replaced, by the last that's known, and once it's in a copy.
  claim before Home.replace_session(_, contents) {
    last home.read_session returned current
      and (any is_session(judged) returned false { judged == current })
      and last known.last returned some(original)
      and contents == original
      and last Home.save(_, name, kept) returned _
      and name == layout.copy_of(digest_of(current))
      and kept == current
  }

  current = home.read_session(folder.top)
  if is_session(current) { return }
  original = known.last(folder, notes) else return
  damaged = copies.keep(folder, current)
  if try_to_replace(folder, original) {
    say("session.json was damaged, so its last session was put back. The damage is in {damaged}")
  }
}

// Returns session.json as `collect` and `mend` will leave it, but for a desktop's save, and changes
// nothing. A trial that's under way is taken to fail, as it will have if unloop dies now.
pub fn foresee(top: Path, kept_notes: Journal?) -> List<u8> {
  current = home.read_session(top)
  if kept_notes?.session == digest_of(current) or not home.can_put_back(top) { return current }

  folder = Home.open(top)
  if kept_notes is some(notes)
      and notes.attempts.last() is some(attempt)
      and not attempt.is_collected
      and reason_to_undo(folder, notes.session, attempt, current) is not none {
    wanted = requests.accepted(folder) else notes.session
    original = if attempt.plan.is_whole {
      copies.read_copy_or_spare(folder, wanted)
    } else {
      copies.read(folder, wanted)
    }

    if original is some(contents) { return contents }
  }

  if is_session(current) { current } else { known.last(folder, kept_notes) else current }
}
