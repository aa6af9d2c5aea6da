// What becomes of the session that the compositor saves. Only this and `put_back` write
// session.json.
import io
import json
import ./carrying
import ./copies
import ./fallback
import ./home { Home }
import ./journal { Attempt, Digest, Journal, Plan, digest_of }
import ./layout
import ./put_back
import ./report { say }
import ./requests
import ./session { is_session }

// The file that a trial's command reads, and saves over. A trial with items withheld is never told
// the name of the one that can become the saved session.
pub fn trial_file(plan: Plan) -> Str {
  if plan.is_whole { layout.whole_trial } else { layout.partial_trial }
}

// Deals with what a trial wrote, once its processes are gone. `attempt` is the latest in the notes.
// `may_have_crashed` is false if a desktop is known to have ended normally. It's safe to repeat
// this after a crash.
pub fn collect(folder: Home, notes: Journal, attempt: Attempt, may_have_crashed: Bool) {
  // The saved session is only replaced after a trial that had every item and started, or else with
  // the very contents of the user's full session.
  claim before Home.replace_session(_, contents) {
    (attempt.plan.is_whole and attempt.outcome is some(:started))
      or put_back.is_users_own(contents, notes.session)
  }

  // What replaces it then is what's in the file that only whole trials are given. Before that, a
  // file that isn't a session may be mended.
  claim before Home.replace_session(_, contents) {
    put_back.is_users_own(contents, notes.session)
      or any Home.read(_, name) returned some(saved) { name == "whole.json" and saved == contents }
      or put_back.is_mended_with(contents)
  }

  // When the session is put back, the version that it replaces has been kept under its own digest.
  claim before Home.replace_session(_, _) {
    (attempt.plan.is_whole and attempt.outcome is some(:started))
      or (last home.read_session returned current
        and last Home.save(_, name, kept) returned _
        and name == layout.copy_of(digest_of(current))
        and kept == current)
  }

  // Only a desktop's save is carried, and carrying only ends here once session.json has taken over.
  claim before carrying.carry(_, _, _, _) {
    attempt.plan.is_final and attempt.outcome is some(:started)
  }

  claim before carrying.end(_) { attempt.plan.is_whole and last adopt returned true }

  // No save takes over before the session that it replaces is held, and only a desktop frees that.
  claim before adopt_or_carry(_, _, _, _) {
    last fallback.hold(_, held) returned _ and held == notes
  }

  claim before fallback.release(_) { attempt.plan.is_final and attempt.outcome is some(:started) }

  if not attempt.plan.is_whole or attempt.outcome is not some(:started) {
    put_back.undo_change(folder, notes.session, attempt)
  }

  // A save starts new notes, so this is the first trial that it has failed.
  if attempt.has_failed() and notes.attempts.count(each => each.has_failed()) == 1 {
    fallback.keep(folder)
  }

  if attempt.is_desktop() {
    finish_desktop(folder, notes, attempt.plan, may_have_crashed)
  }

  put_back.remember(folder, home.read_session(folder.top))
}

// Has the desktop's save take over, and holds the session that it began with in case the save is
// bad.
fn finish_desktop(folder: Home, notes: Journal, plan: Plan, may_have_crashed: Bool) {
  put_back.clear_first_change(folder)
  if what_was_saved(folder, plan) is some(save) {
    // `adopt` would take damage for an edit, and set the save aside.
    if plan.is_whole { put_back.mend(folder, notes) }
    fallback.hold(folder, notes)
    adopt_or_carry(folder, notes, plan, save)
  } else if has_moved_on(folder, notes) {
    fallback.hold(folder, notes)
  }

  if not has_moved_on(folder, notes) {
    fallback.release(folder)
  } else if may_have_crashed {
    fallback.keep(folder)
  }
}

fn adopt_or_carry(folder: Home, notes: Journal, plan: Plan, contents: [u8]) {
  was_carried = notes.carried_version is not none

  // A revert covers this save too, so it mustn't replace the session.json that's to be gone back
  // to.
  if not plan.is_whole or (was_carried and requests.is_revert_asked(folder)) {
    carrying.carry(folder, notes, plan, contents)
  } else if not was_carried {
    _ = adopt(folder, notes.session, contents)
  } else {
    // If the power fails between the next two steps, the save is how the next run knows to finish.
    // Without it, the new session.json would be merged into the old carried session, as an edit.
    folder.sync(trial_file(plan))
    if adopt(folder, notes.session, contents) { carrying.end(folder) }
  }
}

// Whether the next run will try another session than the notes are of. The compositor may have
// saved straight into session.json.
fn has_moved_on(folder: Home, notes: Journal) -> Bool {
  current = home.read_session(folder.top)
  (digest_of(current) != notes.session and is_session(current))
    or carrying.has_changed_since(folder, notes)
}

// Returns the session that the command saved, if it saved anything. Fails if that's no good.
pub fn read_save(folder: Home, plan: Plan) -> List<u8>? {
  contents = try folder.read(trial_file(plan))
  if digest_of(contents) == plan.digest { return none }
  _ = session.parse(contents)
  contents
}

// Returns what this trial saved, if it was a desktop with nothing withheld, and the save is good.
pub fn whole_save(folder: Home, attempt: Attempt) -> List<u8>? {
  if not attempt.is_desktop() or not attempt.plan.is_whole { return none }
  read_save(folder, attempt.plan) catch _ { none }
}

// Returns a good save, and tells the user of a bad one.
fn what_was_saved(folder: Home, plan: Plan) -> List<u8>? {
  read_save(folder, plan) catch e {
    match e {
      io.Error(failure) => {
        if not home.is_lasting(failure) { fail failure }
        say("what the compositor saved can't be read, so it's not kept: {failure}")
      }
      json.Error(reason) =>
        say("what the compositor saved isn't a session, so it's not kept: {reason}")
    }

    none
  }
}

// Returns whether the save is now session.json.
fn adopt(folder: Home, full: Digest, contents: [u8]) -> Bool {
  current = home.read_session(folder.top)
  if current == contents { return true }
  if digest_of(current) != full {
    path = copies.keep(folder, contents)
    say("session.json changed meanwhile, so the desktop was saved as {path}")
    return false
  }

  if folder.try_to_replace_session(contents) { return true }
  say("the desktop was saved as {copies.keep(folder, contents)}")
  false
}
