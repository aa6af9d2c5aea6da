// The files in FOLDER/unloop: what each holds, and for how long. Folders that earlier releases
// wrote have these names too.
import ./journal { Digest }

// Versions of the session. A lasting copy at each login would fill the disk, so three files each
// hold one version for a while. They differ after a save: if a whole desktop began with A in
// session.json and saved B, then `spare` has A until the next whole trial, `fallback` has A until
// the next desktop, and `known` has B at once.

// Holds the session.json that the run read, in case a whole trial overwrites that and then fails.
// It's written before each whole trial, and lasts until the next one.
pub const spare = "spare.json"

// Holds the last session that unloop saw in session.json, in case that file is damaged. It's
// brought up to date as a run begins, after each trial and by `accept`, and is never removed.
pub const known = "known.json"

// Holds the session that the latest desktop began with, carried or not, in case its save is bad.
// It's written just before the save takes over, and lasts until the next desktop has ended.
pub const fallback = "fallback.json"

// Holds the bytes with this digest, for good.
pub fn copy_of(digest: Digest) -> Text { "copy-{digest}.json" }

// Two digests, which tell a change to session.json that stands from one that's to be undone.

// Holds the digest of the one version that isn't a further change: the one that the first change
// left, or that a later whole trial found. It's there from the first time that session.json changes
// in a failed whole trial, until a desktop has ended.
pub const changed = "changed"

// Holds the digest of the edit that the user last accepted, which is in a copy. It lasts until the
// next run has put back what it has to, and is about to read session.json.
pub const accepted = "accepted"

// The state of the search and of carrying.

// Holds the notes of the trials, until the session changes or the search starts over.
pub const notes = "journal"

// Holds the carried session, from the first change until a revert or a whole desktop's save.
pub const carried_session = "carried"

// Each holds what a trial's command was given, or has saved over that, until the next such trial.
pub const whole_trial = "whole.json"
pub const partial_trial = "partial.json"

// Holds the list for the desktop to show, until the next trial that could become a desktop.
pub const withheld_list = "withheld.txt"

// The user's requests, each of which lasts until a run has acted on it. Only `forget` holds
// anything that matters, which is the ids, and a revert cancels it.
pub const retry = "retry"
pub const revert = "revert"
pub const forget = "forget"

// Empty files that are never removed. A run locks the first, and whoever changes `forget` the
// second.
pub const run_lock = "lock"
pub const forget_lock = "forget.lock"
