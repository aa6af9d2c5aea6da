// The notes that outlive a crash. They're lines of JSON: one names session.json, another any
// carried session, and then each trial has one from before it began, one for its outcome, and one
// once what it saved has been collected. Blame isn't written here. It's worked out again from the
// outcomes, so it always has its evidence in the notes, until a save hands it on.
import codec
import json { Json }
import sha256
import ./history { History }
import ./search { Search, Trial }
import ./session { Session }

pub type Outcome =
  | started
  | failed(Text)   // with how it failed
  | terminated     // The restorer got SIGTERM or SIGHUP first.
  | skipped(Text)  // with why the trial shows nothing about its items

pub data Plan {
  items: List<Text>,  // their ids
  is_whole: Bool,     // Nothing is withheld.
  is_final: Bool,     // If it starts, it's the user's desktop.
  digest: Digest,     // of the file that the command is given
}

pub type Note = session(Digest) | carried(Int) | trial(Plan) | outcome(Outcome) | collected
pub Note is Json { is_saved = true }

// The SHA-256 of a file, in hex.
pub type Digest = Text

pub fn digest_of(contents: [u8]) -> Digest { codec.hex(sha256.sha256(contents)) }

pub fn Note.line(self) -> Text {
  claim is_line_of(result, self)

  "{json.encode(self)}\n"
}

// Whether this is one whole line, which reads back as the note.
pub spec fn is_line_of(line: [u8], note: Note) -> Bool {
  line.last() == '\n' and json.spells(line[..line.size - 1], note)
}

// A trial has no outcome while it's under way, or if the restorer died during it.
pub data Attempt { plan: Plan, outcome: Outcome? = none, is_collected: Bool = false }

pub fn Attempt.has_failed(self) -> Bool { @outcome is some(:failed(_)) }

pub fn Attempt.is_desktop(self) -> Bool { @plan.is_final and @outcome is some(:started) }

pub data Journal {
  // These two name the `Basis` that the trials are of.
  session: Digest,               // of session.json
  carried_version: Int? = none,  // none if nothing is carried
  attempts: List<Attempt> = [],
}

pub fn Journal.has_same_basis(self, other: Journal) -> Bool {
  @session == other.session and @carried_version == other.carried_version
}

// Returns none if the notes don't begin by naming a session.
pub fn parse(contents: [u8]) -> Journal? { Journal.of(notes_in(contents)) }

// A crash can leave part of a line. What it was going to note never began, or is noted again.
fn notes_in(contents: [u8]) -> List<Note> {
  claim every note in result { contents.parts('\n').any(line => json.means(line, note)) }

  contents.split('\n').filter_map(line => json.try_decode<Note>(try line.utf8()))
}

fn Journal.of(notes: [Note]) -> Journal? {
  claim (result is not none) == (notes.first() is some(:session(_)))

  // No trial is given an outcome but one that was noted after it, and before the next trial.
  claim if result is some(journal) {
    every at, attempt in journal.attempts { has_own_outcome(notes, at, attempt) }
  }

  // The trials are those that were noted, in order.
  claim if result is some(journal) {
    journal.attempts.map(attempt => attempt.plan) == plans_in(notes)
  }

  [:session(digest), ..] = notes else return none
  var journal = Journal { session: digest }
  for done, note in notes {
    invariant journal.attempts.map(attempt => attempt.plan) == plans_in(notes[..done])

    journal.add(note)
  }

  journal
}

// The plans of the trials that have been noted since the session was named.
spec fn plans_in(notes: [Note]) -> [Plan] {
  last = notes.last() else return []
  match last {
    :session(_) => []
    :trial(plan) => plans_in(notes[..notes.size - 1]) + [plan]
    else => plans_in(notes[..notes.size - 1])
  }
}

spec fn has_own_outcome(notes: [Note], position: Int, attempt: Attempt) -> Bool {
  outcome = attempt.outcome else return true
  any at in 0..notes.size {
    notes[at] == :outcome(outcome) and plans_in(notes[..at]).size == position + 1
  }
}

pub fn Journal.add(edit self, take note: Note) {
  match take note {
    :session(digest) => self = Journal { session: digest }
    :carried(version) => @carried_version = version
    :trial(plan) => @attempts.push(Attempt { plan })
    :outcome(outcome) => {
      edit attempt = @attempts.last() else return
      if attempt.outcome is none { attempt.outcome = outcome }
    }
    :collected => if edit @attempts.last() is some(attempt) { attempt.is_collected = true }
  }
}

// Whether the attempt before the latest was cut short by SIGTERM or SIGHUP. If so it didn't count,
// so the two had the same items.
pub fn Journal.was_terminated_before(self) -> Bool {
  @attempts.get(@attempts.size - 2) is some(before) and before.outcome is some(:terminated)
}

// Whether the compositor started, or none if the trial doesn't say.
pub fn Outcome.has_started(self) -> Bool? {
  match self {
    :started => true
    :failed(_) => false
    :terminated | :skipped(_) => none
  }
}

pub fn Outcome.describe(self) -> Text {
  match self {
    :started => "started"
    :failed(how) => "failed: {how}"
    :terminated => "doesn't count: unloop was told to end"
    :skipped(why) => "doesn't count: {why}"
  }
}

// Returns the search as these trials left it, or none if they aren't the ones that it asks for.
pub fn Journal.replay(self, saved: Session, past: History = History {}) -> Search? {
  claim if result is some(found) {
    saved.has_needs(found.needs) and are_as_noted(found.trials, @attempts, saved)
  }

  var resumed = past.search(saved)
  for attempt in @attempts {
    if attempt.plan.items != saved.ids_of(resumed.next()) { return none }
    if attempt.outcome is some(outcome) and outcome.has_started() is some(has_started) {
      resumed.record(has_started)
    }
  }

  resumed
}

// Whether the search's trials are just those that were noted as started or failed: in the same
// order, with the same items, and with the same outcomes.
pub spec fn are_as_noted(trials: [Trial], attempts: [Attempt], saved: Session) -> Bool {
  counted = attempts.filter(attempt => attempt.outcome is some(:started | :failed(_)))
  trials.size == counted.size and every at, trial in trials {
    saved.ids_are(trial.items, counted[at].plan.items)
      and trial.has_started == (counted[at].outcome is some(:started))
  }
}
