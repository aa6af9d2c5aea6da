// Runs trials until the user has a desktop, and then waits for that to end.
import io
import ./basis { Basis }
import ./carrying
import ./compositor { Compositor, Ending, Startup }
import ./home { Home }
import ./journal { Attempt, Journal, Note, Outcome, Plan }
import ./layout
import ./put_back
import ./report { say }
import ./requests
import ./saves
import ./search { Search }
import ./session { Session }

pub type Result =
  | ended(Ending)  // The user had a desktop.
  | hopeless       // The compositor fails with no items at all, and with each screen alone.
  | erratic        // It fails so often with items that have started that none can be singled out.
  | told_to_end
  | cannot_run(Text)

// `saved` is the session of `basis`, which is only worked out once.
type Restorer { home: read Home, basis: Basis, saved: Session, search: Search, journal: Journal }
  claim @saved.has_needs(@search.needs)
  claim @journal.session == journal.digest_of(@basis.file)

// The caller holds the folder's lock.
pub fn restore<C: Compositor>(folder: Home, edit desktop: C) -> Result {
  // What a trial saved is judged by that trial's own plan and outcome, and the session that was
  // read.
  claim before saves.collect(_, notes, attempt, _) {
    if Restorer.run_trial called {
      last Restorer.resume returned resumed
        and notes.session == journal.digest_of(resumed.basis.file)
        and is_latest_trial(attempt)
    }
  }

  // It only gives up when the search has.
  claim if succeeds and result is :hopeless { last Search.is_hopeless returned true }
  claim if succeeds and result is :erratic { last Search.is_erratic returned true }

  // Otherwise it goes on until there's a signal, or a trial that ends the run.
  claim if succeeds and result is :told_to_end { last has_signal returned true }
  claim if succeeds and result is :ended(_) | :cannot_run(_) {
    last Restorer.run_trial returned some(ending) and ending == result
  }

  var restorer = Restorer.resume(folder)

  // A forget comes last, so that no save, revert or edit brings its items back. It changes the
  // session, and the second `resume` begins the notes for that.
  if carrying.forget_if_asked(folder, restorer.basis, restorer.journal) {
    restorer = Restorer.resume(folder)
  }

  while not restorer.search.is_hopeless() {
    invariant last Restorer.resume returned resumed and restorer.basis.file == resumed.basis.file

    if restorer.search.is_erratic() { return :erratic }
    if has_signal(edit desktop) { return :told_to_end }
    ending = restorer.run_trial(edit desktop)
    has_crashed = ending is some(:ended(:crashed(_)))
    close_trial(folder, edit restorer.journal, has_crashed)
    if ending is some(result) { return result }
  }

  :hopeless
}

spec fn is_latest_trial(attempt: Attempt) -> Bool {
  last Restorer.prepare returned plan
    and attempt.plan == plan
    and last launch returned startup
    and attempt.outcome is some(outcome)
    and is_true_of(startup, outcome)
}

// Carries on from the notes, if they're about the session as it is now.
fn Restorer.resume(folder: Home) -> Restorer {
  // The search begins with no more and no less than the notes say, and they're of this session.
  claim if succeeds {
    journal.are_as_noted(result.search.trials, result.journal.attempts, result.saved)
  }

  claim if succeeds {
    last Basis.catch_up returned found
      and found.file == result.basis.file
      and last Basis.session(chosen) returned saved
      and identical(chosen, found)
      and identical(saved, result.saved)
  }

  // Those notes are the ones on disk, with at most the failure of a trial that had no outcome.
  claim if succeeds and not result.journal.attempts.is_empty() {
    last home.read_journal returned some(kept) and is_finished_from(kept, result.journal)
  }

  // The last run is finished first. Its save has to be in the session before a revert or an edit is
  // applied, and a change that it would have undone mustn't be taken for an edit.
  var earlier = home.read_journal(folder.top), has_died = false
  if edit earlier is some(notes) { has_died = finish_last_run(folder, edit notes) }

  // The session is settled next, since any change to it puts the notes out of date.
  basis = Basis.catch_up(folder, earlier)
  saved = basis.session()

  // A revert asks for a retry, so this can't be read any sooner.
  if requests.is_retry_asked(folder) { return Restorer.start_over(folder, basis, saved) }

  empty = basis.empty_notes()
  if earlier is some(notes) and notes.has_same_basis(empty) {
    return match search_to_continue(notes, basis, saved, has_died) {
      some(found) => Restorer { home: folder, basis, saved, search: found, journal: notes }
      none => Restorer.start_over(folder, basis, saved)
    }
  }

  Restorer.begin(folder, basis, saved, empty)
}

// Returns the search as the notes left it, unless it should start over.
fn search_to_continue(notes: Journal, basis: Basis, saved: Session, has_died: Bool) -> Search? {
  found = notes.replay(saved, basis.past()) else {
    say("the notes are damaged, so the search starts over")
    return none
  }

  // Once the user has been told that there's no hope, they may have mended the compositor. If the
  // last run died, it never told them.
  if found.has_given_up() and not has_died { none } else { found }
}

// Begins new notes, with whatever blame is carried.
fn Restorer.begin(
  folder: Home,
  take basis: Basis,
  take saved: Session,
  take notes: Journal,
) -> Restorer {
  proved require notes.session == journal.digest_of(basis.file) and notes.attempts.is_empty()

  found = basis.past().search(saved)
  folder.start_journal(notes)
  Restorer { home: folder, basis, saved, search: found, journal: notes }
}

// Begins new notes, with no blame.
fn Restorer.start_over(folder: Home, take basis: Basis, take saved: Session) -> Restorer {
  basis.drop_past(folder)
  empty = basis.empty_notes()
  restorer = Restorer.begin(folder, basis, saved, empty)

  // This comes last, so that a retry outlasts a power cut before the old notes are gone.
  requests.clear_retry(folder)
  restorer
}

// Whether these are the same trials and outcomes, but that the latest has failed if it had none.
spec fn is_finished_from(kept: Journal, notes: Journal) -> Bool {
  notes.session == kept.session
    and notes.attempts.size == kept.attempts.size
    and every at, was in kept.attempts {
      now = notes.attempts[at]
      has_died = at == kept.attempts.size - 1 and was.outcome is none
      now.plan == was.plan
        and if has_died { now.outcome is some(:failed(_)) } else { now.outcome == was.outcome }
    }
}

// Does what the last run left undone, if it died. Returns whether it died during a trial.
fn finish_last_run(folder: Home, edit notes: Journal) -> Bool {
  // A trial is only put down as failed unseen if it's the latest, and has no outcome.
  claim before Home.add_note(_, note) {
    note is :collected
      or (note is :outcome(:failed(_))
        and (old notes).attempts.last() is some(last)
        and last.outcome is none)
  }

  claim if succeeds { is_finished_from(old notes, notes) }

  has_died = notes.attempts.last() is some(last) and last.outcome is none
  if has_died {
    outcome = Outcome.failed("unloop died too")
    add_note(folder, edit notes, :outcome(outcome))
    say("the last trial {outcome.describe()}")
  }

  // This does nothing if the last run saw its trial through. If it didn't, the notes don't say how
  // a desktop ended, and a needless copy costs less than losing the last session that worked.
  close_trial(folder, edit notes, may_have_crashed: true)
  has_died
}

// Deals with what the latest trial saved, unless that's been done.
fn close_trial(folder: Home, edit notes: Journal, may_have_crashed: Bool) {
  claim before Home.add_note(_, note) { note is :collected }
  claim before saves.collect(_, given, attempt, _) {
    given == old notes and (old notes).attempts.last() == attempt
  }

  claim notes.session == old notes.session

  if notes.attempts.last() is some(last) and not last.is_collected {
    saves.collect(folder, notes, last, may_have_crashed)
    add_note(folder, edit notes, :collected)
  }
}

fn add_note(folder: Home, edit notes: Journal, note: Note) {
  folder.add_note(note)
  notes.add(note)
}

// Returns none if there's more to try.
fn Restorer.run_trial<C: Compositor>(edit self, edit desktop: C) -> Result? {
  from constants

  // The search is told of a start once at most, and only the truth about the items that it ran.
  claim before Search.record(search, has_started) {
    not Search.record called
      and last Session.with_only(_, items) returned _
      and items == search.next()
      and last launch returned startup
      and shows(startup, has_started)
  }

  // What's noted about that start is the truth too.
  claim before Home.add_note(_, note) {
    if note is :outcome(outcome) {
      last launch returned startup and is_true_of(startup, outcome)
    }
  }

  // No start or crash goes unheeded.
  claim if succeeds {
    last launch returned startup
      and last Home.add_note(_, note) returned _
      and note is :outcome(outcome)
      and is_true_of(startup, outcome)
      and @search.trials.size
        == old @search.trials.size + if outcome.has_started() is none { 0 } else { 1 }
  }

  claim if succeeds {
    @journal.attempts.last() is some(attempt) and is_latest_trial(attempt)
  }

  // Nothing that's known is lost, and it's for `restore` to give up.
  claim @basis.file == old @basis.file and identical(@saved, old @saved)
  claim (old @search.trials).is_prefix_of(@search.trials)
  claim if succeeds { result is not some(:hopeless | :erratic | :told_to_end) }
  claim if succeeds and result is some(:cannot_run(_)) { last launch returned :cannot_run(_) }

  // The user is left with a desktop exactly when all the rest has started.
  claim if succeeds {
    last Session.with_only(_, items) returned _
      and last launch returned startup
      and (result is some(:ended(_))) == (items == (old @search).rest() and shows(startup, true))
  }

  // By then the list of what's withheld from it is on disk.
  claim before Restorer.leave_running(_, _, _) {
    last report.withheld_list(_, found) returned list
      and found.blames == old @search.blames
      and found.old_blames == old @search.old_blames
      and any Home.save(_, name, contents) returned _ {
        name == "withheld.txt" and contents == list.bytes
      }
  }

  items = @search.next()
  proof session.needs_carry_over(@saved, items, items.size)
  is_final = items == @search.rest()

  // This is written first, so that the desktop can show it as it starts.
  if is_final {
    @home.save(layout.withheld_list, report.withheld_list(@saved, @search))
  }

  plan = @prepare(items, is_final)
  add_note(@home, edit @journal, :trial(plan))
  startup = launch(edit desktop, @home.path_of(saves.trial_file(plan)))

  outcome = @outcome_of(startup)
  number = @search.number_of(@search.trials.size)
  say("{report.trial_title(number, plan.items.size, @saved.item_count())} {outcome.describe()}")
  if outcome.has_started() is some(has_started) { @search.record(has_started) }

  // This step keeps the proof about the latest trial short.
  prove @journal.attempts.last() is some(noted) and noted.plan == plan and noted.outcome is none
  if is_final and outcome is :started { return :ended(@leave_running(edit desktop, startup)) }

  add_note(@home, edit @journal, :outcome(outcome))
  if startup is :running { desktop.stop() }
  if startup is :cannot_run(why) { :cannot_run(why) } else { none }
}

// These give claims names for the calls, since they can't ask about a trait's member.
fn has_signal<C: Compositor>(edit desktop: C) -> Bool { desktop.is_told_to_end() }

fn launch<C: Compositor>(edit desktop: C, session_file: Str) -> Startup {
  desktop.start(session_file)
}

// Writes the trial's file. This comes before the trial's note, or a crash between the two would
// leave an older file to be taken for what this trial saved.
fn Restorer.prepare(self, items: [Bool], is_final: Bool) -> Plan {
  proved require items.size == @saved.items.size
  proved require session.is_self_contained(session.chosen(@saved.items, items))

  // A trial counts as whole only if it has everything that was saved.
  claim if succeeds and result.is_whole { result.items.size == @saved.item_count() }

  // Whatever the command goes on to write, the full session is in a second file.
  claim if succeeds {
    any Home.save(_, name, contents) returned _ {
      contents == @basis.file and name != saves.trial_file(result)
    }
  }

  is_whole = @saved.unusable.is_empty() and not items.has(false)
  put_back.prepare_for_trial(@home, @basis.file, is_whole)

  file = @saved.with_only(items)
  plan = Plan { items: @saved.ids_of(items), is_whole, is_final, digest: journal.digest_of(file) }

  // An earlier trial may have left something there that can't be saved over.
  @home.remove(saves.trial_file(plan))
  @home.save(saves.trial_file(plan), file)
  plan
}

// Whether a start that went this way may be counted as a success, or as a failure.
spec fn shows(startup: Startup, has_started: Bool) -> Bool {
  if has_started { startup is :running | :finished } else { startup is :failed(_) | :terminated }
}

spec fn is_true_of(startup: Startup, outcome: Outcome) -> Bool {
  match outcome {
    :started => shows(startup, true)
    :failed(_) => shows(startup, false)
    :terminated => startup is :terminated
    :skipped(_) => startup is :interrupted | :cannot_run(_)
  }
}

fn Restorer.outcome_of(self, startup: Startup) -> Outcome {
  // One SIGTERM or SIGHUP isn't a failure.
  claim if startup is :terminated { (result is :failed(_)) == @journal.was_terminated_before() }

  match startup {
    :running | :finished => :started
    :failed(how) => :failed(how)
    // Once, this is likely to be a shutdown. But a bad item can also freeze the screen until the
    // user shuts down, or bring the login session down, and that would never count.
    :terminated => if @journal.was_terminated_before() {
      :failed("unloop was told to end during it, twice in a row")
    } else {
      :terminated
    }
    :interrupted => :skipped("it was interrupted")
    :cannot_run(_) => :skipped("the command couldn't be run")
  }
}

// The user has a desktop now, and neither a full disk nor a closed pipe should take it away.
fn Restorer.leave_running<C: Compositor>(edit self, edit desktop: C, startup: Startup) -> Ending {
  from constants

  // The start is noted as that of the trial that's under way.
  claim if succeeds and (old @journal).attempts.last() is some(was) and was.outcome is none {
    @journal.attempts.last() is some(now) and now.plan == was.plan and now.outcome is some(:started)
  }

  var is_noted = true
  add_note(@home, edit @journal, :outcome(:started)) catch e {
    say("can't note the start yet: {e}")
    is_noted = false
  }

  show(report.withheld_list(@saved, @search))
  ending: Ending = if startup is :running { desktop.wait() } else { :normal }
  if not is_noted { add_note(@home, edit @journal, :outcome(:started)) }
  ending
}

fn show(list: Str) {
  io.write_stdout(list) catch e { say("can't print what's withheld: {e}") }
}
