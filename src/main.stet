// unloop run [--settle DURATION] [--ready-within DURATION] FOLDER COMMAND [ARGUMENT...]
// unloop status | retry | accept | revert FOLDER
// unloop forget FOLDER ID
import cli
import exec
import io
import json
import sockets
import ./basis { Basis }
import ./carried { Carried }
import ./carrying
import ./compositor { Supervisor }
import ./fallback
import ./home { Home }
import ./journal { Journal }
import ./layout
import ./put_back
import ./report { say }
import ./requests
import ./restorer
import ./saves
import ./search { Search }
import ./session { Session }

// Restores the desktop session in FOLDER/session.json, less any items that crash the compositor.
type Unloop =
  | run(folder: cli.File, command: cli.Rest, Run)  // start a compositor, trying until it stays up
  | status(folder: cli.File)  // list the trials so far, and what's withheld
  | retry(folder: cli.File)  // give the withheld items another chance at the next start
  | accept(folder: cli.File)  // keep your own edit of session.json from being undone
  | forget(folder: cli.File, id: cli.AnyText)  // give up the item with this id, at the next start
  | revert(folder: cli.File)  // give up the carried changes at the next start, and cancel forgets

data Run {
  settle: Period = 10s,   // how long the command has to stay up to count as started
  ready_within: Period?,  // first wait this long for it to write to descriptor 3
}

type Period = Duration where it > 0s, "has to be more than 0s"

Unloop is cli.Cli

Run is cli.Cli {
  settle as "--settle DURATION", ready_within as "--ready-within DURATION"
}

// Only these two replace the saved session, and every other write is inside unloop/.
claim never uses Home.replace_session except [saves.collect, put_back.mend]

claim never uses files except [
  files.read,
  Home.open,
  Home.lock,
  Home.replace_session,
  Home.save,
  Home.sync,
  Home.rename,
  Home.remove,
  Home.add_note,
  exec.start,  // What the command itself writes is beyond any claim here.
]

claim before Home.rename(_, name, new_name) { name == "forget" and new_name == "revert" }

// The last session that worked is only let go where the claims say when.
claim never uses fallback.release except [saves.collect]

// Items are only taken out, and forgets only dropped as done, where the claims say when.
claim never uses Carried.take_out except [carrying.forget_if_asked]
claim never uses requests.clear_forgets except [carrying.forget_if_asked]

// The command is only run when the latest note on disk is of a trial that's about to begin. That
// note lists just the items of the file that was last saved, which is the one that the command is
// given. Every file that `with_only` makes has all that its items need.
claim before exec.start(_, options) {
  last Home.add_note(_, note) returned _
    and note is :trial(plan)
    and last Session.with_only(saved, items) returned file
    and saved.ids_are(items, plan.items)
    and last Home.save(folder, name, contents) returned _
    and contents == file.bytes
    and compositor.is_given(options, folder.path_of(name))
}

// A trial that lacks any item isn't noted as whole, or given the file that can become the session.
claim before Home.add_note(_, note) inside restorer.Restorer.run_trial,
  restorer.finish_last_run,
  restorer.close_trial {
    if note is :trial(plan) {
      last Session.with_only(saved, items) returned file
        and plan.is_whole == (saved.unusable.is_empty() and not items.has(false))
        and last Home.save(_, name, contents) returned _
        and contents == file.bytes
        and (name == "whole.json") == plan.is_whole
    }
  }

// No two starts share a note.
claim before exec.start(_, _) inside restorer.Restorer.run_trial {
  Home.add_note returned _ and not exec.start called
}

// Outcomes reach the search and the notes only by these functions, whose claims say what they may
// be.
claim never uses Search.record except [restorer.Restorer.run_trial, Journal.replay]

claim never uses Home.add_note except [
  restorer.Restorer.run_trial,
  restorer.finish_last_run,
  restorer.close_trial,
]

// The start that those claims speak of is the real command's.
claim before restorer.Restorer.outcome_of(_, _) {
  last restorer.launch returned startup
    and last Supervisor.start returned judged
    and startup == judged
}

// The notes aren't started over in the middle of a run.
claim before Home.start_journal(_, _) { not restorer.Restorer.run_trial called }

// Long enough for the processes of a run that was killed to be gone.
const lock_wait = 5s

fn complain(exit_code: u8, message: Str) -> u8 {
  say(message)
  exit_code
}

fn give_up(folder: Home, reason: Str) -> u8 {
  say(reason)
  fallback.keep(folder)
  top = folder.top
  if home.read_carried(top) is not none {
    say("changes are being carried over. To start without them, run: unloop revert {top.display()}")
  }

  3
}

fn run(top: Path, words: [Text], options: Run) -> u8 {
  command = if words.first() == "--" { words[1..] } else { words }
  if command.is_empty() {
    return cli.report(cli.invalid("unloop", "run needs a command"))
  }

  folder = Home.open(top)
  lock = folder.lock(layout.run_lock, lock_wait) catch io.Error { reason: :busy, .. } {
    return complain(2, "another unloop is using {top.display()}")
  }

  shared_lock = match Exec.from_file(lock.file, 0) {
    :ok(conn) => conn
    :failed(reason) => return complain(2, "can't share the lock: {reason}")
  }

  sockets.receive_signals(compositor.stop_signals, signals => {
    launch = compositor.Options {
      words: command,
      settle: options.settle,
      ready_within: options.ready_within,
      lock: shared_lock.id(),
    }

    var desktop = Supervisor.new(launch, signals)
    result = restorer.restore(folder, edit desktop)
    if desktop.received is some(signal) { Signals.exit_with_signal(signal) }
    match result {
      :ended(:normal) | :told_to_end => 0
      :ended(:crashed(how)) => complain(1, "the compositor had started, but then {how}")
      :cannot_run(why) => complain(2, "can't run {command[0]}: {why}")
      :hopeless => give_up(folder, report.hopeless)
      :erratic => give_up(folder, report.erratic)
    }
  })
}

// It takes no lock, so that it works from inside the desktop.
fn status(top: Path) -> u8 {
  kept_notes = home.read_journal(top)
  basis = Basis.foresee(top, kept_notes)
  var notes = basis.empty_notes()
  if kept_notes is some(kept) and kept.has_same_basis(notes) { notes = kept }

  var text = report.status(basis.session(), notes, basis.past())
  if basis.changes() is some(changes) { text.add(report.carried_over(changes)) }
  io.write_stdout(text)
  0
}

fn retry(top: Path) -> u8 {
  requests.ask_retry(Home.open(top))
  0
}

fn accept(top: Path) -> u8 {
  contents = home.read_session(top)
  _ = session.parse(contents)

  put_back.accept(Home.open(top), contents)
  0
}

fn forget(top: Path, id: Str) -> u8 {
  // It exits with 0 just when it has asked for this id, and it asks for no other.
  claim before requests.ask_forget(_, asked) { asked == id }
  claim if succeeds { (result == 0) == (requests.ask_forget returned _) }

  current = Basis.foresee(top, home.read_journal(top)).contents()
  if not current.items.any(item => session.id_of(item) == id) {
    return complain(2, "no item in the session has the id {json.quote(id)}")
  }

  requests.ask_forget(Home.open(top), id)
  0
}

fn revert(top: Path) -> u8 {
  requests.ask_revert(Home.open(top))
  0
}

fn main() -> u8 {
  request = cli.read<Unloop>("unloop") catch e { return cli.report(e) }
  {
    match request {
      :run(folder, command, options) => run(folder.path(), command.texts(), options)
      :status(folder) => status(folder.path())
      :retry(folder) => retry(folder.path())
      :accept(folder) => accept(folder.path())
      :forget(folder, id) => forget(folder.path(), id.text())
      :revert(folder) => revert(folder.path())
    }
  } catch e {
    match e {
      io.Error(reason) => complain(2, "{reason}")
      home.LinksOut(_) => complain(2, "session.json is a link that leads out of the folder")
      json.Error(reason) => complain(2, "session.json isn't a session: {reason}")
    }
  }
}
