// The supplied command, as a process: starting it, judging whether it started, and ending it.
import exec
import io
import net
import sockets
import system
import tasks
import unix

// How a start turned out. Only after `running` is there still a process.
pub type Startup =
  | running
  | finished          // It exited with 0, as a command does that only loads the items.
  | failed(Text)      // with how it failed
  | terminated        // This program got SIGTERM or SIGHUP first.
  | interrupted       // The user pressed Ctrl-C first.
  | cannot_run(Text)  // with why not

pub type Ending = normal | crashed(Text)

pub trait Compositor {
  // Whether this program has had a signal, so that it should start nothing more.
  is_told_to_end(edit self) -> Bool

  // Runs the command on the items in the file at this absolute path.
  start(edit self, session_file: Str) -> Startup

  // Ends a command that's running.
  stop(edit self)

  // Waits for a command that's running to end, or ends it if this program gets a signal.
  wait(edit self) -> Ending
}

// The signals that ask this program to end.
pub const stop_signals: [unix.SignalKind] = [:int, :term, :hup]

// The time between SIGTERM and SIGKILL, for the command to save, and for what it leaves behind.
const grace = 10s
const leftover_grace = 2s

pub data Options {
  words: List<Text>,
  // How long the command has to stay up.
  settle: Duration,
  // If set, it first has this long to say that it's ready, so that a hang counts as a failure.
  ready_within: Duration? = none,
  // The command's processes keep this open. So if it's a lock, and this program is killed, the next
  // run can't begin until they're all gone.
  lock: net.ConnId? = none,
}

// Both ends stay open here, so that a read never ends early, and a late write never gets SIGPIPE.
type ReadyPipe { reader: net.Conn, writer: net.Conn, limit: Duration }

pub type Supervisor {
  options: Options,
  signals: read sockets.SignalQueue,
  child: exec.Child? = none,
  ready_pipe: ReadyPipe? = none,
  pub readonly received: unix.SignalKind? = none,
}

pub fn Supervisor.new(take options: Options, signals: sockets.SignalQueue) -> Supervisor {
  Supervisor { options, signals }
}

pub Supervisor is Compositor {
  fn is_told_to_end(edit self) -> Bool {
    @received = @received else @signals.next(0s)
    @received is not none
  }

  fn start(edit self, session_file: Str) -> Startup {
    // Each trial has a new pipe, so that it can't be credited with what an earlier one wrote.
    if @options.ready_within is some(limit) {
      @ready_pipe = match Exec.pipe() {
        :ok(reader, writer) => ReadyPipe { reader, writer, limit }
        :failed(reason) => return :cannot_run("{reason}")
      }
    }

    match exec.start(exec.any_command(@options.words), @start_options(session_file)) {
      :started(child) => @watch_startup(child)
      :not_runnable => :cannot_run("it isn't a program")
      :failed(reason) => :cannot_run("{reason}")
    }
  }

  fn stop(edit self) {
    if @child.take() is some(child) { _ = exec.stop(child, :term, grace) }
  }

  fn wait(edit self) -> Ending {
    child = @child.take() else panic("only a running command is waited for")
    end = @watch(child, forever) else match exec.stop(child, :term, grace) {
      :killed(number) if number == unix.SignalKind.kill.number => return :normal
      other => other
    }

    has_failed = @received is none and end is not :exited(0)
    if has_failed or is_crash(end) { :crashed(describe(end)) } else { :normal }
  }
}

// Whether a command that's started with these options is told to load this file, and no other.
pub spec fn is_given(options: exec.Start, path: Str) -> Bool {
  options.settings.any(variable => variable.name == "UNLOOP_SESSION")
    and options.settings.all(
      variable => variable.name != "UNLOOP_SESSION" or variable.value == path
    )
}

fn Supervisor.start_options(self, session_file: Str) -> exec.Start {
  var extra_fds = List<net.ConnId>()
  var settings: List<exec.EnvVar> = [exec.any_env("UNLOOP_SESSION", session_file)]
  if @ready_pipe is some(pipe) {
    extra_fds.push(pipe.writer.id())
    settings.push(exec.EnvVar { name: "UNLOOP_READY_FD", value: "3" })
  }

  if @options.lock is some(lock) { extra_fds.push(lock) }
  exec.Start {
    output: :inherit,
    error: :inherit,
    extra_fds,
    input_permit: exec.any_input(),
    settings,
    // Nothing outlives its trial, to hold a socket or write a file during the next one.
    group: :tree(0s),
    ends_group: :after(leftover_grace),
    parent_death_signal: :term,
  }
}

// Waits until the child ends, a signal comes or the time is up. Returns how it ended, if it did.
fn Supervisor.watch(edit self, child: exec.Child, time: Duration) -> exec.StopResult? {
  signals = @signals
  (end, signal) = tasks.race(() => exec.wait_for_end(child), () => signals.next(time))
  @received = @received else signal else @signals.next(0s)
  if end is :timed_out { none } else { end }
}

// Waits until the child writes to the pipe or ends, a signal comes or the time is up. Returns
// whether it wrote. It has no need to if there's no pipe.
fn Supervisor.wait_until_ready(edit self, child: exec.Child) -> Bool {
  pipe = @ready_pipe else return true
  signals = @signals
  var written = List<u8>()
  (_, _, signal) = tasks.race(
    () => Net.read(pipe.reader, edit written, 1),
    () => Exec.wait_without_reaping(child),
    () => signals.next(pipe.limit),
  )
  @received = @received else signal

  // It may have written just before it ended.
  _ = Net.read_some(pipe.reader, edit written, 1)
  not written.is_empty()
}

fn Supervisor.watch_startup(edit self, take child: exec.Child) -> Startup {
  is_ready = @wait_until_ready(child)
  if is_ready and @received is none and @watch(child, @options.settle) is some(end) {
    return verdict(end, is_ready, @received)
  }

  state = state_of(child)
  if state is :ending and @watch(child, forever) is some(end) {
    return verdict(end, is_ready, @received)
  }

  if state is :alive and is_ready and @received is none {
    @child = child
    return :running
  }

  _ = exec.stop(child, :term, grace)
  if @received is some(signal) { return cut_short_by(signal) }
  :failed(if state is :suspended { "it was suspended" } else { "it wasn't ready in time" })
}

// Judges a command that ended as it was starting. If this program got a signal too, as all do at a
// shutdown, an exit shows nothing either way, though a crash is still a crash.
fn verdict(end: exec.StopResult, was_ready: Bool, received: unix.SignalKind?) -> Startup {
  if received is some(signal) and not is_crash(end) { return cut_short_by(signal) }
  if end is not :exited(0) { return :failed(describe(end)) }
  if was_ready { :finished } else { :failed("it exited before it was ready") }
}

fn is_crash(end: exec.StopResult) -> Bool {
  end is :killed(number) and stop_signals.all(signal => signal.number != number)
}

fn cut_short_by(signal: unix.SignalKind) -> Startup {
  if signal is :int { :interrupted } else { :terminated }
}

fn describe(end: exec.StopResult) -> Text {
  match end {
    :exited(code) => "it exited with {code}"
    :killed(number) => match unix.SignalKind.of_number(number) {
      some(signal) => "it was killed by SIG{signal.name.upper_ascii()}"
      none => "it was killed by signal {number}"
    }
    :gone | :timed_out => panic("a child is waited for once, and only described when it has ended")
  }
}

type State = alive | suspended | ending

// A child isn't seen to end until its core is dumped and all that it left behind is gone, so this
// asks the kernel.
fn state_of(child: exec.Child) -> State {
  // Where /proc is hidden, whether it has ended is all that there is to go on.
  status = io.read("/proc/{Exec.pid(child)}/status") catch _ { [] }
  if Exec.has_ended(child) { :ending } else { state_in(status) }
}

fn state_in(status: [u8]) -> State {
  // A process whose first thread has exited shows as a zombie while the others run.
  is_zombie = status.contains("\nState:\tZ") and status.contains("\nThreads:\t1\n")
  if is_zombie or status.contains("\nCoreDumping:\t1\n") { return :ending }
  if status.contains("\nState:\tT") { :suspended } else { :alive }
}
