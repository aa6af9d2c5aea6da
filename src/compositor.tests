import exec { FakeExec, FakeStreams, Script, Scripts }
import sockets { FakeSignals }
import system { Disks, FakeDisk }

with Fs, Disk, Disks, FileInfo, FileControl = FakeDisk.new(),
  Exec, Scripts = FakeExec.new(),
  Net = FakeStreams.new(),
  Signals = FakeSignals.new()

fn lasting(time: Duration, code: Int = 0) -> Script { Script { steps: [:sleep(time)], code } }

// Starts a command that plays the script, and waits for it to end if it started.
fn play(script: Script, ready_within: Duration? = none) -> (Startup, Ending?) {
  Exec.register("desk", script)
  sockets.receive_signals(stop_signals, signals => {
    var supervisor = Supervisor.new(Options { words: ["desk"], settle: 5s, ready_within }, signals)
    startup = supervisor.start("/trial.json")
    (startup, if startup is :running { some(supervisor.wait()) } else { none })
  })
}

test "a command that stays up has started, however it ends later" {
  expect play(lasting(6s)) is (:running, some(:normal))
  expect play(lasting(6s, code: 3)) is (:running, some(:crashed("it exited with 3")))
}

test "a command that ends sooner is judged by its exit code" {
  expect play(lasting(4s)).0 is :finished
  expect play(lasting(4s, code: 3)).0 is :failed("it exited with 3")
}

test "a command that can't be run hasn't failed a trial" {
  expect play(Script { runnable: false }).0 is :cannot_run(_)
}

test "a signal during the start stops the command, and says nothing about it" {
  Signals.after(1s, :term)
  expect play(lasting(1h)).0 is :terminated and Exec.signals.has(:term)
  Signals.after(1s, :int)
  expect play(lasting(1h)).0 is :interrupted
}

test "a command that never says that it's ready has failed as soon as its time is up" {
  began = Clock.monotonic()
  expect play(lasting(1h), ready_within: 2s).0 is :failed("it wasn't ready in time")
  expect Clock.monotonic() - began < 3s
}

test "a signal while it isn't ready yet isn't taken for a hang" {
  Signals.after(1s, :term)
  expect play(lasting(1h), ready_within: 2s).0 is :terminated
  Signals.after(1s, :int)
  expect play(lasting(1h), ready_within: 2s).0 is :interrupted
}

test "a signal ends a running command, by force if need be" {
  Signals.after(1m, :hup)
  expect play(Script { ..lasting(1h), ignores_signals: true }) is (:running, some(:normal))
  expect Exec.signals.has(:term) and Exec.signals.has(:kill)
}

test "at a shutdown, only a crash counts" {
  expect verdict(each(:exited(0), :exited(1), :killed(15)), true, :term) == :terminated
  expect verdict(:killed(11), true, :term) == :failed("it was killed by SIGSEGV")
}

test "the kernel's word for a process is understood" {
  expect state_in("Name:\tx\nState:\tS (sleeping)\nCoreDumping:\t0\nThreads:\t1\n") == :alive
  expect state_in("Name:\tx\nState:\tS (sleeping)\nCoreDumping:\t1\nThreads:\t1\n") == :ending
  expect state_in("Name:\tx\nState:\tZ (zombie)\nThreads:\t1\n") == :ending
  expect state_in("Name:\tx\nState:\tZ (zombie)\nThreads:\t12\n") == :alive
  expect state_in("Name:\tx\nState:\tT (stopped)\nThreads:\t1\n") == :suspended
}
