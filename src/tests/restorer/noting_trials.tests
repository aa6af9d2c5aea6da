// Each trial is noted before it begins, so the search goes on though unloop or the machine dies.
import io
import /src/home
import /src/tests/helpers/fake_desktop { FakeDesktop }
import /src/tests/helpers/fake_disk { Fault, last_attempt, text_of }
import /src/tests/helpers/sessions { full_session }

with home

test "no trial begins if it can't be noted" {
  var desktop = FakeDesktop {}
  _ = desktop.log_in()
  Fs.denied = ["home/unloop/journal"]
  expect desktop.log_in() fails io.Error { reason: :denied, .. }
  expect desktop.seen.starts.size == 1
}

test "a start that can't be noted at once keeps its desktop, and is noted afterward" {
  var desktop = FakeDesktop { fills_disk: true }
  expect desktop.log_in() == :ended(:normal)
  expect last_attempt() is some(noted) and noted.outcome is some(:started)
}

test "crashes that take the machine down lead to the same trials as ones that don't" {
  bad: List<Text> = [each("left", "mail", "blur", "inbox", "clock"), each("blur", "inbox")]
  var survivable = FakeDesktop { bad }, fatal = FakeDesktop { bad, fates: [:dies] }
  fatal.boot_until_restored(each(0..4))
  io.remove_tree("home/unloop")
  survivable.boot_until_restored()
  expect fatal.seen.reboots >= 3 and survivable.seen.reboots == 0
  expect fatal.seen.starts == survivable.seen.starts
}

test "a power cut or a failed write at any moment doesn't change who's blamed" {
  var desktop = FakeDesktop { bad: ["blur"] }
  seed = each(0..3)
  fault = each(Fault.power_cut(seed), :failed_write)
  _ = fault.strike_each_step(240, () => desktop.boot_until_restored(seed))
  expect desktop.restored() == "left mail inbox" and text_of("session.json") == full_session
}

test "a compositor that takes the machine down even with no items is given up on" {
  var desktop = FakeDesktop { flaw: :broken, fates: [:dies] }
  for _ in 0..8 {
    expect desktop.log_in() fails io.Error { .. }
    Disk.restart(0)
  }

  expect desktop.log_in() == :hopeless and desktop.seen.starts.size == 8
  expect desktop.seen.starts[4..] == [[], [], ["left"], ["left"]]
  desktop.flaw = none
  expect desktop.log_in() == :ended(:normal) and desktop.restored() == "left mail blur inbox clock"
}

test "damaged notes only cost the search again" {
  var desktop = FakeDesktop { bad: ["blur"] }
  _ = desktop.log_in()
  notes = text_of("unloop/journal") else panic("there are notes")
  Fs.files["home/unloop/journal"] = each("", "\0\0", notes.replace("mail", "male")).bytes
  expect desktop.log_in() == :ended(:normal) and desktop.restored() == "left mail inbox"
}
