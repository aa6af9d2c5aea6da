// Only a good save of a desktop with nothing withheld becomes session.json.
import file_details
import io
import /src/home
import /src/tests/helpers/fake_desktop { FakeDesktop, Leftover, Mishap }
import /src/tests/helpers/fake_disk { each_power_cut, has_copy_of, stored_notes, text_of }
import /src/tests/helpers/sessions { full_session, newer_session, session_with }

with home

fn desktops_noted() -> Int {
  notes = stored_notes() else panic("there are notes")
  notes.attempts.count(attempt => attempt.plan.is_final and attempt.outcome is some(:started))
}

test "what a whole desktop saves is the next session" {
  var desktop = FakeDesktop { saves: newer_session }
  _ = desktop.log_in()
  expect text_of("session.json") == newer_session
  _ = desktop.log_in()
  expect desktop.restored() == "right"
}

test "saving nothing, or half a file, leaves the session as it was" {
  var desktop = FakeDesktop { saves: each(none, some(""), some(`{"items":[{"id"`)) }
  _ = desktop.log_in()
  expect text_of("session.json") == full_session
}

test "whatever a start leaves in place of its file, the user gets a desktop at each login" {
  (bad, rest) = each(("none", "left mail blur inbox clock"), ("blur", "left mail inbox"))
  var desktop = FakeDesktop { bad: [bad], leaves: each(Leftover.all) }
  for _ in 0..2 {
    expect desktop.log_in() == :ended(:normal) and desktop.restored() == rest
    expect text_of("session.json") == full_session
  }
}

test "what's saved in mid-search isn't taken for the user's desktop" {
  mishaps: List<Mishap> = [:nothing, :nothing, :nothing, :power_cut]
  var desktop = FakeDesktop { bad: ["blur"], saves: newer_session, mishaps }
  expect desktop.log_in() fails io.Error { .. }
  Disk.restart(0)
  expect desktop.seen.successes.size == 1 and text_of("unloop/carried") is none
}

test "an edit that's made while a whole desktop runs isn't overwritten" {
  edited = session_with("edited")
  var desktop = FakeDesktop {
    saves_at_end: each(none, some(newer_session)),
    overwrites_session: edited,
  }

  _ = desktop.log_in()
  expect text_of("session.json") == edited
  expect has_copy_of(newer_session) == (desktop.saves_at_end is not none)
}

test "a read-only session doesn't keep the user from logging in" {
  file_details.chmod("home/session.json", 0o444)
  var desktop = FakeDesktop { saves: newer_session }
  expect desktop.log_in() == :ended(:normal) and desktop.log_in() == :ended(:normal)
  expect text_of("session.json") == full_session and has_copy_of(newer_session)
}

test "wherever the power fails, a trial with items withheld doesn't cost the full session" {
  var desktop = FakeDesktop { bad: ["blur"] }
  _ = desktop.log_in()

  desktop.saves = newer_session
  desktop.saves_in_place = each(false, true)
  var is_carried = false
  if not desktop.log_in_with(each_power_cut(), steps: 70) {
    is_carried = not desktop.saves_in_place and desktops_noted() == 2
    _ = desktop.log_in()
  }

  expect desktop.restored() == if is_carried { "right" } else { "left mail inbox" }
  expect text_of("session.json") == full_session
}

test "wherever the power fails, a whole desktop leaves the old session or the new one" {
  var desktop = FakeDesktop { saves: newer_session }
  _ = desktop.log_in_with(each_power_cut(), steps: 70)
  expect text_of("session.json") == full_session or text_of("session.json") == newer_session
  expect desktop.log_in() == :ended(:normal) and text_of("session.json") == newer_session
}

test "one failed write doesn't keep a whole desktop's save from being the next session" {
  var desktop = FakeDesktop { saves: newer_session }
  _ = desktop.log_in_with(:failed_write, steps: 70)
  if desktop.seen.successes.is_empty() { return }

  desktop.saves = none
  expect desktop.log_in() == :ended(:normal) and desktop.restored() == "right"
}
