// A session.json that's no longer a session gets back the last one that it had.
import file_details
import io
import /src/home
import /src/tests/helpers/fake_desktop { End, FakeDesktop, carrying_desktop }
import /src/tests/helpers/fake_disk {
  accept_session, has_copy_of, stored_session, withheld_ids, write_session,
}
import /src/tests/helpers/sessions { Damage, full_session, newer_session, session_with }

with home

test "what's put back is the latest session, even if the compositor wrote it in place" {
  var desktop = FakeDesktop { saves: newer_session, saves_in_place: true }
  _ = desktop.log_in()
  write_session("")
  desktop = FakeDesktop {}
  expect desktop.log_in() == :ended(:normal) and stored_session() == newer_session
}

test "without its own record of the last session, a run finds that by the notes" {
  var desktop = FakeDesktop { bad: [each("none", "blur")], saves: each(none, some(newer_session)) }
  _ = desktop.log_in()
  if each(true, false) {
    write_session(session_with("edited"))
    accept_session()
  }

  expected = stored_session()
  if each(true, false) {
    io.remove("home/unloop/known.json")
  } else {
    Fs.write_file("home/unloop/known.json", "damaged")
  }

  write_session("")
  desktop.saves = none
  expect desktop.log_in() == :ended(:normal) and stored_session() == expected
}

test "damage to session.json doesn't keep a whole desktop's save from taking its place" {
  end = each(End.all)
  var desktop = FakeDesktop { saves_at_end: newer_session, end, overwrites_session: "" }
  _ = desktop.log_in_or_reboot()

  desktop = FakeDesktop {}
  expect desktop.log_in() == :ended(:normal) and stored_session() == newer_session
  expect has_copy_of("") and has_copy_of(full_session) == (end is not :logout)
}

test "a damaged session.json that can't be replaced is refused" {
  var desktop = FakeDesktop {}
  _ = desktop.log_in()
  write_session("")
  file_details.chmod("home/session.json", 0o444)
  expect desktop.is_refused() and stored_session() == ""
}

test "wherever a putting back is cut short, the damage is in a copy and nothing else changes" {
  var desktop = carrying_desktop()
  write_session(Damage.cut_short.text)
  desktop.recover_from_each_fault(steps: 90)
  expect desktop.restored() == "n a"
    and withheld_ids() == "bad"
    and desktop.seen.failures.is_empty()
  expect stored_session() == session_with("a b bad") and has_copy_of(Damage.cut_short.text)
}
