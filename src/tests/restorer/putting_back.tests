// A compositor that overwrites session.json doesn't cost the user the full session.
import file_details
import io
import /src/home { Home }
import /src/journal { Journal }
import /src/put_back
import /src/requests
import /src/saves
import /src/tests/helpers/fake_desktop { FakeDesktop, Mishaps, carrying_desktop }
import /src/tests/helpers/fake_disk { Fault, has_copy_of, last_attempt, stored_session, text_of }
import /src/tests/helpers/sessions { Id, full_session, newer_session, session_with }

with home

test "a compositor that writes the saved session itself is undone, and both versions are kept" {
  var desktop = FakeDesktop { bad: ["blur"], saves: newer_session, saves_in_place: true }
  _ = desktop.log_in()
  expect text_of("session.json") == full_session
  expect has_copy_of(full_session) and has_copy_of(newer_session)
}

test "an accepted edit doesn't let the compositor make the same one to a later session" {
  requests.accept(Home.open("home"), newer_session)
  var desktop = FakeDesktop { bad: ["blur"], saves: newer_session, saves_in_place: true }
  _ = desktop.log_in()
  expect text_of("session.json") == full_session
}

test "a change to session.json that's put back costs no carried change or blame" {
  var desktop = FakeDesktop { ..carrying_desktop(), saves: newer_session, saves_in_place: true }

  for _ in 0..2 { expect desktop.log_in() == :ended(:normal) }
  expect desktop.seen.starts == [["n", "a"], ["n", "a"]]
    and stored_session() == session_with("a b bad")
}

test "the full session survives a start that overwrites it and takes the machine down" {
  var desktop = FakeDesktop {
    bad: ["blur"],
    fates: [:dies],
    saves: newer_session,
    saves_in_place: true,
  }

  desktop.boot_until_restored()
  expect has_copy_of(full_session)
}

test "until all of it has started, the full session isn't lost, wherever the compositor saves" (
  bad: Id?,
  mishaps: Mishaps,
  takes_machine_down: Bool,
  saves_in_place: Bool,
) {
  var desktop = FakeDesktop { mishaps, saves: newer_session, saves_in_place }
  if takes_machine_down { desktop.fates = [:dies] }
  if bad is some(id) { desktop.bad = [id.name] }
  for _ in 0..20 {
    if desktop.log_in_or_reboot() is none { continue }

    if desktop.seen.successes.any(ids => ids.size == Id.all.size) { return }
    expect text_of("session.json") == full_session or has_copy_of(full_session)
  }
}

test "wherever the power fails, a failed start that overwrites the session doesn't cost it" {
  var desktop = FakeDesktop { bad: ["blur"], saves: newer_session, saves_in_place: true }
  seed = each(0..3)
  _ = Fault.power_cut(seed).strike_each_step(300, () => desktop.boot_until_restored(seed))
  expect text_of("session.json") == full_session or has_copy_of(full_session)
}

test "a damaged copy isn't put back in place of the session" {
  var desktop = FakeDesktop { bad: ["blur"] }
  _ = desktop.log_in()
  digest = journal.digest_of(full_session)
  Fs.files["home/unloop/copy-{digest}.json"] = "damaged".bytes
  Fs.files["home/session.json"] = newer_session.bytes
  saves.collect(
    Home.open("home"),
    Journal { session: digest },
    last_attempt() else panic("there was a trial"),
    may_have_crashed: false,
  )
  expect text_of("session.json") == newer_session
}

test "a damaged spare isn't passed off as the old session" {
  var desktop = FakeDesktop { mishaps: [:power_cut] }
  expect desktop.log_in() fails io.Error { .. }
  Disk.restart(0)
  Fs.files["home/unloop/spare.json"] = "damaged".bytes
  Fs.files["home/session.json"] = newer_session.bytes
  expect desktop.log_in() == :ended(:normal) and not has_copy_of("damaged")
}

test "a session that can't be put back doesn't keep the user from logging in" {
  var desktop = FakeDesktop { bad: ["blur"] }
  _ = desktop.log_in()
  desktop = FakeDesktop { saves: newer_session, saves_in_place: true, leaves: :read_only_file }

  expect desktop.log_in() == :ended(:normal)

  desktop = FakeDesktop {}
  expect desktop.log_in() == :ended(:normal) and has_copy_of(full_session)
}

test "a version isn't foreseen if the file that it would go back to can't be replaced" {
  var desktop = FakeDesktop { bad: ["blur"] }
  _ = desktop.log_in()
  written = each(newer_session, "")
  desktop = FakeDesktop { saves_at_end: written, saves_in_place: true, end: :power_cut }
  desktop.die_in_a_trial()
  is_read_only = each(true, false)
  if is_read_only { file_details.chmod("home/session.json", 0o444) }
  foreseen = put_back.expected_file("home", home.read_journal("home"))
  expect foreseen == if is_read_only { written.bytes } else { full_session.bytes }
}
