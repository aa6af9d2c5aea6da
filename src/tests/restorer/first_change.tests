// The first change to session.json in a failed whole trial stands, and further ones are put back.
import /src/home { Home }
import /src/journal
import /src/requests
import /src/tests/helpers/fake_desktop { FakeDesktop, Fate, Start }
import /src/tests/helpers/fake_disk {
  Fault, accept_session, has_copy_of, last_attempt, stored_notes, stored_session, text_of,
  write_session,
}
import /src/tests/helpers/sessions { Id, full_session, newer_session, with_count }

with home

type Fates = List<Fate> where 1 <= it.size <= 4

table Id.rest(self) -> Str {
  :left  => "blur"
  :mail  => "left blur"
  :blur  => "left mail inbox"
  :inbox => "left mail blur clock"
  :clock => "left mail blur inbox"
}

// Holds the outcome against what the compositor itself saw.
fn FakeDesktop.expect_one_change_at_most(self, bad: Id) {
  expect @restored() == bad.rest()
  @expect_fair_list()
  @expect_nothing_lost()

  // The search starts over once at most, and the version that it ends with is the one in place.
  count = @seen.counts_given.last() else panic("a desktop has started")
  expect @seen.counts_given.is_sorted()
    and @seen.counts_given.all(given => given == 0 or given == count)
  expect stored_session() == if count == 0 { full_session } else { with_count(full_session, count) }
}

fn looping_desktop() -> FakeDesktop {
  FakeDesktop { bad: ["clock"], counts_starts: true, fates: [:dies] }
}

// `steps` has the number to allow for each login after the first, up to the one that gets a
// desktop.
fn expect_first_change_through_faults(bad: Id, steps: [Int]) {
  later_login = each(0..steps.size)
  var desktop = FakeDesktop { bad: [bad.name], counts_starts: true, fates: [:dies] }
  for _ in 0..=later_login { desktop.die_in_a_trial() }

  seed = each(0..3)
  fault = each(Fault.power_cut(seed), :failed_write)
  _ = fault.strike_each_step(steps[later_login], () => { _ = desktop.log_in_or_reboot(seed) })

  // The fault may come between a trial's note and its start. No run can tell that from a crash, so
  // it counts as a failure, though the compositor never saw it.
  if stored_notes() != desktop.seen.notes
      and last_attempt() is some(noted)
      and noted.outcome is none {
    desktop.seen.failures.push(noted.plan.items)
  }

  desktop.boot_until_restored(seed)
  desktop.expect_one_change_at_most(bad)
  expect stored_session() == with_count(full_session, 1)
}

test "a compositor that rewrites the session and takes unloop down doesn't restart the search" {
  write_session(`{"items":[{"id":"s","kind":"screen"},{"id":"p","kind":"plugin"}]}`)
  first_change = with_count(stored_session(), 1)
  var desktop = FakeDesktop { bad: ["p"], fates: [:dies], counts_starts: true }
  desktop.boot_until_restored()
  expect desktop.seen.reboots == 4
  expect desktop.restored() == "s" and stored_session() == first_change
  expect text_of("unloop/withheld.txt")
    == "withheld plugin \"p\": trial 5 failed with it, and trial 4 started without it\n"
}

test "whichever starts rewrite the session and whichever crashes end unloop, there's a desktop" (
  bad: Id,
  fates: Fates,
  quiet_starts: List<Start>,
) {
  var desktop = FakeDesktop {
    bad: [bad.name],
    counts_starts: true,
    fates,
    quiet_starts: quiet_starts.map(start => Int(start)),
  }

  desktop.boot_until_restored()
  desktop.expect_one_change_at_most(bad)
}

test "wherever else the power or a write fails, the first change stands and no other does" {
  set_time_limit(120s)
  expect_first_change_through_faults(:blur, steps: [60, 60, 80, 70, 70])
}

test "only the first change stands through a fault, though the search ends in a whole trial" {
  set_time_limit(120s)
  expect_first_change_through_faults(:clock, steps: [60, 60, 190, 70])
}

test "the user is told when a further change is put back, and where it's kept" {
  var desktop = looping_desktop()
  for _ in 0..2 { desktop.die_in_a_trial() }
  expect not Stderr.bytes.contains("put back")

  desktop.die_in_a_trial()
  path = "/here/home/unloop/copy-{journal.digest_of(with_count(full_session, 2))}.json"
  expect Stderr.bytes.contains("was put back. The change is in {path}\n")
}

test "a first change isn't taken for a further one by the next trial of the same run" {
  var desktop = FakeDesktop { ..looping_desktop(), fates: [:lives, :dies], quiet_starts: [2] }
  desktop.die_in_a_trial()
  desktop.boot_until_restored()
  expect desktop.seen.counts_given[..3] == [0, 0, 1]
}

test "a first change that's been put back doesn't stand when it's made again" {
  var desktop = FakeDesktop {
    bad: ["clock"],
    fates: [:lives, :lives, :dies],
    saves: newer_session,
    saves_in_place: true,
  }

  desktop.boot_until_restored()
  expect desktop.seen.reboots == 1
  expect desktop.restored() == "left mail blur inbox" and stored_session() == full_session
}

test "an accepted edit counts as the first change, so what overwrites it is put back" {
  var desktop = FakeDesktop { bad: ["clock"], fates: [:dies] }
  desktop.die_in_a_trial()
  mended = full_session.replace("clock", each("watch", "clock"))
  write_session(mended)
  accept_session()
  write_session(newer_session)
  desktop.boot_until_restored()
  expect stored_session() == if mended == full_session { newer_session } else { mended }
}

test "after the first change, a mended session stands only if it's accepted" {
  var desktop = looping_desktop()
  for _ in 0..2 { desktop.die_in_a_trial() }
  mended = full_session.replace("clock", "watch")
  write_session(mended)
  (is_accepted, is_overwritten) = (each(true, false), each(true, false))
  if is_accepted { accept_session() }
  if is_overwritten { write_session(newer_session) }
  desktop.counts_starts = false
  desktop.boot_until_restored()
  expect stored_session() == if is_accepted { mended } else { with_count(full_session, 1) }
  expect has_copy_of(if is_overwritten { newer_session } else { mended })
}

test "a change stands again after a desktop, but not after just a retry" {
  var desktop = looping_desktop()
  has_had_desktop = each(true, false)
  if has_had_desktop {
    desktop.boot_until_restored()
  } else {
    for _ in 0..2 { desktop.die_in_a_trial() }
  }

  requests.ask_retry(Home.open("home"))
  desktop.die_in_a_trial()
  changed = stored_session()
  desktop.boot_until_restored()
  expect stored_session() == if has_had_desktop { changed } else { with_count(full_session, 1) }
}

test "a change in a trial that Ctrl-C cut short is neither the first nor a further one" {
  var desktop = FakeDesktop {
    ..looping_desktop(),
    mishaps: [:ctrl_c, :nothing, :ctrl_c],
    fates: [:gets_sigterm],
  }

  desktop.boot_until_restored()
  expect desktop.seen.counts_given[..4] == [0, 1, 2, 3]
  expect stored_session() == with_count(full_session, 3)
}

test "a first change that leaves no session is put back, and kept" {
  damaged = each("", `{"items":[{"id"`, "[]")
  var desktop = FakeDesktop {
    bad: ["clock"],
    fates: [each(Fate.all)],
    saves: damaged,
    saves_in_place: true,
  }

  desktop.boot_until_restored()
  expect desktop.restored() == "left mail blur inbox" and stored_session() == full_session
  expect has_copy_of(damaged)
  expect Stderr.bytes.contains("to something that isn't a session, and was put back")
}

test "a first change that's put back for leaving no session is still the first" {
  var desktop = FakeDesktop { ..looping_desktop(), quiet_starts: [1] }
  desktop.die_in_a_trial()
  write_session("")
  desktop.boot_until_restored()
  expect stored_session() == full_session
}
