// A bad save never costs the last session that worked.
import file_details
import /src/home { Home }
import /src/requests
import /src/session
import /src/tests/helpers/fake_desktop { End, FakeDesktop, carrying_desktop }
import /src/tests/helpers/fake_disk {
  copy_count, each_power_cut, has_copy_of, withheld_ids, write_session,
}
import /src/tests/helpers/sessions {
  Mark, Window, bad_mark, file_with, full_session, newer_session, without_repeats,
}

with home

// A save with the mark 0, in an item or outside them, crashes the compositor.
data Save { items: List<Window>, mark: Mark, is_in_place: Bool }

data Day { save: Save?, end: End }

type Days = List<Day> where it.size <= 6

fn Save.file(self, day: Int) -> Text {
  "\{\"day\":{day},\"mark\":{@mark},{file_with(without_repeats(@items))[1..]}"
}

// Whether the user has been told of a copy that has all that's in this session.
fn is_told_of_copy_with(file: Str) -> Bool {
  wanted = session.contents_of(file) catch e { panic("{e}") }
  Fs.files.any((path, bytes) => {
    if not path.contains("/copy-") or not Stderr.bytes.contains(path) { return false }
    kept = session.contents_of(bytes) catch _ { return false }
    kept.members == wanted.members and wanted.items.all(item => kept.items.has(item))
  })
}

test "whatever is saved, a crash or a failed start never costs the last session that worked" (
  first: List<Window>,
  days: Days,
) {
  set_time_limit(120s)
  write_session(file_with(without_repeats(first)))

  // What the last desktop was given, if its save has taken the place of that.
  var replaced: Text? = none, has_died = false, is_ordinary = true
  for number, day in days + [Day { save: none, end: :logout }] {
    var desktop = FakeDesktop { flaw: :chokes_on(bad_mark), end: day.end }
    if day.save is some(save) {
      desktop.saves_at_end = save.file(number)
      desktop.saves_in_place = save.is_in_place
    }

    Stderr.bytes.clear()
    _ = desktop.log_in_or_reboot()

    if replaced is some(file) and (has_died or not desktop.seen.failures.is_empty()) {
      expect is_told_of_copy_with(file)
    }

    is_ordinary = is_ordinary and desktop.seen.failures.is_empty() and day.end is :logout
    if is_ordinary { expect copy_count() == 0 }
    has_died = day.end is :power_cut
    if desktop.seen.successes.is_empty() { continue }

    is_put_back = desktop.saves_in_place and withheld_ids() != ""
    replaced = if day.save is none or is_put_back { none } else { desktop.seen.loaded }
    if replaced is some(file) and day.end is :crash { expect is_told_of_copy_with(file) }
  }
}

test "wherever a bad save's taking over is cut short, the session before it isn't lost" {
  set_time_limit(120s)
  (is_carried, is_whole) = each((false, true), (true, true), (true, false))
  if is_carried { _ = carrying_desktop() }
  if is_carried and is_whole { requests.ask_retry(Home.open("home")) }
  bad_save = Save { items: [], mark: 0, is_in_place: false }.file(1)
  var desktop = FakeDesktop { flaw: :chokes_on(bad_mark), saves_at_end: bad_save }
  _ = desktop.log_in_with(each_power_cut(), steps: 110)

  // If the save was lost, the old session gives a desktop again.
  worked = copy desktop.seen.loaded
  desktop.saves_at_end = none
  if desktop.log_in() == :hopeless { expect is_told_of_copy_with(worked) }
}

test "a save that's as the session was, or can't take its place, leaves no copy of that" {
  is_read_only = each(true, false)
  if is_read_only { file_details.chmod("home/session.json", 0o444) }
  saved = if is_read_only { newer_session } else { full_session }
  var desktop = FakeDesktop { saves_at_end: saved, end: :crash }
  expect desktop.log_in() == :ended(:crashed("it crashed")) and not has_copy_of(full_session)
}
