// What's saved while items are withheld is carried, through edits, faults and damage, until it's
// reverted or a whole desktop saves.
import file_details
import io
import /src/home { Home }
import /src/journal { Note }
import /src/requests
import /src/tests/helpers/fake_desktop { FakeDesktop, Fate, carrying_desktop }
import /src/tests/helpers/fake_disk {
  accept_session, copy_count, has_copy_of, has_copy_of_items, stored_session, text_of, withheld_ids,
  write_session,
}
import /src/tests/helpers/sessions { full_session, newer_session, session_with }

with home

test "what's saved with items withheld is carried, and the next login takes one trial" {
  var desktop = FakeDesktop { bad: ["blur"], saves: newer_session }
  _ = desktop.log_in()
  desktop.seen.starts.clear()
  _ = desktop.log_in()
  expect text_of("session.json") == full_session and desktop.seen.starts == [["right"]]
  expect text_of("unloop/withheld.txt") == """
    withheld plugin "blur": trial 6 failed with it, and trial 5 started without it
    withheld window "clock": it needs "mail", which isn't in the session

    """
}

test "a carried item that crashes the compositor is searched for, and trial numbers go on" {
  var desktop = FakeDesktop { ..carrying_desktop(), bad: ["bad", "n"], fates: [each(Fate.all)] }
  desktop.boot_until_restored()
  expect desktop.restored() == "a"
  expect text_of("unloop/withheld.txt") == """
    withheld window "n": trial 13 failed with it, and trial 12 started without it
    withheld window "bad": trial 6 failed with it, and trial 5 started without it

    """
}

test "a bad save leaves the carried session as it was" {
  var desktop = FakeDesktop { ..carrying_desktop(), saves_at_end: each("", `{"items":[{"id"`) }
  for _ in 0..2 {
    expect desktop.log_in() == :ended(:normal) and desktop.restored() == "n a"
  }
}

test "saves leave no lasting copy each, even if each replaces an item with the same one" {
  var desktop = carrying_desktop()
  var counts = List<Int>()
  for day in 0..5 {
    desktop.saves_at_end = session_with("day{day} a").replace("]}", `,{"id":"nan","x":NaN}]}`)
    expect desktop.log_in() == :ended(:normal)
    counts.push(copy_count())
  }

  expect counts == [1, 2, 2, 2, 2] and desktop.restored() == "day3 a"
}

test "an edit that's accepted in a desktop is merged with its save, even the first" {
  write_session(session_with("a b bad"))
  var desktop = FakeDesktop { bad: ["bad"] }
  _ = desktop.log_in()
  notes = text_of("unloop/journal") else panic("there are notes")

  // It's as if unloop had died in that desktop.
  Fs.write_file("home/unloop/journal", notes.trim_suffix(Note.collected.line()))
  Fs.write_file(desktop.seen.file, session_with("n a"))
  write_session(session_with("a b mended"))
  accept_session()
  has_copy = each(true, false)
  if not has_copy {
    io.remove("home/unloop/copy-{journal.digest_of(session_with("a b bad"))}.json")
  }

  expect desktop.log_in() == :ended(:normal)
  expect desktop.restored() == if has_copy { "n a mended" } else { "a b mended" }
  expect has_copy or has_copy_of(session_with("n a"))
}

test "a crashing compositor's change that stands doesn't cost the only copy of a carried item" {
  _ = carrying_desktop()
  requests.ask_retry(Home.open("home"))
  var desktop = FakeDesktop {
    bad: ["bad"],
    fates: [:dies],
    saves: session_with("b"),
    saves_in_place: true,
  }

  desktop.boot_until_restored()
  expect desktop.restored() == "n" and stored_session() == session_with("b")
  expect has_copy_of_items(session_with("n a bad"))
}

test "carrying goes on if a whole desktop's save can't replace session.json" {
  _ = carrying_desktop()
  requests.ask_retry(Home.open("home"))
  file_details.chmod("home/session.json", 0o444)
  var desktop = FakeDesktop { saves_at_end: newer_session }
  for _ in 0..2 {
    expect desktop.log_in() == :ended(:normal) and desktop.restored() == "n a bad"
  }

  expect stored_session() == session_with("a b bad") and has_copy_of(newer_session)
}

test "wherever a save is cut short, the next login has the old carried session or the new" {
  var desktop = FakeDesktop { ..carrying_desktop(), saves_at_end: session_with("m a") }
  desktop.recover_from_each_fault(steps: 70)
  expect desktop.restored() == "n a" or desktop.restored() == "m a"
  expect withheld_ids() == "bad" and desktop.seen.failures.is_empty()
  expect stored_session() == session_with("a b bad")
}

test "one failed write doesn't keep a save from being carried" {
  var desktop = FakeDesktop { ..carrying_desktop(), saves: session_with("m a") }
  _ = desktop.log_in_with(:failed_write, steps: 70)
  if desktop.seen.successes.is_empty() { return }

  desktop.saves = none
  expect desktop.log_in() == :ended(:normal) and desktop.restored() == "m a"
}

test "wherever a replacement is cut short, the old item is still withheld or is in a copy" {
  write_session(session_with("a bad"))
  var desktop = FakeDesktop { bad: ["bad"] }
  _ = desktop.log_in()
  desktop = FakeDesktop { saves_at_end: session_with("plugin:bad plugin:n") }
  desktop.recover_from_each_fault(steps: 80)
  if desktop.restored() == "a" {
    expect withheld_ids() == "bad"
  } else {
    expect desktop.restored() == "bad n" and withheld_ids() == ""
    expect has_copy_of_items(session_with("bad"))
  }
}

test "wherever the merging of an edit is cut short, the next login has the edit and the changes" {
  var desktop = carrying_desktop()
  write_session(session_with("a b mended"))
  desktop.recover_from_each_fault(steps: 70)
  expect desktop.restored() == "n a mended"
}

test "wherever the end of carrying is cut short, the next login has the old session or the save" {
  _ = carrying_desktop()
  requests.ask_retry(Home.open("home"))
  var desktop = FakeDesktop { saves_at_end: session_with("m bad") }
  desktop.recover_from_each_fault(steps: 90)
  if stored_session() == session_with("a b bad") {
    expect desktop.restored() == "n a bad"
  } else {
    expect stored_session() == session_with("m bad") and desktop.restored() == "m bad"
    expect text_of("unloop/carried") is none
  }
}

test "wherever a revert is cut short, it's finished, and the carried session is in a copy" {
  _ = carrying_desktop()
  requests.ask_revert(Home.open("home"))
  var desktop = FakeDesktop {}
  desktop.recover_from_each_fault(steps: 100)
  expect desktop.seen.starts.all(ids => ids.join(" ") == "a b bad")
  expect has_copy_of_items(session_with("n a bad"))
}

test "damaged notes don't cost the carried session" {
  var desktop = carrying_desktop()
  _ = desktop.log_in()
  notes = text_of("unloop/journal") else panic("there are notes")
  Fs.write_file("home/unloop/journal", each("", notes.replace(`"n"`, `"m"`)))
  expect desktop.log_in() == :ended(:normal) and desktop.restored() == "n a"
  expect withheld_ids() == "bad"
}

test "a carried session that can't be read is set aside" {
  var desktop = carrying_desktop()
  Fs.write_file("home/unloop/carried", "damaged")
  expect desktop.log_in() == :ended(:normal) and desktop.restored() == "a b"
  expect has_copy_of("damaged") and text_of("unloop/carried") is none
}

test "no damaged byte in the carried session keeps the user from a desktop" (
  position: u16,
  byte: u8,
  is_edited: Bool,
) {
  var desktop = FakeDesktop { ..carrying_desktop(), saves_at_end: session_with("m") }
  var damaged = copy Fs.files["home/unloop/carried"]
  damaged[Int(position) % damaged.size] = byte
  Fs.write_file("home/unloop/carried", damaged)
  if is_edited { write_session(session_with("c bad")) }
  for _ in 0..2 { expect desktop.log_in() == :ended(:normal) }
}
