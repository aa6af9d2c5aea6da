// The user gets all the rest of the session, and a fair list of what's withheld.
import io
import /src/home
import /src/tests/helpers/fake_desktop { FakeDesktop, Mishap, Mishaps }
import /src/tests/helpers/fake_disk { text_of }
import /src/tests/helpers/sessions { Id, full_session, newer_session }

with home

fn expect_fair_logins(bad: Id, mishaps: [Mishap], takes_machine_down: Bool) {
  var desktop = FakeDesktop { bad: [bad.name], mishaps, saves: newer_session }
  if takes_machine_down { desktop.fates = [:dies] }
  var session_ids = Id.all.map(id => copy id.name)
  for _ in 0..60 {
    result = desktop.log_in_or_reboot() else {
      expect text_of("session.json") == full_session
      continue
    }

    if result is :ended(_) {
      desktop.expect_fair_list_of(session_ids)
      restored = desktop.seen.successes.last() else panic("a desktop has started")
      if restored.size == session_ids.size {
        expect text_of("session.json") == newer_session
        return
      }

      // The save has closed all that was restored, and opened one screen.
      session_ids = ["right"] + session_ids.filter(id => id != "right" and not restored.has(id))
    }

    expect text_of("session.json") == full_session
    if result is :ended(_) and desktop.seen.starts.size > mishaps.size { return }
  }

  panic("the crash loop never ended")
}

test "the user gets the rest, and a list of what's withheld" {
  var desktop = FakeDesktop { bad: ["blur"] }
  expect desktop.log_in() == :ended(:normal)
  expect desktop.restored() == "left mail inbox"
  expect text_of("unloop/withheld.txt") == """
    withheld plugin "blur": trial 6 failed with it, and trial 5 started without it
    withheld window "clock": it needs "blur", which is withheld

    """
}

test "before anything has been saved, the desktop starts empty" {
  io.remove("home/session.json")
  var desktop = FakeDesktop {}
  expect desktop.log_in() == :ended(:normal) and desktop.seen.starts == [[]]
}

test "the next login goes straight to what worked, until the session changes" {
  var desktop = FakeDesktop { bad: ["blur"] }
  _ = desktop.log_in()
  desktop.seen.starts.clear()
  _ = desktop.log_in()
  expect desktop.seen.starts == [["left", "mail", "inbox"]]

  Fs.files["home/session.json"] = full_session.replace("blur", "glow").bytes
  _ = desktop.log_in()
  expect desktop.restored() == "left mail glow inbox clock" and text_of("unloop/withheld.txt") == ""
}

test "an item that can't be used counts as withheld" {
  damaged = full_session.replace(`["left"]`, `["gone"]`)
  Fs.files["home/session.json"] = damaged.bytes
  var desktop = FakeDesktop { saves: newer_session }
  _ = desktop.log_in()
  expect desktop.restored() == "left blur" and text_of("session.json") == damaged
}

test "the list has a line for each item that can't be used" {
  Fs.files["home/session.json"] =
    `{"items":[7,{"id":"a\nb","kind":"window","needs":["gone"]}]}`.bytes
  var desktop = FakeDesktop {}
  _ = desktop.log_in()
  expect text_of("unloop/withheld.txt") == """
    withheld item 1: it can't be read: must be an object
    withheld window "a\\nb": it needs "gone", which isn't in the session

    """
}

test "one mishap in any start doesn't change what's restored" {
  mishaps =
    List.filled(each(0..9), Mishap.nothing) + [each(Mishap.crash, :power_cut, :sigterm, :ctrl_c)]
  (bad, rest) =
    each(("left", "blur"), ("blur", "left mail inbox"), ("clock", "left mail blur inbox"))
  var desktop = FakeDesktop { bad: [bad], mishaps }
  desktop.boot_until_restored()
  expect desktop.restored() == rest
  desktop.expect_fair_list()
}

test "through any mishaps, the list is fair and only a whole desktop replaces the session" (
  bad: Id,
  mishaps: Mishaps,
  takes_machine_down: Bool,
) {
  expect_fair_logins(bad, mishaps, takes_machine_down)
}

test "the list is fair through a crash that follows a carried save" {
  expect_fair_logins(
    :clock,
    [:nothing, :nothing, :nothing, :crash, :nothing, :crash, :nothing],
    false,
  )
}
