// A forget takes effect once, wherever the power is cut.
import /src/basis { Basis }
import /src/carrying
import /src/home { Home }
import /src/requests
import /src/tests/helpers/fake_desktop { FakeDesktop, carrying_desktop }
import /src/tests/helpers/fake_disk {
  each_power_cut, has_copy_of_items, stored_notes, stored_session, text_of, withheld_ids,
  write_session,
}
import /src/tests/helpers/sessions { session_with }

with home

test "a forget in mid-search holds through the crashes that follow, and trial numbers go on" {
  write_session(session_with("a b bad"))
  var desktop = FakeDesktop { bad: ["bad"], fates: [:dies] }
  for _ in 0..2 { desktop.die_in_a_trial() }
  requests.ask_forget(Home.open("home"), "a")
  desktop.boot_until_restored()
  expect desktop.restored() == "b" and desktop.seen.starts[2..].all(ids => not ids.has("a"))
  expect text_of("unloop/withheld.txt")
    == "withheld window \"bad\": trial 7 failed with it, and trial 6 started without it\n"
}

test "a forget isn't undone by an earlier revert, if both come just as a run begins" {
  _ = carrying_desktop()
  folder = Home.open("home")
  basis = Basis.catch_up(folder, stored_notes())
  requests.ask_revert(folder)
  requests.ask_forget(folder, "a")
  _ = carrying.forget_if_asked(folder, basis, basis.empty_notes())

  var desktop = FakeDesktop {}
  expect desktop.log_in() == :ended(:normal) and desktop.restored() == "b bad"
}

test "a damaged line among the forgets costs no other" {
  write_session(session_with("a b c"))
  for id in ["a", "b"] { requests.ask_forget(Home.open("home"), id) }
  Fs.write_file("home/unloop/forget", Fs.files["home/unloop/forget"].replace("a", [0xff]))
  var desktop = FakeDesktop {}
  expect desktop.log_in() == :ended(:normal) and desktop.restored() == "a c"
}

test "wherever a run is cut short, no trial has a forgotten item, and it's in a copy" {
  set_time_limit(120s)
  var desktop = carrying_desktop()
  (id, rest, withheld) = each(("n", "a", "bad"), ("bad", "n a", ""))
  requests.ask_forget(Home.open("home"), id)
  desktop.recover_from_each_fault(steps: 100)
  expect desktop.seen.starts.all(ids => ids.join(" ") == rest) and withheld_ids() == withheld
  expect has_copy_of_items(session_with(id)) and stored_session() == session_with("a b bad")

  // It has happened just once.
  desktop = FakeDesktop { saves_at_end: session_with("m {id}") }
  for _ in 0..2 { _ = desktop.log_in() }
  expect desktop.restored() == "m {id}"
}

test "wherever a run is cut short, a forget takes effect with nothing carried, or after a revert" {
  set_time_limit(120s)
  if each(true, false) {
    _ = carrying_desktop()
    requests.ask_revert(Home.open("home"))
  } else {
    write_session(session_with("a b bad"))
  }

  requests.ask_forget(Home.open("home"), "bad")
  var desktop = FakeDesktop { bad: ["bad"] }
  desktop.recover_from_each_fault(steps: 140)
  expect desktop.seen.starts.all(ids => ids.join(" ") == "a b")
    and has_copy_of_items(session_with("bad"))
}

test "wherever a desktop is cut short, a forget from inside it covers the old session or the save" {
  set_time_limit(120s)
  _ = carrying_desktop()
  is_whole = each(true, false)
  if is_whole { requests.ask_retry(Home.open("home")) }
  var desktop = FakeDesktop { forgets: "a", saves_at_end: session_with("m a") }
  _ = desktop.log_in_with(each_power_cut(), steps: 110)
  if not desktop.seen.has_asked_forget { return }

  desktop = FakeDesktop {}
  expect desktop.log_in() == :ended(:normal) and has_copy_of_items(session_with("a"))
  expect desktop.restored() == "m" or desktop.restored() == if is_whole { "n bad" } else { "n" }
}

test "the very first forget outlasts a power cut, straight after it or during another" {
  write_session(session_with("a b c"))
  requests.ask_forget(Home.open("home"), "a")
  is_asked =
    each_power_cut().strike_each_step(15, () => requests.ask_forget(Home.open("home"), "b"))

  var desktop = FakeDesktop {}
  expect desktop.log_in() == :ended(:normal)
  expect desktop.restored() == "c" or (desktop.restored() == "b c" and not is_asked)
}

test "wherever the power fails, a revert that cancels a forget does all of it or none" {
  _ = carrying_desktop()
  requests.ask_forget(Home.open("home"), "a")
  is_asked = each_power_cut().strike_each_step(15, () => requests.ask_revert(Home.open("home")))

  var desktop = FakeDesktop {}
  expect desktop.log_in() == :ended(:normal)
  expect desktop.restored() == "a b bad" or (desktop.restored() == "n" and not is_asked)
}
