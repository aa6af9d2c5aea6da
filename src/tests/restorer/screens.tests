// A compositor that can't start without a screen still gets all that's good.
import json
import /src/home { Home }
import /src/requests
import /src/session
import /src/tests/helpers/fake_desktop { FakeDesktop, Fate, Mishap, Start }
import /src/tests/helpers/fake_disk { text_of, withheld_ids, write_session }
import /src/tests/helpers/sessions { session_with }

with home

data Part { kind: session.Kind, needs: u8?, is_bad: Bool }

type Parts = List<Part> where it.size <= 7

test "the search goes on from a screen that starts alone, and a retry brings everything back" {
  write_session(
    `{"items":[{"id":"p","kind":"plugin"},{"id":"q","kind":"plugin"},`
      + `{"id":"s","kind":"screen"},{"id":"a","kind":"window","needs":["s"]}]}`
  )
  var desktop = FakeDesktop { bad: ["a"], flaw: :needs_screen }
  expect desktop.log_in() == :ended(:normal)
  expect Stderr.bytes.ends_with("trial 17, with 3 of 4 items, started\n")
  expect text_of("unloop/withheld.txt")
    == "withheld window \"a\": trial 16 failed with it, and trial 15 started without it\n"

  requests.ask_retry(Home.open("home"))
  desktop = FakeDesktop {}
  expect desktop.log_in() == :ended(:normal) and desktop.restored() == "p q s a"
  expect Stderr.bytes.ends_with("trial 1, with 4 of 4 items, started\n")
}

test "a compositor that needs a screen gets the rest, wherever the bad item is" {
  (words, rest) = each(
    ("plugin:a plugin:b screen:s window:bad", "a b s"),
    ("plugin:bad screen:s screen:t window:w", "s t w"),
    ("screen:bad screen:t window:w", "t w"),
  )
  write_session(session_with(words))
  var desktop = FakeDesktop { bad: ["bad"], flaw: :needs_screen, fates: [each(Fate.all)] }
  desktop.boot_until_restored()
  expect desktop.restored() == rest and withheld_ids() == "bad"
  desktop.expect_fair_list_of(rest.words().map(id => copy id) + ["bad"])

  desktop.seen.starts.clear()
  expect desktop.log_in() == :ended(:normal) and desktop.seen.starts.size == 1
}

test "a compositor that needs a screen gets all that's good if any screen is, even after a fluke" (
  parts: Parts,
  fate: Fate,
  fluke: Start?,
) {
  set_time_limit(120s)
  var items = List<Text>(), bad = List<Text>(), good = List<Text>(), has_good_screen = false
  for at, part in parts {
    needs: List<Text> = if at > 0 and part.needs is some(n) { ["{Int(n) % at}"] } else { [] }
    items.push(
      json.object().put("id", "{at}").put("kind", part.kind.name).texts("needs", needs).finish()
    )

    if part.is_bad {
      bad.push("{at}")
    } else if needs.all(id => good.has(id)) {
      good.push("{at}")
      if part.kind is :screen { has_good_screen = true }
    }
  }

  write_session("\{\"items\":[{items.join(",")}]}")
  var desktop = FakeDesktop { bad, flaw: :needs_screen, fates: [fate] }
  if fluke is some(start) {
    desktop.mishaps = List.filled(start - 1, Mishap.nothing) + [:crash]
  }

  if has_good_screen {
    desktop.boot_until(:ended(:normal), max_logins: 200)
    expect desktop.restored() == good.join(" ")
    desktop.expect_fair_list_of(List.filled_by(parts.size, at => "{at}"))
  } else {
    desktop.boot_until(:hopeless, max_logins: 200)
    expect desktop.seen.successes.is_empty()
  }
}
