import random

fn independent(count: Size) -> Search { Search.new(List.filled(count, List<Size>())) }

fn digits(items: [Bool]) -> Text {
  items.map(is_in => if is_in { "1" } else { "0" }).join("")
}

fn Search.blamed(self) -> List<Size> { @blames.map(blame => blame.item) }

// Searches as the restorer does, until all the rest has started or there's no hope.
fn Search.finish(
  edit self,
  starts: fn(Selection) -> Bool,
  max_trials: Int = 1000,
  may_be_erratic: Bool = false,
) {
  while not @has_given_up() {
    items = @next()
    is_final = items == @rest()
    has_started = starts(items)
    @record(has_started)
    if has_started and is_final { return }
    expect @trials.size < max_trials
  }

  expect may_be_erratic or not @is_erratic()
}

test "a healthy session takes one trial" {
  var search = independent(3)
  search.finish(_ => true)
  expect search.trials == [Trial { items: [true, true, true], has_started: true }]
}

test "one failure only earns a second try" {
  var search = independent(3)
  search.record(false)
  expect digits(search.next()) == "111"
}

test "the suspects are halved, and the last is tried without and then with" {
  var search = independent(8)
  search.finish(items => not items[4])
  expect search.trials.map(trial => digits(trial.items)) == [
    "11111111",
    "11111111",
    "11110000",
    "11111100",
    "11111000",
    "11110000",
    "11111000",
    "11110111",
  ]
  expect search.blames == [Blame { item: 4, trial: 6 }]
}

test "what needs a bad item is withheld, but isn't blamed" {
  var search = Search.new([[], [], [0], [1], [3], [2]])
  search.finish(items => not items[1])
  expect search.blamed() == [1] and digits(search.rest()) == "101001"
}

test "of two items that only crash together, just the later is withheld" {
  var search = independent(6)
  search.finish(items => not (items[1] and items[4]))
  expect digits(search.rest()) == "111101"
}

test "if the only two items crash together, the second is blamed in the fifth trial" {
  var search = independent(2)
  search.finish(items => not (items[0] and items[1]))
  expect digits(search.rest()) == "10" and search.blamed_in(1) == 5
}

test "a compositor that never starts gets nothing blamed" {
  var search = independent(each(0..10))
  search.finish(_ => false)
  expect search.is_hopeless() and search.blames.is_empty()
}

test "a compositor that breaks for good in mid-search gets no innocent item blamed" {
  var search = independent(16), trials_left = each(0..12)
  bad = each(0..16)
  search.finish(items => {
    trials_left -= 1
    trials_left >= 0 and not items[bad]
  })

  expect search.blamed().all(item => item == bad)
}

test "a fluke in any trial doesn't change who's blamed" {
  count = each(1, 2, 3, 5, 16)
  var search = independent(count), until_fluke = each(0..12)
  bad = each(0..count)
  search.finish(items => {
    until_fluke -= 1
    until_fluke != -1 and not items[bad]
  })

  expect search.blamed() == [bad] and not search.is_hopeless()
}

test "the trial with no items has to fail twice in a row before there's no hope" {
  var search = independent(1)
  for _ in 0..3 { search.record(false) }
  expect digits(search.next()) == "0" and not search.is_hopeless()
  search.record(false)
  expect search.is_hopeless()
}

// As when a crash leaves a stale socket, which the next start trips over and removes.
test "the bad item is found though each crash spoils the start after it" {
  count = each(1..20)
  var search = independent(count), has_just_crashed = false
  bad = each(0..count)
  search.finish(items => {
    is_spoiled = has_just_crashed
    has_just_crashed = items[bad] and not is_spoiled
    not is_spoiled and not items[bad]
  })

  expect search.blamed() == [bad] and not search.is_hopeless()
}

// As when a compositor that's sent SIGTERM leaves its socket, which the next start trips over.
test "the bad item is found though each good start spoils the one after it" {
  var search = independent(8), has_just_started = false
  search.finish(items => {
    has_just_started = not has_just_started and not items[0]
    has_just_started
  })

  expect search.blamed() == [0] and digits(search.rest()) == "01111111"
}

test "an item that's blamed for spoiled starts comes back once the search sees the pattern" {
  var search = independent(5), has_just_started = false, was_wronged = false
  while search.trials.last() != Trial { items: search.rest(), has_started: true } {
    has_just_started = not has_just_started and not search.next()[4]
    search.record(has_just_started)
    was_wronged = was_wronged or search.blamed().any(item => item != 4)
    expect search.trials.size < 1000
  }

  expect was_wronged and search.blamed() == [4] and not search.is_wary
}

// README.md gives this number, so change them together.
test "if each good start spoils the next, an innocent item is withheld this often" {
  var wronged = 0
  for bad in 0..60 {
    var search = independent(60), has_just_started = false
    search.finish(items => {
      has_just_started = not has_just_started and not items[bad]
      has_just_started
    })

    expect search.blamed().has(bad)
    if search.blamed().size > 1 { wronged += 1 }
  }

  expect wronged == 18
}

test "a lucky start in any trial gets no innocent item blamed" {
  var search = independent(16), until_luck = each(0..12)
  bad = each(0..16)
  search.finish(items => {
    until_luck -= 1
    until_luck == -1 or not items[bad]
  })

  expect search.blamed().all(item => item == bad)
}

// The first item's crashes might have been the second's, so it's tried again.
test "an item that goes bad later is found too" {
  var search = independent(8)
  search.finish(items => not items[6])
  search.finish(items => not items[6] and not items[2])
  expect search.blamed() == [2, 6]
}

test "an item that's blamed after two lucky starts comes back when the bad one is found" {
  var search = independent(2)
  for has_started in [false, false, true, true, false] { search.record(has_started) }
  expect search.blamed() == [1]
  search.finish(items => not items[0])
  expect search.blamed() == [0] and digits(search.rest()) == "01"
}

test "each failure of the other items calls for one more start before a blame" {
  var search = independent(2)
  for has_started in [false, false, true, false, true] { search.record(has_started) }
  expect digits(search.next()) == "10"
  search.record(true)
  expect digits(search.next()) == "11"
}

// Of 300 users, each with one such item among 60, how many have an innocent item withheld.
fn users_wronged(crashes_in_ten: Int, logins: Int) -> Int {
  var rng = random.new(1), wronged = 0
  for user in 0..300 {
    var search = independent(60)
    bad = user % 60
    for _ in 0..logins {
      search.finish(items => not items[bad] or rng.below(10) >= crashes_in_ten)
    }

    if search.blamed().any(item => item != bad) { wronged += 1 }
  }

  wronged
}

// README.md gives these rates, so change them together.
test "an item that crashes only some of the time can get another blamed, this often" {
  set_time_limit(120s)
  expect [10, 9, 7, 5, 3].map(rate => users_wronged(rate, logins: 1)) == [0, 1, 24, 22, 10]
  expect [10, 9, 7, 5, 3].map(rate => users_wronged(rate, logins: 20)) == [0, 0, 0, 58, 144]
}

// Two failures, ten halvings, up to two starts without it, one failure with it, and the rest.
test "one bad item in 1,024 takes at most 16 trials" {
  var search = independent(1024)
  bad = each(0, 1, 511, 512, 777, 1023)
  search.finish(items => not items[bad])
  expect search.blamed() == [bad] and search.trials.size <= 16
}

data Generated { needs: List<u8>, is_bad: Bool }

fn needs_of(items: [Generated]) -> List<List<Size>> {
  var needs = List<List<Size>>()
  for at, item in items {
    needs.push(if at == 0 { [] } else { item.needs.first_items(2).map(n => Size(Int(n) % at)) })
  }

  needs
}

test "exactly the bad items and what needs them are withheld, even after a fluke" (
  saved: List<Generated>,
  fluke: u8?,
) {
  needs = needs_of(saved.first_items(20))
  var search = Search.new(needs), number = 0
  search.finish(items => {
    number += 1
    fluke.map(trial => Int(trial)) != number
      and every at in 0..items.size { not (items[at] and saved[at].is_bad) }
  })

  var expected = List<Bool>(), culprits = List<Size>()
  for at, needed in needs {
    is_reachable = needed.all(need => expected[need])
    expected.push(is_reachable and not saved[at].is_bad)
    if is_reachable and saved[at].is_bad { culprits.push(at) }
  }

  expect search.rest() == expected and search.blamed() == culprits
}

test "whatever happened before, the search ends once the compositor behaves" (
  saved: List<Generated>,
  outcomes: List<Bool>,
) {
  var search = Search.new(needs_of(saved.first_items(20)))
  for has_started in outcomes {
    if search.is_hopeless() { return }
    rest = search.rest()
    expect additions(rest, search.next()).is_empty()
    search.record(has_started)
  }

  search.finish(items => (every at in 0..items.size { not (items[at] and saved[at].is_bad) }))
}

// Each bit of `starts` says whether one selection of the four items starts.
test "the search ends whichever sets of items crash, and even if they spoil the next start" (
  starts: u16,
  spoils: Bool,
) {
  var search = independent(4), has_just_crashed = false
  search.finish(items => {
    bit = digits(items).parse_digits(2) else panic("they're binary digits")
    is_spoiled = spoils and has_just_crashed
    has_just_crashed = ((starts >> bit) & 1) == 0 and not is_spoiled
    not is_spoiled and not has_just_crashed
  })
}

// Whatever their items, trials fail at the beats of the rhythm that are true, over and over.
fn Search.finish_in_rhythm(edit self, rhythm: [Bool], bad: Int) {
  var number = -1
  @finish(max_trials: 3000, may_be_erratic: true, starts: items => {
    number += 1
    not rhythm[number % rhythm.size] and not items[bad]
  })
}

fn each_rhythm() -> List<Bool> {
  beats = each(1..=6)
  bits = each(0..(1 << beats))
  List.filled_by(beats, beat => ((bits >> beat) & 1) == 1)
}

test "the search ends in whatever rhythm the compositor fails" {
  set_time_limit(120s)
  var search = independent(4)
  search.finish_in_rhythm(each_rhythm(), bad: each(0..4))
}

test "the user gets a desktop if the compositor never fails twice in a row by itself" {
  rhythm = each_rhythm()
  if any at in 0..rhythm.size { rhythm[at] and rhythm[(at + 1) % rhythm.size] } { return }
  var search = independent(4)
  search.finish_in_rhythm(rhythm, bad: each(0..4))
  expect search.trials.last() == Trial { items: search.rest(), has_started: true }
}

test "bad logins don't add up to giving up, if each ends in a desktop" {
  var search = independent(2)
  for _ in 0..2 * max_restarts {
    var failures_left = 2
    search.finish(max_trials: 3000, starts: _ => {
      failures_left -= 1
      failures_left < 0
    })

    expect not search.has_given_up()
  }
}

test "20 bad items and one that crashes half the time aren't given up on" {
  var rng = random.new(each(0..20)), search = independent(60)
  search.finish(max_trials: 3000, starts: items => {
    (every at in 0..20 { not items[3 * at + 2] }) and (not items[1] or rng.below(2) == 0)
  })

  expect not search.has_given_up()
}

// Item 2 failed in trial 6 of 7, with items 0 and 1.
fn with_old_blame() -> Search {
  Search.new([[], [], [], [2], []], 7, [OldBlame { item: 2, number: 6, others: [0, 1] }])
}

test "an old blame keeps its item out without a trial" {
  var search = with_old_blame()
  search.finish(items => not items[2])
  expect search.trials.map(trial => digits(trial.items)) == ["11001"]
  expect search.blamed_in(2) == 6 and search.blamed_in(3) is none
}

test "an old blame is withdrawn only if another item of its trial is blamed" {
  (bad, rest) = each((1, "10111"), (4, "11000"))
  var search = with_old_blame()
  search.finish(items => not items[bad])
  expect digits(search.rest()) == rest
  expect search.blamed_in(bad) == 7 + search.trials.size - 1
}

test "an old blame is withdrawn when the same items start and fail by turns" {
  var search = with_old_blame()
  while not search.is_wary {
    search.record(
      search.trials.size >= 2 and search.trials.size % 2 == 0 and search.next() != search.rest()
    )
    expect search.trials.size < 30
  }

  expect digits(search.rest()) == "11111"
}

test "before giving up, each screen that isn't withheld is tried twice, with just what it needs" {
  blame = OldBlame { item: 4, number: 6, others: [] }
  var search = Search.new([[], [], [0], [2], [], [4], []], 7, [blame], screens: [3, 4, 5, 6])
  search.finish(_ => false)
  expect search.is_hopeless()
    and search.trials.last_items(6).map(trial => digits(trial.items))
      == ["0000000", "0000000", "1011000", "1011000", "0000001", "0000001"]
}

test "screens make no difference to a search that gets a desktop without trying them" (
  saved: List<Generated>,
  outcomes: List<Bool>,
) {
  needs = needs_of(saved.first_items(20))
  screens = List.filled_by(needs.size, at => Size(at)).filter(at => saved[at].is_bad)
  var plain = Search.new(needs), with_screens = Search.new(needs, screens: screens)
  for has_started in outcomes {
    if plain.is_hopeless() { return }
    expect with_screens.next() == plain.next() and not with_screens.is_hopeless()
    plain.record(has_started)
    with_screens.record(has_started)
  }
}

test "the search ends in whatever rhythm a compositor that needs a screen fails" {
  set_time_limit(120s)
  var search = Search.new([[], [], [], []], screens: [1, 3]), number = -1
  (rhythm, bad) = (each_rhythm(), each(0..4))
  search.finish(max_trials: 3000, may_be_erratic: true, starts: items => {
    number += 1
    not rhythm[number % rhythm.size] and not items[bad] and (items[1] or items[3])
  })
}

test "a screen is found again when an item goes bad after a desktop" {
  var search = Search.new([[], [], [], [], []], screens: [3])
  search.finish(items => items[3] and not items[4])
  search.finish(items => items[3] and not items[4] and not items[0])
  expect digits(search.rest()) == "01110" and not search.has_given_up()
}

// README.md gives this figure, so change them together.
test "one bad item in 1,024 takes at most 45 trials if the only screen is the last" {
  var search = Search.new(List.filled(1024, List<Size>()), screens: [1023])
  bad = each(0, 511, 512, 1022)
  search.finish(items => items[1023] and not items[bad])
  expect search.blamed() == [bad] and search.trials.size <= 45
}
