// The search for the items that crash the compositor. It chooses each trial from the outcomes of
// the earlier ones and from nothing else, so replaying those outcomes rebuilds it after a crash.
//
// It narrows the gap between a selection that started and one that failed, half at a time. When one
// suspect is left, it runs the others without it, and then straight away with it. So a single
// fluke, such as a power cut or a lucky start, can cost some trials but can't get an item blamed.
// Two lucky starts can, so a blame is withdrawn if one of those others turns out to be bad.
//
// A compositor may need a screen. So if it fails with no items, each screen is tried alone, and the
// first that starts is what the suspects are added to.

// How many times in a row the base has to start and then fail before the search turns wary.
const alternations = 3

// How many times the search may go back to no items, with no desktop in between. In simulation, 20
// bad items and one that crashes half the time took up to 47.
const max_restarts = 100

// For each item, the positions of those that it needs, which all come before it.
pub type Needs = List<List<Size>>
  where every at in 0..it.size {
    every need in it[at] { need < at }
  }

// For each item, whether a trial has it.
pub type Selection = List<Bool>

pub data Trial { items: Selection, has_started: Bool }

// `trial` is the position of the trial that the item failed in. The one before it started.
pub data Blame { item: Size, trial: Size }

// A blame from the search of an earlier version of the session. `item` is none while it's unusable.
// `number` is that of the trial that it failed in, and `others` are the rest of that trial's items.
pub data OldBlame { item: Size?, number: Int, others: List<Size> }

pub type Search {
  pub readonly needs: Needs,
  pub readonly screens: List<Size>,
  pub readonly trials: List<Trial> = [],
  pub readonly blames: List<Blame> = [],
  // What the searches of earlier versions left: a count of trials, and the blames that still stand.
  pub readonly old_trial_count: Size,
  pub readonly old_blames: List<OldBlame>,
  // What the suspects are added to. It has started before, unless it's empty.
  base: Selection,
  // The smallest selection that has failed since the last blame. It has all of the base.
  failing: Selection? = none,
  // Until the user has a desktop, no failure is believed unless it's repeated straight away.
  is_wary: Bool = false,
  // How many times the base has failed twice in a row since the user last had a desktop.
  restarts: Int = 0,
  // From two failures in a row with no items until the next start, the screens still to try alone.
  screens_left: List<Size>? = none,
}
  claim @base.size == @needs.size
  claim every trial in @trials { trial.items.size == @needs.size }
  claim if @failing is some(failing) { failing.size == @needs.size }
  // Every blame has its evidence: a trial started without the item, and the next one failed, though
  // that item was all that it added.
  claim every blame in @blames {
    1 <= blame.trial < @trials.size
      and is_evidence(@trials[blame.trial - 1], @trials[blame.trial], blame.item)
  }
  // Each of those two trials had been run before, with the same outcome.
  claim every blame in @blames {
    is_repeat(@trials, blame.trial - 1) and is_repeat(@trials, blame.trial)
  }
  // No item is left with the blame for a crash that another blamed item could have caused.
  claim every blame in @blames {
    every other in @blames {
      other.item == blame.item or not has_item(@trials, blame.trial, other.item)
    }
  }
  claim every blame in @old_blames {
    every other in @blames { not blame.others.has(other.item) }
  }
  // The other claims are what the proofs of those need.
  claim every blame in @blames {
    blame.item < @base.size
      and not @base[blame.item]
      and if @failing is some(failing) { not failing[blame.item] }
  }
  claim every blame in @old_blames {
    if blame.item is some(item) {
      @base.get(item) != true and if @failing is some(failing) { failing.get(item) != true }
    }
  }
  claim if @failing is some(failing) { @trials.has(Trial { items: failing, has_started: false }) }
  claim if @trials.last() is some(last) and last.has_started { last.items == @base }
  claim 0 <= @restarts <= failures(@trials)
  claim if @screens_left is some(left) {
    @failing is none
      and has_only_failed_since_empty(@trials)
      and every screen in left { @screens.has(screen) }
  }
  claim if fails_twice_empty(@trials, @trials.size - 1) { @screens_left is not none }

// Whether the trial at this position and the one before it both failed with no items.
spec fn fails_twice_empty(trials: [Trial], at: Int) -> Bool {
  1 <= at < trials.size and every each in at - 1..=at {
    not trials[each].has_started and not trials[each].items.has(true)
  }
}

spec fn has_only_failed_since_empty(trials: [Trial]) -> Bool {
  any at in 1..trials.size {
    fails_twice_empty(trials, at)
      and every later in at..trials.size { not trials[later].has_started }
  }
}

spec fn failures(trials: [Trial]) -> Int { trials.count(trial => not trial.has_started) }

spec fn has_item(trials: [Trial], at: Int, item: Int) -> Bool {
  trials.get(at) is some(trial) and trial.items.get(item) == true
}

spec fn is_repeat(trials: [Trial], at: Int) -> Bool {
  0 <= at < trials.size and any earlier in 0..at { trials[earlier] == trials[at] }
}

spec fn is_evidence(without: Trial, with_item: Trial, item: Int) -> Bool {
  without.has_started
    and not with_item.has_started
    and adds_only(without.items, with_item.items, item)
}

spec fn adds_only(before: [Bool], after: [Bool], item: Int) -> Bool {
  before.size == after.size
    and 0 <= item < after.size
    and after[item]
    and not before[item]
    and every at in 0..after.size { at == item or before[at] == after[at] }
}

spec fn has_all_needs(needs: [List<Size>], items: [Bool], at: Int) -> Bool {
  every need in needs[at] { need < items.size and items[need] }
}

pub fn Search.new(
  take needs: Needs,
  old_trial_count: Size = 0,
  take old_blames: List<OldBlame> = [],
  take screens: List<Size> = [],
) -> Search {
  claim result.needs == old needs and result.trials.is_empty() and result.blames.is_empty()
  claim result.old_blames == old old_blames

  base = List.filled(needs.size, false)
  Search { needs, screens, old_trial_count, old_blames, base }
}

// Returns the number that the user knows the trial at this position by.
pub fn Search.number_of(self, trial: Size) -> Int { @old_trial_count + trial + 1 }

// Returns the number of the trial that the item is blamed for.
pub fn Search.blamed_in(self, item: Size) -> Int? {
  if @blames.first_where(blame => blame.item == item) is some(blame) {
    return @number_of(blame.trial)
  }

  @old_blames.first_where(blame => blame.item == item)?.number
}

// Returns the wanted items, less those that would be without something that they need.
fn with_needs_met(needs: Needs, is_wanted: [Bool]) -> Selection {
  require is_wanted.size == needs.size
  claim result.size == needs.size
  claim every at in 0..needs.size {
    result[at] == (is_wanted[at] and has_all_needs(needs, result, at))
  }

  var items = List<Bool>()
  for at, needed in needs {
    items.push(is_wanted[at] and needed.all(need => items[need]))
  }

  items
}

// Returns all that the user is to get back, as far as is known.
pub fn Search.rest(self) -> Selection {
  // An item is left out if it's blamed or needs one that's left out, and for no other reason.
  claim result.size == @needs.size
  claim every at in 0..@needs.size {
    result[at]
      == (not @blames.any(blame => blame.item == at)
        and not @old_blames.any(blame => blame.item == at)
        and has_all_needs(@needs, result, at))
  }

  var is_wanted = List.filled(@needs.size, true)
  for blame in @old_blames {
    if blame.item is some(item) { is_wanted[item] = false }
  }

  for done, blame in @blames {
    invariant every at in 0..@needs.size {
      is_wanted[at]
        == (not @blames[..done].any(earlier => earlier.item == at)
          and not @old_blames.any(earlier => earlier.item == at))
    }

    is_wanted[blame.item] = false
  }

  with_needs_met(@needs, is_wanted)
}

// Returns the items to try next.
pub fn Search.next(self) -> Selection {
  // No item is restored without the items that it depends on.
  claim result.size == @needs.size
  claim every at in 0..@needs.size {
    if result[at] { has_all_needs(@needs, result, at) }
  }

  // A blamed item stays out.
  claim every blame in @blames { not result[blame.item] }
  claim every blame in @old_blames {
    if blame.item is some(item) { result.get(item) != true }
  }

  // The last suspect is only put back when the others have started twice without it.
  claim every item in 0..@needs.size {
    if @failing == result and adds_only(@base, result, item) {
      @trials.count_of(Trial { items: @base, has_started: true }) >= 2
    }
  }

  if @screens_left is some([screen, ..]) { return @alone(screen) }
  failing = @failing else return @rest()
  suspects = additions(@base, failing)
  var is_wanted = copy @base
  if suspects.size > 1 {
    // An item needs only earlier ones, so the first half can do without the second.
    for suspect in suspects[..suspects.size / 2] {
      invariant every at in 0..is_wanted.size {
        if is_wanted[at] { @base[at] or failing[at] }
      }

      is_wanted[suspect] = true
    }
  } else if @is_base_cleared() {
    is_wanted = copy failing
  }

  with_needs_met(@needs, is_wanted)
}

// Returns as much of the rest as is this item, or is needed for it.
fn Search.alone(self, item: Size) -> Selection {
  var is_wanted = @rest(), is_needed = List.filled(@needs.size, false)
  is_needed[item] = true
  for at, needed in reverse @needs {
    if is_needed[at] {
      for need in needed { is_needed[need] = true }
    } else {
      is_wanted[at] = false
    }
  }

  with_needs_met(@needs, is_wanted)
}

// Whether the base has started twice, the second time just now. Once could be luck, if a bad item
// is slow to crash or doesn't always. Each failure with none but the base's items is a sign of such
// an item, and calls for one more start, unless they come so often that starts can't catch up.
fn Search.is_base_cleared(self) -> Bool {
  last = @trials.last() else return false
  starts = @trials.count(trial => trial.has_started and trial.items == @base)
  doubts =
    @trials.count(trial => not trial.has_started and additions(@base, trial.items).is_empty())
  last.has_started and starts >= 2 + if @is_wary { 0 } else { doubts }
}

// Returns the positions of the items that are in `after` and not in `before`.
fn additions(before: [Bool], after: [Bool]) -> List<Size> {
  require before.size == after.size
  claim every at in result { at < after.size and after[at] and not before[at] }
  claim every i in 1..result.size { result[i - 1] < result[i] }

  var positions = List<Size>()
  for at in 0..after.size {
    if after[at] and not before[at] { positions.push(at) }
  }

  positions
}

// Returns the item that `after` adds to `before`, if that's their only difference.
fn only_addition(before: [Bool], after: [Bool]) -> Size? {
  claim if result is some(item) { adds_only(before, after, item) }

  if before.size != after.size { return none }
  var found: Size? = none
  for at in 0..after.size {
    invariant every earlier in 0..at { found == earlier or before[earlier] == after[earlier] }

    if before[at] == after[at] { continue }
    if before[at] or found is not none { return none }
    found = at
  }

  found
}

// Takes in the outcome of the trial that `next` chose.
pub fn Search.record(edit self, has_started: Bool) {
  // The evidence is what happened, and stays as it was.
  claim @needs == old @needs
  claim @trials == old @trials + [Trial { items: (old self).next(), has_started }]
  claim every blame in @old_blames { (old @old_blames).has(blame) }

  items = @next()
  if has_started {
    @record_start(items)
  } else if @is_down_to_screens(items) {
    @go_through_screens(items)
  } else if @culprit(items) is some(item) {
    @blame(items, item)
  } else {
    @narrow(items)
  }

  @turn_wary_if_alternating()
}

// Whether this is a selection of the search's items, with none that's blamed.
spec fn Search.may_try(self, items: [Bool]) -> Bool {
  items.size == @needs.size
    and (every blame in @blames { items.get(blame.item) != true })
    and every blame in @old_blames {
      if blame.item is some(item) { items.get(item) != true }
    }
}

// Each of the next four adds the trial of `items`, along with what follows from it.
fn Search.record_start(edit self, take items: Selection) {
  proved require @may_try(items)

  if items == @rest() {
    @is_wary = false
    @restarts = 0
  }

  if @failing == items { @failing = none }  // That was a fluke.
  @base = items
  @screens_left = none
  @trials.push(Trial { items, has_started: true })
}

fn Search.go_through_screens(edit self, take items: Selection) {
  proved require @may_try(items) and @is_down_to_screens(items)

  if edit @screens_left is some(left) {
    // Each has to fail twice, so that one fluke doesn't cost the only good screen.
    if not left.is_empty() and @trials.last()?.items == items { _ = left.remove(0) }
  } else {
    rest = @rest()
    @screens_left = @screens.filter(screen => rest[screen])
    @failing = none
    @restarts += 1  // The base is empty, and has failed twice.
  }

  @trials.push(Trial { items, has_started: false })
}

fn Search.blame(edit self, take items: Selection, item: Size) {
  proved require @may_try(items) and @culprit(items) == item
  proved require @trials.count_of(Trial { items: @base, has_started: true }) >= 2

  // This item may have caused any earlier crash that it was in.
  @blames.retain(blame => not @trials[blame.trial].items[item])
  @old_blames.retain(blame => not blame.others.has(item))
  @blames.push(Blame { item, trial: @trials.size })
  @failing = none
  @trials.push(Trial { items, has_started: false })
}

fn Search.narrow(edit self, take items: Selection) {
  proved require @may_try(items) and not @is_down_to_screens(items)

  if not @is_first_failure(items) {
    // If the base itself fails, something has changed since it started, so all of it is suspect.
    if items == @base {
      @base = List.filled(items.size, false)
      @restarts += 1
    }

    @failing = items
  }

  @trials.push(Trial { items, has_started: false })
}

// Whether only the screens are left to try, if these items fail now. That's so from the second
// failure in a row with no items, until the next start.
fn Search.is_down_to_screens(self, items: [Bool]) -> Bool {
  if @screens_left is not none { return true }
  last = @trials.last() else return false
  not last.has_started and not last.items.has(true) and not items.has(true)
}

// Each good start may have been spoiling the next, so the failures so far show nothing.
fn Search.turn_wary_if_alternating(edit self) {
  if @is_wary or @failing is none or not @is_base_alternating() { return }
  @is_wary = true
  @failing = none
  @blames.clear()
  @old_blames.clear()
}

// Whether the latest trials are all of the base, and it has started and failed by turns.
fn Search.is_base_alternating(self) -> Bool {
  latest = @trials.last_items(2 * alternations)
  latest.size == 2 * alternations
    and every at, trial in latest { trial.items == @base and trial.has_started == (at % 2 == 0) }
}

// Returns the item that's at fault if these items fail now.
fn Search.culprit(self, items: [Bool]) -> Size? {
  last = try @trials.last()
  if last.has_started and @failing == items { only_addition(last.items, items) } else { none }
}

// One failure of a session that's new isn't a crash loop yet, and one of the base doesn't undo
// what's known of it. The base often runs straight after a crash, whose leftovers may spoil the
// start.
fn Search.is_first_failure(self, items: [Bool]) -> Bool {
  last = @trials.last() else return true
  (items == @base or @is_wary) and (last.has_started or last.items != items)
}

// Whether the compositor fails with no items at all, and with each screen alone, so that
// withholding items can't help.
pub fn Search.is_hopeless(self) -> Bool {
  // One fluke can't end the search: two trials in a row have to have failed with no items, and none
  // has started since. With no screens to try, that's enough.
  claim if result { has_only_failed_since_empty(@trials) }
  claim if @screens.is_empty() and fails_twice_empty(@trials, @trials.size - 1) { result }

  @screens_left is some([])
}

// Whether items that have started go on to fail so often that the search might never end.
pub fn Search.is_erratic(self) -> Bool {
  claim if result { failures(@trials) >= 100 }

  @restarts >= max_restarts
}

pub fn Search.has_given_up(self) -> Bool { @is_hopeless() or @is_erratic() }
