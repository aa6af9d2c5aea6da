// What the user is told.
import io
import printf
import ./carried { Changes }
import ./halves
import ./history { History }
import ./journal { Journal }
import ./search { Search }
import ./session { Session, Withheld }

pub fn say(message: Str) {
  io.print_error("unloop: {printf.replace_control_chars(message)}")
}

// Returns every item that isn't among the rest, with the reason.
fn withheld(saved: Session, found: Search) -> List<Withheld> {
  claim every at, item in saved.items {
    found.rest().get(at) == true or result.any(entry => entry.name == item.name())
  }

  claim every entry in saved.unusable { result.has(entry) }

  // It lists nothing else.
  claim result.size
    == found.rest()[..saved.items.size].count(is_in => not is_in) + saved.unusable.size

  rest = found.rest()
  var list = List<Withheld>()
  for position, item in saved.items {
    invariant every at in 0..position {
      rest.get(at) == true or list.any(entry => entry.name == saved.items[at].name())
    }

    invariant position <= rest.size and list.size == rest[..position].count(is_in => not is_in)

    if rest[position] { continue }
    reason = if found.blamed_in(position) is some(number) {
      "trial {number} failed with it, and trial {number - 1} started without it"
    } else {
      absent = item.needs.first_where(need => not rest[need]) else panic("nothing else withholds")
      "it needs {halves.quote(saved.items[absent].id)}, which is withheld"
    }

    list.push(Withheld { name: item.name(), reason })
  }

  list + saved.unusable
}

// Lists what's withheld, a line for each item. It's empty if nothing is.
pub fn withheld_list(saved: Session, found: Search) -> Text {
  var text = ""
  for item in withheld(saved, found) {
    text.add(printf.replace_control_chars("withheld {item.name}: {item.reason}"))
    text.push('\n')
  }

  text
}

pub fn trial_title(number: Int, given: Int, total: Int) -> Text {
  "trial {number}, with {given.with_commas()} of {total.with_noun("item", "items")},"
}

// Lists the trials of this session, and what they've shown.
pub fn status(saved: Session, notes: Journal, past: History) -> Text {
  found =
    notes.replay(saved, past) else return "the notes are damaged, so the search will start over\n"
  trials = past.trials_with(notes, saved)
  var text = if trials.is_empty() { "no trials of this session yet\n" } else { "" }
  var number = 1
  for trial in trials {
    title = trial_title(number, trial.given, trial.total)
    outcome = trial.outcome?.describe() else "is under way, or unloop died during it"
    text.add("{title} {printf.replace_control_chars(outcome)}\n")
    if trial.outcome?.has_started() is not none { number += 1 }
  }

  if found.is_hopeless() { return "{text}{hopeless}\n" }
  if found.is_erratic() { return "{text}{erratic}\n" }
  text + withheld_list(saved, found)
}

pub fn carried_over(changes: Changes) -> Text {
  "carried over: {changes.added} added, {changes.altered} altered, {changes.removed} removed\n"
}

pub const hopeless = "the compositor fails even with no items, so none is to blame"
pub const erratic = "the compositor keeps failing with items that have started, so none is to blame"
