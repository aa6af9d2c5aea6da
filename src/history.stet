// What the searches of earlier versions of the session showed. A save moves the items about, so
// their trials can't be replayed, and blame is handed on by id.
import ./journal { Journal, Outcome }
import ./search { OldBlame, Search }
import ./session { Session }

// A trial, as it's listed: it had `given` of the `total` items in the session of its day.
pub data Tried { given: Size, total: Int, outcome: Outcome? }

// The item failed in the trial with this number, whose other items had started without it.
pub data Blamed { id: Text, number: Int, others: List<Text> }

pub data History { trials: List<Tried> = [], blames: List<Blamed> = [] }

// Begins the search of the present version.
pub fn History.search(self, saved: Session) -> Search {
  claim saved.has_needs(result.needs) and result.trials.is_empty()

  var position_of = Map<Text, Size>()
  if not @blames.is_empty() {
    for position, item in saved.items { position_of[item.id] = position }
  }

  old_blames = @blames.map(blamed => OldBlame {
    item: copy position_of.get(blamed.id),
    number: blamed.number,
    others: blamed.others.filter_map(id => copy position_of.get(id)),
  })

  count = @trials.count(trial => trial.outcome?.has_started() is not none)
  Search.new(saved.needs(), count, old_blames, saved.screens())
}

// Returns all the trials so far, given the notes of the present version.
pub fn History.trials_with(self, notes: Journal, saved: Session) -> List<Tried> {
  @trials + notes.attempts.map(attempt => Tried {
    given: attempt.plan.items.size,
    total: saved.item_count(),
    outcome: attempt.outcome,
  })
}

// Adds what the present version's search has shown, for the next version to begin with. If the
// notes are damaged, the search starts over.
pub fn History.add(edit self, notes: Journal, saved: Session) {
  // No blame is handed on but one that was there, or that the notes' own search found.
  claim every blamed in @blames {
    (old @blames).has(blamed)
      or (last Journal.replay returned some(found)
        and found.blames.any(blame => saved.items.get(blame.item)?.id == blamed.id))
  }

  found = notes.replay(saved, self) else {
    self = History {}
    return
  }

  @blames.retain(blamed => found.old_blames.any(blame => blame.number == blamed.number))
  fresh = found.blames.map(blame => Blamed {
    id: saved.items[blame.item].id,
    number: found.number_of(blame.trial),
    others: saved.ids_of(found.trials[blame.trial - 1].items),
  })

  @blames.append(fresh)
  @trials = @trials_with(notes, saved)
}

// Leaves no trace of these items in the blame, so that a new one with such an id is like any other.
pub fn History.take_out(edit self, ids: Set<Text>) {
  @blames.retain(blamed => not ids.has(blamed.id))
  for edit blamed in @blames { blamed.others.retain(id => not ids.has(id)) }
}
