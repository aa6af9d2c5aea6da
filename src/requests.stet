// What the user asks of the restorer. They ask from inside the desktop, whose run has the lock, so
// each request is left as a file for a run to find.
import io
import json
import ./home { Home }
import ./journal { Digest, digest_of }
import ./layout

// Asks the next run to forget the blame, and try everything again.
pub fn ask_retry(folder: Home) { folder.save(layout.retry, []) }

pub fn is_retry_asked(folder: Home) -> Bool { folder.read(layout.retry) is not none }

// Asks the next run to give up the carried session, if it finds one, and cancels the forgets so
// far. Only the file's name matters, so a rename does both, and a power cut can't leave just one
// done.
pub fn ask_revert(folder: Home) {
  _lock = lock_forgets(folder)
  if folder.read(layout.forget) is none {
    folder.save(layout.revert, [])
  } else {
    folder.rename(layout.forget, layout.revert)
  }
}

pub fn is_revert_asked(folder: Home) -> Bool { folder.read(layout.revert) is not none }

// Asks the next run to take out the items with this id.
pub fn ask_forget(folder: Home, id: Str) {
  _lock = lock_forgets(folder)
  var ids = ids_to_forget(folder)
  ids.add(id)
  folder.save(layout.forget, ids.map(each => "{json.quote(each)}\n").join(""))
}

// Whoever changes the list of ids holds this, from reading it onward. No one does during a trial.
pub fn lock_forgets(folder: Home) -> io.Lock { folder.lock(layout.forget_lock, forever) }

// Each id has a line of its own, so damage to one doesn't cost the others.
pub fn ids_to_forget(folder: Home) -> Set<Text> {
  lines = folder.read(layout.forget) else return Set()
  Set.of(lines.split('\n').filter_map(line => json.unquote(try line.utf8())))
}

// Says that the saved session, as it is now, is the user's own edit and isn't to be undone.
pub fn accept(folder: Home, contents: [u8]) { folder.save(layout.accepted, digest_of(contents)) }

// Returns the digest of the version that the user last accepted.
pub fn accepted(folder: Home) -> Digest? { (try folder.read(layout.accepted)).into_text() }

// Called once a run has begun a new search.
pub fn clear_retry(folder: Home) { folder.remove(layout.retry) }

// Called once a run has nothing left to revert.
pub fn clear_revert(folder: Home) { folder.remove(layout.revert) }

// Called once a run's session has no item with any of those ids.
pub fn clear_forgets(folder: Home) { folder.remove(layout.forget) }

// Called before a run reads the session, which is then the user's own, whatever it has.
pub fn clear_accepted(folder: Home) { folder.remove(layout.accepted) }
