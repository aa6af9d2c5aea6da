// The last session that unloop read or wrote in session.json, to put back if that file is damaged.
import ./copies
import ./home { Home }
import ./journal { Journal }
import ./layout
import ./requests
import ./saves
import ./session

// `contents` is what's in session.json now. It's passed over if it isn't a session.
pub fn remember(folder: Home, contents: [u8]) {
  if folder.read(layout.known) != contents and session.is_session(contents) {
    folder.save(layout.known, contents)
  }
}

pub fn last(folder: Home, notes: Journal?) -> List<u8>? {
  if folder.read(layout.known) is some(kept) and session.is_session(kept) { return kept }
  last_by_notes(folder, try notes)
}

// Earlier releases didn't keep the file, but their notes show which version they left in place.
fn last_by_notes(folder: Home, notes: Journal) -> List<u8>? {
  digest = requests.accepted(folder) else notes.session
  if digest == notes.session
      and home.read_carried(folder.top) is none
      and notes.attempts.last() is some(attempt)
      and saves.whole_save(folder, attempt) is some(save) {
    return save
  }

  copies.read_copy_or_spare(folder, digest)
}
