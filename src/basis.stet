// The session that a run goes by: session.json, or else the carried session that was made from it.
// `catch_up` works that out for a run, and `foresee` for the commands that only look.
import ./carried { Changes }
import ./carrying { Carrying }
import ./history { History }
import ./home { Home }
import ./journal { Journal, digest_of }
import ./put_back
import ./requests
import ./session { Contents, Session }

pub type Basis {
  pub readonly file: List<u8>,  // session.json, whether or not anything is carried
  pub readonly carrying: Carrying?,
}

// Acts on all that has happened since the latest trial was collected, but for a retry or a forget.
pub fn Basis.catch_up(folder: Home, notes: Journal?) -> Basis {
  claim if succeeds {
    last home.read_session returned file
      and file == result.file
      and last carrying.read_and_update(_, given) returned kept
      and given == file
      and identical(kept, result.carrying)
  }

  // This comes first, since the version that it puts back can depend on whether anything is
  // carried, and on the accepted edit.
  put_back.mend(folder, notes)

  // A revert comes before an edit is merged, so that its copy is the session that the user gave up.
  carrying.revert_if_asked(folder)

  // This comes before the file is read, so that an edit that's accepted after the reading counts.
  requests.clear_accepted(folder)
  file = home.read_session(folder.top)
  put_back.remember(folder, file)
  Basis { carrying: carrying.read_and_update(folder, file), file }
}

// Returns what the next run will go by, and changes nothing. It doesn't foresee the user's
// requests, or a whole desktop's save.
pub fn Basis.foresee(top: Path, notes: Journal?) -> Basis {
  file = put_back.expected_file(top, notes)
  Basis { carrying: carrying.expected_state(top, file, notes), file }
}

pub fn Basis.session(self) -> Session {
  claim if succeeds and @carrying is none {
    last session.parse(parsed) returned saved and parsed == @file and identical(saved, result)
  }

  claim if succeeds and @carrying is some(kept) {
    last carried.Carried.session(from_disk) returned saved
      and from_disk == kept.session
      and identical(saved, result)
  }

  if @carrying is some(kept) { kept.session.session() } else { session.parse(@file) }
}

pub fn Basis.contents(self) -> Contents {
  if @carrying is some(kept) { kept.session.contents() } else { session.contents_of(@file) }
}

pub fn Basis.past(self) -> History { @carrying?.past else History {} }

// Returns none if nothing is carried.
pub fn Basis.changes(self) -> Changes? { (try @carrying).session.changes() }

// Returns the notes of this session as they are before its first trial.
pub fn Basis.empty_notes(self) -> Journal {
  claim result.session == digest_of(@file) and result.attempts.is_empty()

  Journal { session: digest_of(@file), carried_version: @carrying?.version }
}

// Drops the blame and the trials that are carried, but not the changes.
pub fn Basis.drop_past(edit self, folder: Home) {
  if edit @carrying is some(kept) { kept.start_over(folder) }
}
