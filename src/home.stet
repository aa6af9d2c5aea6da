// The folder that has the saved session, and this program's own folder inside it.
import io
import unix { FileInfo }
import ./journal { Journal, Note }
import ./layout
import ./links
import ./report { say }

// Before the first logout there's no file, which is the same as having saved nothing.
const no_session = `{"items":[]}`

// A mistyped folder is reported, and not created or taken for an empty one.
fn check_exists(top: Path) { _ = io.Folder.open_to_read(top) }

pub data LinksOut {}

pub fn read_session(top: Path) -> List<u8> {
  check_exists(top)
  if links.leads_out(top, "session.json") { fail LinksOut {} }
  io.read("{top}/session.json") catch io.Error { reason: :missing, .. } { copy no_session.bytes }
}

// Whether unloop has been used here, and may replace session.json.
pub fn can_put_back(top: Path) -> Bool {
  io.exists("{top}/unloop") and not is_read_only(top) and not is_read_only("{top}/session.json")
}

fn is_read_only(path: Path) -> Bool {
  FileInfo.check_access(path, :write) is :failed(:denied | :read_only)
}

// These two don't need unloop/ to be made first. They spell out their names from `layout`, since a
// name that's filled in to a path is taken for data, and has stricter rules about links.
pub fn read_journal(top: Path) -> Journal? {
  journal.parse(io.read("{top}/unloop/journal") catch io.Error { reason: :missing, .. } { [] })
}

pub fn read_carried(top: Path) -> List<u8>? {
  some(io.read("{top}/unloop/carried")) catch io.Error { reason: :missing, .. } { none }
}

// Each run begins by finishing the last one's work, so a failure that will only happen again has to
// be got past, or it would stop every later login. The others are left for the next run to retry.
pub fn is_lasting(failure: io.Error) -> Bool {
  failure.reason is not :full | :too_many | :canceled | :changed | :other
}

pub type Home {
  pub readonly top: Path,
  // Whatever is written through this handle stays inside unloop/, away from the saved session.
  own: io.Folder,
  own_path: Text,
}

pub fn Home.open(top: Path) -> Home {
  check_exists(top)

  // A session has the titles of the user's windows, so others shouldn't read the copies.
  own: Path = "{top}/unloop"
  io.make_private_folders(own)
  Home { top, own: io.Folder.open_to_edit(own), own_path: io.real_path(own) }
}

// The system releases the lock however its holders end, so it's never left stale.
pub fn Home.lock(self, name: Str, wait: Duration) -> io.Lock {
  io.lock("{@top}/unloop/{name}", wait)
}

// Returns the absolute path of one of this program's files.
pub fn Home.path_of(self, name: Str) -> Text { "{@own_path}/{name}" }

pub fn Home.read(self, name: Str) -> List<u8>? {
  claim if succeeds and result is some(contents) {
    last io.Folder.read(_, path, _) returned found and path == name and found == contents
  }

  some(@own.read(name)) catch io.Error { reason: :missing, .. } { none }
}

// Each of the writes below has reached the disk when it returns.
pub fn Home.replace_session(self, contents: [u8]) {
  claim before io.save(_, data, durable) { data == contents and durable }
  claim if succeeds { io.save returned _ }
  claim never uses files except [io.save]

  io.save("{@top}/session.json", contents)
}

// Returns whether session.json was replaced. It may be read-only, or a mount of its own.
pub fn Home.try_to_replace_session(self, contents: [u8]) -> Bool {
  @replace_session(contents) catch e {
    if not is_lasting(e) { fail e }
    say("session.json can't be replaced: {e}")
    return false
  }

  true
}

pub fn Home.save(self, name: Str, contents: [u8]) {
  claim if succeeds {
    any io.Folder.save(_, path, data, _, durable) returned _ {
      path == name and data == contents and durable
    }
  }

  @own.save(name, contents)
}

// For a file that the compositor wrote, perhaps by a rename.
pub fn Home.sync(self, name: Str) {
  @own.sync(name)
  @own.sync()
}

pub fn Home.rename(self, name: Str, new_name: Str) { @own.rename(name, new_name) }

pub fn Home.remove(self, name: Str) { @own.remove_tree(name) }

pub fn Home.add_note(self, note: Note) {
  claim if succeeds {
    any io.Folder.append_lines(_, path, lines, _) returned _ {
      path == "journal" and journal.is_line_of(lines, note)
    }
  }

  @own.append_lines(layout.notes, note.line())
}

// Replaces the notes on disk with these, which have no trials yet.
pub fn Home.start_journal(self, notes: Journal) {
  proved require notes.attempts.is_empty()

  var lines = Note.session(notes.session).line()
  if notes.carried_version is some(version) { lines.add(Note.carried(version).line()) }
  @save(layout.notes, lines)
}
