// The last session that worked: the one that the latest desktop began with. Once a save has taken
// its place, it's held here until there's another desktop. It only becomes a lasting copy if
// something goes wrong, since one for each login would fill the disk.
import ./carrying
import ./copies
import ./home { Home }
import ./journal { Journal }
import ./layout
import ./report { say }

// Holds the session that the notes are of. If that's gone, this is a repeat after a crash, and it's
// held already.
pub fn hold(folder: Home, notes: Journal) {
  claim if succeeds {
    Home.save returned _ or last carrying.tried_file returned none
  }

  claim before Home.save(_, name, contents) {
    last carrying.tried_file returned some(file) and name == layout.fallback and contents == file
  }

  if carrying.tried_file(folder, notes) is some(file) { folder.save(layout.fallback, file) }
}

// Keeps the session that's held, if any, as a copy, and says where.
pub fn keep(folder: Home) {
  file = folder.read(layout.fallback) else return
  say("the session that your last desktop began with is kept as {copies.keep(folder, file)}")
}

pub fn release(folder: Home) { folder.remove(layout.fallback) }
