// Keeps what would otherwise be lost, and finds a version of session.json again by its digest.
import ./home { Home }
import ./journal { Digest, digest_of }
import ./layout

// Keeps any bytes for good, such as a session, a damaged file or a few items, and returns the
// copy's path. Keeping the same bytes again makes no second copy.
pub fn keep(folder: Home, contents: [u8]) -> Text {
  name = layout.copy_of(digest_of(contents))
  folder.save(name, contents)
  folder.path_of(name)
}

// Each of these returns none if the version is missing or damaged.
pub fn read(folder: Home, digest: Digest) -> List<u8>? {
  read_checked(folder, layout.copy_of(digest), digest)
}

pub fn read_spare(folder: Home, digest: Digest) -> List<u8>? {
  read_checked(folder, layout.spare, digest)
}

pub fn read_copy_or_spare(folder: Home, digest: Digest) -> List<u8>? {
  read(folder, digest) else read_spare(folder, digest)
}

fn read_checked(folder: Home, name: Str, digest: Digest) -> List<u8>? {
  contents = try folder.read(name)
  if digest_of(contents) == digest { contents } else { none }
}
