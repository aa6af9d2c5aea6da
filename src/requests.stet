// What the user asks of the restorer. They ask from inside the desktop, whose run has the lock, so
// each request is left as a file for a run to find.
import ./home { Home }
import ./journal { Digest, digest_of }

// Asks the next run to forget the blame, and try everything again.
pub fn ask_retry(folder: Home) { folder.save("retry", []) }

pub fn is_retry_asked(folder: Home) -> Bool { folder.read("retry") is not none }

// Says that the saved session, as it is now, is the user's own edit and isn't to be undone.
pub fn accept(folder: Home, contents: [u8]) { folder.save("accepted", digest_of(contents)) }

pub fn is_accepted(folder: Home, digest: Digest) -> Bool {
  folder.read("accepted") is some(accepted) and accepted == digest.bytes
}

// Called once a run has begun a new search, which meets both requests.
pub fn clear(folder: Home) {
  folder.remove("retry")
  folder.remove("accepted")
}
