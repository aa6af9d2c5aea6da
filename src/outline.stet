// Finds a session's items by their quotes and brackets alone, so that damage inside one can't spoil
// the rest. Whether anything is valid is left to the JSON parser.
import ./halves

// `outline` is the file with {} in place of each item.
pub data Parts { outline: List<u8>, items: List<List<u8>> }

// If the outline is a session, the items are those of its `items` lists, in order.
pub fn take_apart(file: [u8]) -> Parts {
  var outline = List<u8>(), items = List<List<u8>>(), done: Size = 0
  for list in values_named(file, "items") {
    if file[list.start] != '[' { continue }
    for piece in pieces_in(file, list.start) {
      if separators.has(file[piece.start]) { continue }
      outline.extend(file[done..piece.start])
      outline.extend("\{}")
      items.push(piece.of(file))
      done = piece.end
    }
  }

  outline.extend(file[done..])
  Parts { outline, items }
}

// An item that's otherwise malformed may still have an id, which others need. Returns it if the
// item has just one, and that's a valid string.
pub fn id_of(item: [u8]) -> Text? {
  if item.first() != '{' { return none }
  [id] = values_named(item, "id") else return none

  // In "a"b"c", the quotes may be part of the id.
  if item.get(id.end) is some(next) and not word_ends.has(next) { return none }
  id.string(item)
}

// Returns the names of a valid object's own members, as they're written.
pub fn names_in(object: [u8]) -> List<Text> {
  pieces = pieces_in(object, object.find('{') else return [])
  var names = List<Text>()
  for at in 1..pieces.size {
    if pieces[at].of(object) == ":" { names.push(pieces[at - 1].of(object).utf8_lossy()) }
  }

  names
}

// Returns the bytes less their spacing outside strings. A space stays between two words, since
// taking that one out can mend an item.
pub fn without_spacing(bytes: [u8]) -> List<u8> {
  var kept = List<u8>(), start = bytes.skip(0, blanks)
  while start < bytes.size {
    end = if bytes[start] is '[' | ']' | '{' | '}' { start + 1 } else { end_of(bytes, start) }
    if kept.last() is some(last) and not word_ends.has(last) and not word_ends.has(bytes[start]) {
      kept.push(' ')
    }

    kept.extend(bytes[start..end])
    start = bytes.skip(end, blanks)
  }

  kept
}

// A string, a pair of brackets with all that's between them, a separator, or a word such as NaN.
data Piece { start: Size, end: Size }

const blanks = ascii_set(" \t\r\n")
const separators = ascii_set(",:")
const word_ends = ascii_set(" \t\r\n,:\"[]\{}")

fn Piece.of(self, bytes: [u8]) -> [u8] {
  from bytes

  bytes[@start..@end]
}

fn Piece.string(self, bytes: [u8]) -> Text? { halves.unquote(@of(bytes)) }

// Returns the values of the outermost object's own members that have this name.
fn values_named(bytes: [u8], name: Str) -> List<Piece> {
  pieces = pieces_in(bytes, bytes.find('{') else return [])
  var values = List<Piece>()
  for at in 2..pieces.size {
    if pieces[at - 1].of(bytes) == ":" and pieces[at - 2].string(bytes) == name {
      values.push(pieces[at])
    }
  }

  values
}

// Returns the pieces that are directly inside the bracket at `opening`.
fn pieces_in(bytes: [u8], opening: Size) -> List<Piece> {
  var pieces = List<Piece>(), start = bytes.skip(opening + 1, blanks)
  while start < bytes.size and bytes[start] is not ']' | '}' {
    end = end_of(bytes, start)
    pieces.push(Piece { start, end })
    start = bytes.skip(end, blanks)
  }

  pieces
}

// Returns where the piece that begins at `start` ends. One that never closes has all the rest.
fn end_of(bytes: [u8], start: Size) -> Size {
  if separators.has(bytes[start]) { return start + 1 }
  if bytes[start] is not '"' | '[' | '{' {
    return start + (bytes[start..].find_in(word_ends) else return bytes.size)
  }

  var depth = 0, is_quoted = false, is_escaped = false
  for at in start..bytes.size {
    match bytes[at] {
      _ if is_escaped => is_escaped = false
      '"' => is_quoted = not is_quoted
      '\\' if is_quoted => is_escaped = true
      '[' | '{' if not is_quoted => depth += 1
      ']' | '}' if not is_quoted => depth -= 1
      else => {}
    }

    if depth == 0 and not is_quoted { return at + 1 }
  }

  bytes.size
}
