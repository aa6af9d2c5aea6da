// Keeps ids and names apart that differ only in half a surrogate pair, such as "caf\udce9". A Text
// can't hold a half, and the JSON reader gives U+FFFD for them all. So in an id or a name, a half
// is spelled out as NUL and four lowercase hex digits, and so is NUL itself.
//
// Any other string is just itself. That includes every command-line argument, which can't have NUL.
import json

// Rewrites JSON so that its strings read back with their halves spelled out. It's valid just when
// it was before.
pub fn spell_out(source: [u8]) -> List<u8> {
  var spelled = List<u8>(), done: Size = 0, at: Size = 0
  while at < source.size and source[at..].find('\\') is some(offset) {
    start = at + offset
    unit = unit_at(source, start) else {
      at = start + 2
      continue
    }

    at = start + escape_size
    if unit is 0xd800..=0xdbff and unit_at(source, at) is some(0xdc00..=0xdfff) {
      at += escape_size
    } else if unit is 0 | 0xd800..=0xdfff {
      spelled.extend(source[done..start])
      spelled.extend("\\u0000{unit.hex(4)}")
      done = at
    }
  }

  spelled.extend(source[done..])
  spelled
}

const escape_size = 6

// Returns the code unit of the escape at this position, if it's one such as \u00e9.
fn unit_at(source: [u8], at: Int) -> Int? {
  escape = try source.slice(at, at + escape_size)
  (try escape.strip_prefix(`\u`)).parse_digits(16)
}

// Reads one JSON string as an id or a name.
pub fn unquote(quoted: [u8]) -> Text? { json.unquote(try spell_out(quoted).utf8()) }

// Whether `spell_out` changed any of this id or name, so that `json.quote` wouldn't give it back.
pub fn is_spelled_out(name: Str) -> Bool { name.has('\0') }

// Writes an id or a name as a JSON string, with each half as a lowercase escape.
pub fn quote(id: Str) -> Text {
  parts = id.split('\0').map(part => {
    quoted = json.quote(part)
    copy quoted[1..quoted.size - 1]
  })

  "\"{parts.join(`\u`)}\""
}
