const two_windows = `{"items":[{"id":"a","kind":"window"},{"id":"b","kind":"window"}]}`

// The notes of a search in which b is the bad item.
const notes = """
  \{"session":"1234"}
  \{"trial":\{"items":["a","b"],"is_whole":true,"is_final":true,"digest":"12"}}
  \{"outcome":\{"failed":"crash"}}
  \{"trial":\{"items":["a","b"],"is_whole":true,"is_final":true,"digest":"12"}}
  \{"outcome":"terminated"}
  \{"trial":\{"items":["a","b"],"is_whole":true,"is_final":true,"digest":"12"}}
  \{"outcome":\{"failed":"crash"}}
  \{"trial":\{"items":["a"],"is_whole":false,"is_final":false,"digest":"34"}}
  \{"outcome":"started"}
  \{"trial":\{"items":["a"],"is_whole":false,"is_final":false,"digest":"34"}}
  \{"outcome":"started"}
  \{"trial":\{"items":["a","b"],"is_whole":true,"is_final":true,"digest":"12"}}
  \{"outcome":\{"failed":"crash"}}

  """

fn blamed_by(contents: [u8]) -> List<Size>? {
  journal = try parse(contents)
  resumed = try journal.replay(session.parse(two_windows))
  resumed.blames.map(blame => blame.item)
}

test "replaying the notes finds the blame again" { expect blamed_by(notes) == some([1]) }

test "every note is one line, and reads back" (plan: Plan, note: Note) {
  var expected = Journal { session: "1234", attempts: [Attempt { plan }] }
  text = Note.session("1234").line() + Note.trial(plan).line() + note.line()
  expected.add(note)
  expect note.line().count("\n") == 1 and parse(text) == expected
}

test "a line that was cut short is passed over" {
  torn = notes.replace(`{"outcome":"started"}`, "\{\"outcome\":\"sta\n\{\"outcome\":\"started\"}")
  expect blamed_by(torn) == some([1])
}

test "notes of other trials than the search asks for aren't used" {
  expect blamed_by(notes.replace(`["a"]`, `["b"]`)) is none
  expect blamed_by(notes.replace(`{"session":"1234"}`, "")) is none
}

test "damaged notes never blame the wrong item" (position: u16, new_byte: u8?) {
  var damaged = copy notes.bytes
  index = Int(position) % damaged.size
  if new_byte is some(byte) { damaged[index] = byte } else { damaged.truncate(index) }
  if blamed_by(damaged) is some(blamed) { expect blamed.all(item => item == 1) }
}
