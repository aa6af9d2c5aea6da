// An item is written here as its id and a mark, such as a1. With the mark ! it isn't valid JSON,
// and with the id _ it has none.
fn item_of(word: Str) -> Text {
  id = if word.starts_with("_") { "" } else { "\"id\":\"{word[..1]}\"," }
  "\{{id}\"kind\":\"window\",\"mark\":{word[1..]}}"
}

fn file_of(words: Str, members: Str = "") -> Text {
  "\{{members}\"items\":[{words.words().map(word => item_of(word)).join(",")}]}"
}

fn Carried.has_just(self, words: Str, members: Str = "") -> Bool {
  @contents() == session.contents_of(file_of(words, members))
}

// Returns the ids of the items that were replaced.
fn Carried.save(edit self, given: Str, words: Str, members: Str = "") -> List<Text> {
  ids = Set.of(given.words().map(id => copy id))
  @take_save(ids, session.contents_of(file_of(words, members))).map(item => item.id)
}

fn Carried.unusable(self) -> List<Text> { @session().unusable.map(item => item.name) }

test "a save's members and items come first, and then what was withheld, in its old order" {
  var carried = Carried.of(file_of("w1 a1 _! b1 x!", `"zoom":1,"theme":2,`))
  expect carried.save("a b", "c1 a2", `"zoom":3,`) == []
  expect carried.has_just("c1 a2 w1 _! x!", `"zoom":3,`)
}

test "a new item replaces a withheld one with its id, even if either is invalid" {
  (was, now) = (each("w1", "w!"), each("w1", "w2", "w!"))
  var carried = Carried.of(file_of("{was} a1 x1"))
  expect carried.save("a", "a1 {now}") == ["w"] and carried.has_just("a1 {now} x1")
}

test "a withheld repeat isn't replaced, by the first item with its id or by a new one" {
  var carried = Carried.of(file_of("a1 a2 w1 w2"))
  expect carried.save("a", "a3 w3") == ["w"] and carried.has_just("a3 w3 a2 w2")
}

test "an item from session.json keeps its number, and one from a save goes by its place" {
  var carried = Carried.of(file_of("_! a1 a2"))
  _ = carried.save("a", "b1 a1 _!")
  expect carried.unusable() == ["carried item 3", "item 1", "item 3"]
  _ = carried.save("a b", "a1")
  expect carried.unusable() == ["carried item 2", "item 1", "item 3"]
}

test "what needs a closed item is withheld for needing one that isn't in the session" {
  var carried =
    Carried.of(`{"items":[{"id":"s","kind":"screen"},{"id":"w","kind":"window","needs":["s"]}]}`)
  _ = carried.save("s", "")
  expect carried.session().unusable.map(item => item.reason)
    == [`it needs "s", which isn't in the session`]
}

test "a copy reads back as the carried session, whatever its items are" {
  file = concat([`{"a\"":[1, 2],"items":[NaN,7,"`, [0xe9], `",{"at":[1}}],"items":[{}],"b":null}`])
  contents = Carried.of(each(file[..], `{"items":[]}`.bytes)).contents()
  expect session.contents_of(contents.file()) == contents
}
