import json

// An item is written here as its id and a mark, such as a1. With the mark ! it isn't valid JSON,
// and with the id _ it has none.
fn item_of(word: Str) -> Text {
  id = if word.starts_with("_") { "" } else { "\"id\":\"{word[..1]}\"," }
  "\{{id}\"kind\":\"window\",\"mark\":{word[1..]}}"
}

fn file_of(words: Str, members: Str = "") -> Text {
  "\{{members}\"items\":[{words.words().map(word => item_of(word)).join(",")}]}"
}

fn Carried.has_just(self, words: Str, members: Str = "") -> Bool {
  @contents() == session.contents_of(file_of(words, members))
}

// Returns the ids of the items that were replaced.
fn Carried.save(edit self, given: Str, words: Str, members: Str = "") -> List<Text> {
  ids = Set.of(given.words().map(id => copy id))
  @merge_save(ids, session.contents_of(file_of(words, members))).map(item => item.id)
}

fn Carried.unusable(self) -> List<Text> { @session().unusable.map(item => item.name) }

test "a save's members and items come first, and then what was withheld, in its old order" {
  var carried = Carried.of(file_of("w1 a1 _! b1 x!", `"zoom":1,"theme":2,`))
  expect carried.save("a b", "c1 a2", `"zoom":3,`) == []
  expect carried.has_just("c1 a2 w1 _! x!", `"zoom":3,`)
}

test "a new item replaces a withheld one with its id, even if either is invalid" {
  (was, now) = (each("w1", "w!"), each("w1", "w2", "w!"))
  var carried = Carried.of(file_of("{was} a1 x1"))
  expect carried.save("a", "a1 {now}") == ["w"] and carried.has_just("a1 {now} x1")
}

test "a withheld repeat isn't replaced, by the first item with its id or by a new one" {
  var carried = Carried.of(file_of("a1 a2 w1 w2"))
  expect carried.save("a", "a3 w3") == ["w"] and carried.has_just("a3 w3 a2 w2")
}

test "an item from session.json keeps its number, and one from a save goes by its place" {
  var carried = Carried.of(file_of("_! a1 a2"))
  _ = carried.save("a", "b1 a1 _!")
  expect carried.unusable() == ["carried item 3", "item 1", "item 3"]
  _ = carried.save("a b", "a1")
  expect carried.unusable() == ["carried item 2", "item 1", "item 3"]
}

test "what needs a closed item is withheld for needing one that isn't in the session" {
  var carried =
    Carried.of(`{"items":[{"id":"s","kind":"screen"},{"id":"w","kind":"window","needs":["s"]}]}`)
  _ = carried.save("s", "")
  expect carried.session().unusable.map(item => item.reason)
    == [`it needs "s", which isn't in the session`]
}

test "a copy reads back as the carried session, whatever its items are" {
  file = concat([`{"a\"":[1, 2],"items":[NaN,7,"`, [0xe9], `",{"at":[1}}],"items":[{}],"b":null}`])
  contents = Carried.of(each(file[..], `{"items":[]}`.bytes)).contents()
  expect session.contents_of(contents.file()) == contents
}

fn Carried.edit_to(edit self, words: Str, members: Str = "") {
  @merge_edit(session.contents_of(file_of(words, members)))
}

// The user has opened n, altered a and closed c, with w and _! withheld.
fn in_use() -> Carried {
  var carried = Carried.of(file_of("w1 a1 b1 c1 _!"))
  _ = carried.save("a b c", "n1 b1 a2")
  carried
}

test "what an edit adds, alters or removes is as it left it, and the rest stays as carried" {
  (edited, expected) = each(
    ("_! c1 b1 a1 w1", "n1 b1 a2 w1 _!"),
    ("w2 a1 b1 c1 _!", "n1 b1 a2 w2 _!"),
    ("w1 a3 b1 c1 _!", "n1 b1 a3 w1 _!"),
    ("w1 a1 b1 c2 _!", "n1 b1 a2 w1 _! c2"),
    ("b1 _!", "n1 b1 _!"),
    ("x1 w1 a1 b1 c1 _2", "n1 b1 a2 w1 x1 _2"),
    ("n2 w1 a1 b1 c1 _!", "b1 a2 w1 _! n2"),
    ("w1 w1 a1 b1 c1 _! _!", "n1 b1 a2 w1 _! w1 _!"),
    ("", "n1"),
  )
  var carried = in_use()
  carried.edit_to(edited)
  expect carried.has_just(expected)
}

test "a second edit is compared with the first, and items have their numbers in it" {
  var carried = in_use()
  carried.edit_to("w1 a3 b1 c1 _!")
  carried.edit_to("_! w1 a1 b1 c1 _2")
  expect carried.has_just("n1 b1 a1 w1 _! _2") and carried.unusable() == ["item 1", "item 6"]
}

test "spacing is an alteration only in a string, or where it splits a word" {
  (was, now, is_altered) = each(
    (`{"id":"a","at":[1,NaN]}`, "\{ \"id\" :\t\"a\",\r\n\"at\": [ 1 , NaN ] }", false),
    (`{"id":"a","title":"\\","x":1}`, `{"id":"a","title":"\\" ,"x":1}`, false),
    (`{"id":"a","x":1 2}`, `{"id":"a","x":1   2}`, false),
    (`{"id":"a","title":"\","}`, `{"id":"a","title":"\" ,"}`, true),
    (`{"id":"a","x":tr ue}`, `{"id":"a","x":true}`, true),
    (`[1,2]`, `[1, 2]`, false),
  )
  var carried = Carried.of("\{\"items\":[{was}]}")
  carried.merge_edit(session.contents_of("\{\"items\":[{now}]}"))
  expect carried.contents().items == [if is_altered { now.bytes } else { was.bytes }]
}

test "an edit of an item that was closed doesn't cost its withheld repeat" {
  var carried = Carried.of(file_of("a1 a!"))
  _ = carried.save("a", "")
  (edited, expected) = each(("a2 a!", "a! a2"), ("a1", ""), ("a!", "a!"))
  carried.edit_to(edited)
  expect carried.has_just(expected)
}

test "an edit that removes an item with no id leaves its twin from a save" {
  var carried = Carried.of(file_of("_!"))
  _ = carried.save("", "_!")
  carried.edit_to("")
  expect carried.unusable() == ["carried item 1"]
}

test "other members are matched by name" {
  (edited, expected) = each(
    (`"c":1,"b":1,"a":[ 1 ],`, `"n":2,"a":2,"b":1,`),
    (`"a":3,"b":1,"c":1,`, `"n":2,"a":3,"b":1,`),
    (`"x":3,"n":3,"b":1,"c":3,`, `"n":3,"b":1,"x":3,"c":3,`),
    (`"a":[1],"b":1,"c":1,"a":4,`, `"n":2,"a":[1],"a":4,"b":1,`),
  )
  var carried = Carried.of(file_of("", `"a":[1],"b":1,"c":1,`))
  _ = carried.save("", "", `"n":2,"a":2,"b":1,`)
  carried.edit_to("", edited)
  expect carried.has_just("", expected)
}

test "the changes are counted by matching items in the same way" {
  expect in_use().changes() == Changes { added: 1, altered: 1, removed: 1 }

  var carried = Carried.of(file_of("a1 a2 _1"))
  carried.merge_edit(session.contents_of(file_of("a1 a2 _1").replace(",", " , ")))
  expect carried.changes() == Changes { added: 0, altered: 0, removed: 0 }
  _ = carried.save("a", "_1 a1 a3")
  expect carried.changes() == Changes { added: 2, altered: 0, removed: 0 }
}

test "every item with a named id is taken out, and the rest keep their order and numbers" {
  var carried = Carried.of(file_of("a! b1 _! a1 c1 b! a1", `"zoom":1,`))
  expect carried.take_out(Set.of(["c", "a", "x"])) == session.contents_of(file_of("a! a1 c1 a1"))
  expect carried.has_just("b1 _! b!", `"zoom":1,`) and carried.unusable() == ["item 3", "item 6"]
  expect carried.changes() == Changes { added: 0, altered: 0, removed: 4 }
}

test "an item is only taken out for its own id, spelled exactly" {
  (item, is_taken) = each(
    (`{"id":"\u0061b","kind":"window"}`, true),
    (`{"id":"ab","kind":"sofa"}`, true),
    (`{"id":"Ab","kind":"window"}`, false),
    (`{"id":"ab ","kind":"window"}`, false),
    (`{"id":"a","kind":"window"}`, false),
    (`{"id":"x","kind":"window","needs":["ab"],"tab":{"id":"ab"}}`, false),
    (`{"x":NaN,"tab":{"id":"ab"}}`, false),
    (`{"id":"ab","id":"x","kind":"window"}`, false),
    (`"ab"`, false),
  )
  var carried = Carried.of("\{\"items\":[{item}]}")
  expect carried.take_out(Set.of(["ab"])).items.size == if is_taken { 1 } else { 0 }
  expect carried.items.is_empty() == is_taken
}

test "an item that was taken out only comes back with an edit that alters it" {
  var carried = Carried.of(file_of("a1 b1 a!"))
  _ = carried.take_out(Set.of(["a"]))
  (edited, expected) = each(("a1 b2 a! c1", "b2 c1"), ("a2 b1 a!", "b1 a2"))
  carried.edit_to(edited)
  expect carried.has_just(expected)
}

// Few ids and marks, so that repeats and twins are common.
type Letter = Int where 0 <= it <= 3
data Word { id: Letter, mark: Letter }

fn words_of(words: [Word]) -> Text {
  words.map(word => "{Char("_abc"[word.id])}{Char("!123"[word.mark])}").join(" ")
}

fn Carried.usable_ids(self) -> Text { @session().items.map(item => item.id).join(" ") }

test "with nothing carried, an edit leaves just its own items" (
  base: List<Word>,
  edited: List<Word>,
) {
  var carried = Carried.of(file_of(words_of(base)))
  carried.edit_to(words_of(edited))
  expect carried.contents().items.sorted() == carried.base.items.sorted()
}

test "no withheld item is lost to an edit that only adds items, or to a save of other ones" (
  base: List<Word>,
  save: List<Word>,
  added: List<Word>,
) {
  var carried = Carried.of(file_of(words_of(base)))
  withheld = carried.session().unusable.map(item => item.name)
  _ = carried.save(
    carried.usable_ids(),
    words_of(save).replace("a", "x").replace("b", "y").replace("c", "z"),
  )
  carried.edit_to(words_of(base + added))
  for at, saved in Carried.of(file_of(words_of(base))).base.items {
    if withheld.has("item {at + 1}") { expect carried.items.has(Item { saved, origin: at }) }
  }
}

test "a name that's repeated many times doesn't make an edit slow" {
  members = `"a":1,`.repeat(50_000)
  var carried = Carried.of(file_of("", members))
  carried.edit_to("a1", members)
  expect carried.has_just("a1", members)
}

// What a string is made of. `meant` tells the units apart, and `shown` is for messages. Some are
// what a reader might put in place of half a pair.
table Unit    | meant: Str | shown: Str  | written: Str | respelled: Str {
  high        | "H"        | `\ud83d`    | `\ud83d`     | `\uD83D`
  other_high  | "I"        | `\udbff`    | `\udbff`     | `\uDbFf`
  low         | "L"        | `\ude00`    | `\ude00`     | `\uDE00`
  pair        | "HL"       | "\u{1f600}" | "\u{1f600}"  | `\ud83d\uDE00`
  replacement | "R"        | "\u{fffd}"  | "\u{fffd}"   | `\ufffd`
  nul         | "N"        | `\u0000`    | `\u0000`     | `\u0000`
  backslash   | "B"        | `\\`        | `\\`         | `\u005c`
  letter      | "u"        | "u"         | "u"          | `\u0075`
  digits      | "d"        | "d83d"      | "d83d"       | `\u006483d`
}

type Units = List<Unit> where it.size <= 3

fn written(units: [Unit]) -> Text { "\"{units.map(unit => unit.written).join("")}\"" }

fn respelled(units: [Unit]) -> Text { "\"{units.map(unit => unit.respelled).join("")}\"" }

fn meant(units: [Unit]) -> Text { units.map(unit => unit.meant).join("") }

fn shown(units: [Unit]) -> Text {
  text = units.map(unit => unit.shown).join("")
  "\"{text.replace(`\ud83d\ude00`, "\u{1f600}").replace(`\udbff\ude00`, "\u{10fe00}")}\""
}

fn window_with(id: Str, rest: Str = "") -> Text { "\{\"id\":{id},\"kind\":\"window\"{rest}}" }

fn carrying(items: [Text]) -> Carried { Carried.of("\{\"items\":[{items.join(",")}]}") }

fn expect_told_apart(a: [Unit], b: [Unit]) {
  is_same = meant(a) == meant(b)
  (first, second) = (window_with(written(a)), window_with(respelled(b)))
  needy = window_with(`"needy"`, ",\"needs\":[{respelled(b)}]")
  missing = "it needs {shown(b)}, which isn't in the session"
  expect carrying([first, needy]).session().unusable.map(item => item.reason)
    == if is_same { [] } else { [missing] }

  // An item that isn't valid JSON has its id read in another way.
  for earlier in [first, window_with(written(a), `,"x":NaN`)] {
    reasons = carrying([earlier, second]).session().unusable.map(item => item.reason)
    expect reasons.has("an earlier item has the id {shown(a)}") == is_same

    var carried = carrying([earlier])
    expect carried.merge_save(Set(), carrying([second]).contents()).is_empty() != is_same
    expect carried.items.size == if is_same { 1 } else { 2 }
  }

  // An edit adds a member beside the one that was saved, unless they have one name.
  var carried = carrying([])
  _ = carried.save("", "", "{written(a)}:1,")
  carried.edit_to("", "{respelled(b)}:2,")
  file = carried.session().with_only([])
  expect carried.members.size == if is_same { 1 } else { 2 }
  expect file.contains("{respelled(b)}:2") or not json.has_lone_surrogate(respelled(b))
  expect file.contains("{respelled(b)}:2") or file.contains("{shown(b)}:2")
}

test "two strings are one id or name just when they have the same code units" (a: Units, b: Units) {
  expect_told_apart(a, b)
  expect_told_apart(a, a)
}

test "nothing that could stand in for half a pair is taken for it" {
  (a, b, c) = (each(Unit.all), each(Unit.all), each(Unit.all))
  expect_told_apart([:high], [a, b, c])
  expect_told_apart([a], [b, c])
}
