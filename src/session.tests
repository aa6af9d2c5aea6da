import json

fn window(id: Str, needs: [Text] = []) -> Text {
  json.object().put("id", id).put("kind", "window").texts("needs", needs).finish()
}

data File is json.Json { items: List<FileItem> }
data FileItem { id: Text, needs: List<Text> }

fn session_of(items: [Text]) -> Session { parse("\{\"items\":[{items.join(",")}]}") }

fn Session.ids(self) -> Text { @items.map(item => item.id).join(" ") }

fn Session.reasons(self) -> List<Text> { @unusable.map(item => "{item.name}: {item.reason}") }

test "the saved order is kept, except that what's needed comes first" {
  session = session_of([window("a", ["c"]), window("b"), window("c"), window("d", ["b", "a"])])
  expect session.ids() == "c a b d"
  expect session.items.map(item => item.needs) == [[], [0], [], [2, 1]]
}

test "what belongs to the compositor is passed on as it was written" {
  screen = `{"id": "s", "kind": "screen", "scale": 1.50, "serial": 123456789012345678901234}`
  session = parse("\{\"version\": [1, 2], \"items\": [{screen}, {window("w")}], \"focus\": null}")
  expect session.with_only([true, false])
    == "\{\"version\":[1, 2],\"focus\":null,\"items\":[\n  {screen}\n]}\n"
}

// Reads the file as a compositor would, and not by this module's parser.
test "a trial's file has just the chosen items, each after those that it needs" (
  needs: List<List<Number>>,
  wanted: List<Bool>,
) {
  var saved = List<Text>()
  for id, needed in needs { saved.push(window("{id}", needed.map(other => "{other}"))) }
  session = session_of(saved)
  var is_chosen = List<Bool>()
  for at, item in session.items {
    is_chosen.push(wanted.get(at) != false and item.needs.all(need => is_chosen[need]))
  }

  var ids = List<Text>()
  for item in json.decode<File>(session.with_only(is_chosen)).items {
    expect item.needs.all(needed => ids.has(needed))
    ids.push(item.id)
  }

  expect ids == session.ids_of(is_chosen) and ids.size == is_chosen.count(is_in => is_in)
}

test "an item's own data can be nested deeply, or repeat a name" {
  deep = "[".repeat(50_000) + "]".repeat(50_000)
  item = "\{\"id\":\"a\",\"kind\":\"plugin\",\"x\":1,\"x\":{deep}}"
  expect session_of([item]).with_only([true]).contains(item)
}

test "a missing or circular dependency costs only the items that it affects" {
  session = session_of([
    window("a", ["gone"]),
    window("b", ["a"]),
    window("c", ["d"]),
    window("d", ["c"]),
    window("e", ["e"]),
    window("f"),
  ])
  expect session.ids() == "f"
  expect session.reasons() == [
    `window "a": it needs "gone", which isn't in the session`,
    `window "b": it needs "a", which is withheld`,
    `window "d": its dependencies lead back to itself`,
    `window "c": its dependencies lead back to itself`,
    `window "e": its dependencies lead back to itself`,
  ]
}

test "a malformed or repeated item doesn't cost the others" {
  session = session_of(["7", window("a"), `{"id":"b","kind":"teapot"}`, window("a"), window("c")])
  expect session.ids() == "a c"
  expect session.unusable.map(item => item.name) == ["item 1", "item 3", "item 4"]
}

test "a malformed item still has its id, so what needs it is withheld, and the reason is true" {
  session = session_of([
    `{"id":"a","kind":"screen","needs":3}`,
    `{"id":"a","kind":"plugin"}`,
    window("b", ["a"]),
  ])
  expect session.ids() == ""
  expect session.reasons()[1..]
    == [`item 2: an earlier item has the id "a"`, `window "b": it needs "a", which is withheld`]
}

test "no item is lost from a file that has two lists of them" {
  session = parse("\{\"items\":[{window("a")}],\"items\":[{window("b", ["a"])},{window("a")}]}")
  expect session.ids() == "a b"
  expect session.reasons() == [`item 3: an earlier item has the id "a"`]
}

test "an item that gives its needs twice isn't restored by either" {
  session = session_of([
    `{"id":"a","kind":"window","needs":["gone"],"needs":[]}`,
    `{"id":"b","kind":"window","needs":[],"needs":["gone"]}`,
  ])
  expect session.items.is_empty() and session.unusable.size == 2
}

test "a file that isn't a session is refused" {
  expect parse(each("", "[]", `{}`, `{"items":3}`, `{"items":[{"id":`)) fails json.Error { .. }
  expect parse(`{"items":{"id":"a"},"items":[]}`) fails json.Error { .. }
}

type Number = Int where 0 <= it <= 6

test "an item is usable exactly when all that it needs is, and then it follows them" (
  needs: List<List<Number>>,
) {
  var saved = List<Text>()
  for id, needed in needs { saved.push(window("{id}", needed.map(other => "{other}"))) }
  session = session_of(saved)

  var usable = Set<Int>()
  for _ in needs {
    for id, needed in needs {
      if needed.all(other => usable.has(other)) { usable.add(id) }
    }
  }

  expect session.items.size == usable.size and session.unusable.size == needs.size - usable.size
  for position, item in session.items {
    id = item.id.to_int() else panic("the ids are numbers")
    expect usable.has(id) and item.saved == saved[id]
    expect item.needs.all(needed => needed < position)
    expect item.needs.map(needed => session.items[needed].id) == needs[id].map(other => "{other}")
  }
}

type SmallId = Int where 0 <= it <= 3
data Drawn { id: SmallId, needs: SmallId?, is_malformed: Bool }

test "an id means the first item that has it, well formed or not" (drawn: List<Drawn>) {
  var saved = List<Text>(), first_with = Map<Text, Text>()
  for number, item in drawn {
    kind = if item.is_malformed { "teapot" } else { "window" }
    needs: List<Text> = if item.needs is some(other) { ["{other}"] } else { [] }
    text = json.object()
      .put("id", "{item.id}")
      .put("kind", kind)
      .texts("needs", needs)
      .put("number", "{number}")
      .finish()
    if not first_with.has("{item.id}") { first_with["{item.id}"] = text }
    saved.push(text)
  }

  session = session_of(saved)
  expect session.item_count() == drawn.size
  for item in session.items { expect item.saved == first_with[item.id] }
  for id, _ in first_with {
    expect not session.reasons().any(line => line.ends_with("\"{id}\", which isn't in the session"))
  }
}

// What an item can have beside its id, kind and needs. Some look like the end of an item, or an id.
table Extra          | text: Str                  | is_valid: Bool {
  brackets_in_quotes | `"title":"say \"}], {"`    | true
  last_backslash     | `"title":"NaN \\"`         | true
  inner_id           | `"parent":{"id":"0"}`      | true
  id_as_value        | `"sort":"id"`              | true
  half_a_pair        | `"title":"\ud83d"`         | true
  nan                | `"scale":NaN`              | false
  inner_nan          | `"at":[{"id":"1"},[-nan]]` | false
  raw_tab            | "\"title\":\"a\tb\""       | false
  raw_line_break     | "\"title\":\"a\n},\n\""    | false
  unknown_escape     | `"title":"C:\dir"`         | false
  not_utf8           | `"title":"caf?"`           | false
  name_not_utf8      | `"caf?":1`                 | false
  no_value           | `"scale":`                 | false
  no_comma           | `"x":1 "y":2`              | false
  bare_backslash     | `"x":\`                    | false
  nothing            | ""                         | false
}

data Scribbled { id: SmallId, needs: SmallId?, before: List<Extra>, after: List<Extra> }

fn Scribbled.is_valid(self) -> Bool { (@before + @after).all(extra => extra.is_valid) }

fn Scribbled.text(self, gap: Str) -> Text {
  needs = if @needs is some(other) { "\"{other}\"" } else { "" }
  members = ["\"kind\":\"window\""]
    + @before.map(extra => copy extra.text)
    + ["\"id\"{gap}:{gap}\"{@id}\""]
    + @after.map(extra => copy extra.text)
    + ["\"needs\":[{needs}]"]
  "\{{gap}{members.join("{gap},{gap}")}{gap}}"
}

test "an item that isn't valid JSON costs just what a malformed one with its id does" (
  drawn: List<Scribbled>,
  is_spaced: Bool,
) {
  gap = if is_spaced { " \t\r\n" } else { "" }
  items = drawn.map(item => item.text(gap)).join("{gap},{gap}")
  file = "{gap}\{{gap}\"items\"{gap}:{gap}[{gap}{items}{gap}]{gap}}{gap}"
  session = parse(file.bytes.replace("?", [0xe9]))

  model = session_of(drawn.map(item => {
    if item.is_valid() { item.text(gap) } else { "\{\"id\":\"{item.id}\"}" }
  }))

  expect session.items == model.items and session.unusable.size == model.unusable.size
  for at, entry in model.unusable {
    reason = if entry.reason.contains("can't be read") {
      "it isn't valid JSON"
    } else {
      entry.reason
    }

    expect session.unusable[at] == Withheld { name: entry.name, reason }
  }
}

// A file in pieces, of which every other one is an item. Only the third item needs the second.
const pieces: List<Text> = [
  "\u{feff}\{\"old\":\{\"items\":[\{\"n\":1}]}, \"items\" : [\n",
  `{"id":"first","kind":"screen","at":[1.5,{"x":null}]}`,
  " , ",
  `{"title":"é \"}],\\","kind":"workspace","id":"second"}`,
  `],"note":"\"items\":[","\u0069tems":[`,
  `{"id":"third","kind":"window","needs":["second"]}`,
  ",",
  `{"id":"fourth","kind":"plugin","items":[true]}`,
  "], \"recent\":[\{\"n\":2}]}",
]

test "a stray byte in an item costs only that item and what needs it, and isn't passed on" {
  (piece, rest) = each(
    (1, "second third fourth"),
    (3, "first fourth"),
    (5, "first second fourth"),
    (7, "first second third"),
  )
  item = pieces[piece].bytes
  for at in 1..item.size {
    if item[at - 1] == '\\' { continue }
    for byte in 0..=255 {
      if `"\[]{}`.bytes.has(u8(byte)) { continue }
      damaged = concat([item[..at], [u8(byte)], item[at..]])
      session = parse(concat([pieces[..piece].join(""), damaged, pieces[piece + 1..].join("")]))
      expect session.item_count() == 4
      expect rest.words().all(id => session.items.any(kept => kept.id == id))
      expect json.find_error(session.with_only(List.filled(session.items.size, true)), false)
        is none
      if json.find_error(damaged, false) is not none {
        expect session.ids() == rest
        expect session.reasons()[0] == "item {(piece + 1) / 2}: it isn't valid JSON"
      }
    }
  }
}

test "a stray byte outside the items is refused, unless the file is still JSON" {
  piece = each(0, 2, 4, 6, 8)
  file = pieces.join("").bytes
  start = pieces[..piece].join("").size
  for at in start..=start + pieces[piece].size {
    for byte in 0..=255 {
      damaged = concat([file[..at], [u8(byte)], file[at..]])
      is_json = {
        _ = json.parse_with(damaged, json.Options { allow_duplicates: true })
        true
      } catch _ {
        false
      }

      if not is_json { expect parse(damaged) fails json.Error { .. } }
    }
  }
}

test "a file that's cut short anywhere is refused" {
  file = pieces.join("").replace("1.5", each("1.5", "NaN")).bytes
  for size in 0..file.size { expect parse(file[..size]) fails json.Error { .. } }
}

test "an invalid item has an id only if it has one of its own, and that's valid" {
  (item, has_id) = each(
    (`{"x":NaN,"\u0069d":"\u0061"}`, true),
    (`{"id":"a" "x":1}`, true),
    (`{"x":1 "id":"a"}`, true),
    (`{"x":NaN,"parent":{"id":"a"}}`, false),
    (`{"id":"a","x":NaN,"id":"a"}`, false),
    (`{"id":"a"b"c"}`, false),
    (`{"id":a}`, false),
    (`{"id":["a"],"x":NaN}`, false),
    (`[{"id":"a"},NaN]`, false),
  )
  expect session_of([item, window("a")]).ids() == if has_id { "" } else { "a" }
}

test "an invalid item may be a bare word, be nested deeply, or close a bracket with the wrong kind" {
  deep = "[".repeat(50_000) + "NaN" + "]".repeat(50_000)
  item = each("NaN", "\u{feff}7", `"\q"`, deep[..], `{"at":[1,2}}`)
  session = session_of([window("a"), item, window("b")])
  expect session.ids() == "a b" and session.reasons() == ["item 2: it isn't valid JSON"]
}

test "an item that doesn't close is refused, with the place of the damage" {
  expect session_of([
    each(`{"id":"a}`, `{"at":[1}`, `{"at":1]}`, ""),
    window("b"),
  ]) fails json.Error { .. }
  expect parse(`{"items":[{"id":"a"},{"id":"b" "kind}]}`) fails json.Error { offset: some(31), .. }
}
