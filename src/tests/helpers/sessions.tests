// Sessions for the restorer's tests.
import json

pub const full_session = """
  \{"items": [
    \{"id": "left", "kind": "screen"},
    \{"id": "mail", "kind": "workspace", "needs": ["left"]},
    \{"id": "blur", "kind": "plugin"},
    \{"id": "inbox", "kind": "window", "needs": ["mail"]},
    \{"id": "clock", "kind": "window", "needs": ["mail", "blur"]}
  ]}
  """

pub type Id = left | mail | blur | inbox | clock

pub const newer_session = `{"items":[{"id":"right","kind":"screen"}]}`

// Each word is the id of a window, or else a kind and an id, such as screen:left.
pub fn session_with(words: Str) -> Text {
  items = words.words().map(word => match word.cut(':') {
    (kind, some(id)) => json.object().put("id", id).put("kind", kind).finish()
    (id, none) => json.object().put("id", id).put("kind", "window").finish()
  })

  "\{\"items\":[{items.join(",")}]}"
}

pub fn with_count(contents: Str, count: Int) -> Text {
  items = contents.cut_text(`"items"`).1 else panic("a session has items")
  "\{\"starts\":{count},\"items\"{items}"
}

pub table Damage | text: Str {
  emptied        | ""
  cut_short      | `{"items":[{"id":"cut`
  no_items       | `{"zoom":1}`
  zeroed         | "\0\0\0\0"
}

// A window with mark 0 crashes the compositor.
pub type Mark = Int where 0 <= it <= 2

pub data Window { id: Id, mark: Mark }

pub const bad_mark = `"mark":0`

pub fn with_id(items: [Window], id: Id) -> Window? { copy items.first_where(item => item.id == id) }

pub fn without_repeats(items: [Window]) -> List<Window> {
  var firsts = List<Window>()
  for item in items {
    if with_id(firsts, item.id) is none { firsts.push(item) }
  }

  firsts
}

pub fn file_with(items: [Window]) -> Text {
  lines = items.map(item => "\{\"id\":\"{item.id.name}\",\"kind\":\"window\",\"mark\":{item.mark}}")
  "\{\"items\":[{lines.join(",")}]}"
}
