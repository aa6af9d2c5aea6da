// The saved session: reading it, putting its items in dependency order, and writing out some of
// them.
import graph
import json { Json }
import ./halves
import ./outline

pub type Kind = screen | workspace | window | plugin

// `saved` is the item's JSON, just as it was read. `needs` has the position of each of `needed_ids`
// in the session's items. Ids are as `halves` spells them, so show one with `halves.quote`.
pub data Item { id: Text, kind: Kind, needed_ids: List<Text>, needs: List<Size>, saved: Text }

// An item that isn't restored, with the reason in the user's words.
pub data Withheld { name: Text, reason: Text }

pub type Session {
  // The items that can be restored. Each comes after all that it needs.
  pub readonly items: List<Item>,
  // The items that no trial can have, because they or their dependencies make no sense.
  pub readonly unusable: List<Withheld>,
  // The file's other top-level members, each as `"name":value`. They go to every trial.
  other_members: List<Text>,
}
  // An item's id and needs are the ones in its JSON, which is what the compositor gets.
  claim every item in @items { is_as_saved(item) }
  // The positions that the search goes by are those of the items with the ids that are needed.
  claim every at in 0..@items.size { points_to_needs(@items, at) }

spec fn is_as_saved(item: Item) -> Bool {
  json.means(json.unmarked(halves.spell_out(item.saved)), Header {
    id: item.id,
    kind: item.kind,
    needs: item.needed_ids,
  })
}

spec fn points_to_needs(items: [Item], at: Int) -> Bool {
  items.get(at) is some(item)
    and item.needs.size == item.needed_ids.size
    and every i, need in item.needs { need < at and items[need].id == item.needed_ids[i] }
}

// The members of an item that mean something here. The rest are the compositor's.
data Header is Json { id: Text, kind: Kind, needs: List<Text> = [] }

type Entry { header: Header, saved: Text }
  claim json.means(json.unmarked(halves.spell_out(@saved)), @header)

// A top-level member other than `items`. `value` is its JSON. If `halves` has spelled out any of
// its name, `written` is the name's JSON, so that it can be passed on untouched.
pub data Member { name: Text, value: Text, written: Text? = none }

// All that a session file has, in the file's order, whether or not its items make sense.
pub data Contents { members: List<Member>, items: List<List<u8>> }

// Fails only if the file as a whole isn't a session. One bad item mustn't cost the user the others.
pub fn parse(contents: [u8]) -> Session { contents_of(contents).session() }

// Fails as `parse` does.
pub fn contents_of(contents: [u8]) -> Contents {
  parts = outline.take_apart(contents)
  doc = read_json(parts.outline) catch e {
    _ = read_json(contents)  // This fails too, and gives a place in the user's own file.
    fail e
  }

  _ = doc.at("items").items()  // This fails if there's no such list.

  // If the name is repeated, a list that was passed over would be lost at the next save.
  var item_count = 0, members = List<Member>()
  names = outline.names_in(parts.outline)
  for at, member in doc.root().entries().list() {
    if member.name == "items" {
      item_count += member.value.items().count()
    } else {
      members.push(Member.of(names[at], member.value.raw().text()))
    }
  }

  if item_count != parts.items.size { panic("the outline has a place for each item") }
  Contents { members, items: take parts.items }
}

pub fn is_session(contents: [u8]) -> Bool {
  _ = contents_of(contents) catch _ { return false }
  true
}

fn Member.of(written: Str, value: Str) -> Member {
  name = halves.unquote(written) else panic("a name is a string")
  Member { name, value, written: if halves.is_spelled_out(name) { written } else { none } }
}

fn Member.line(self) -> Text { "{@written else json.quote(@name)}:{@value}" }

// An item that can't be known by its id is called by its place in `names`, or else by its number.
pub fn Contents.session(self, names: [Text] = []) -> Session {
  Session.of(@items, names, @members.map(member => member.line()))
}

// Returns a session file that has everything, for the user to keep. No trial is given this.
pub fn Contents.file(self) -> List<u8> {
  members = @members.map(member => "{member.line()},").join("")
  items = @items.map(item => concat(["\n  ", item])).join(",")
  concat(["\{{members}\"items\":[", items, "\n]}\n"])
}

// Returns the id that a session takes an item to have, even if the item is malformed.
pub fn id_of(item: [u8]) -> Text? {
  header = read_header(item) catch _ { return outline.id_of(item) }
  header.id
}

fn read_header(item: [u8]) -> Header { json.decode<Header>(halves.spell_out(item)) }

fn read_json(contents: [u8]) -> json.Doc {
  json.parse_with(contents, json.Options { allow_duplicates: true, keep_deeper_raw: true })
}

fn is_json(item: [u8]) -> Bool {
  item.utf8() is some(text) and json.try_decode<json.RawJson>(text) is not none
}

fn Session.of(saved_items: [List<u8>], names: [Text], take other_members: List<Text>) -> Session {
  // No item is changed or made up, and none is dropped without a word.
  claim every item in result.items { saved_items.has(item.saved.bytes) }
  claim if result.unusable.is_empty() {
    every saved in saved_items { result.items.any(item => item.saved.bytes == saved) }
  }

  var entries = List<Entry>(), ids = Set<Text>(), unusable = List<Withheld>()
  for index, bytes in saved_items {
    invariant every entry in entries { saved_items.has(entry.saved.bytes) }
    invariant if unusable.is_empty() {
      entries.size == index and every at in 0..index { entries[at].saved.bytes == saved_items[at] }
    }

    header = read_header(bytes) catch e {
      reason = if is_json(bytes) { "it can't be read: {e}" } else { "it isn't valid JSON" }
      unusable.push(Withheld { name: name_at(names, index), reason })
      if outline.id_of(bytes) is some(id) { ids.add(id) }
      continue
    }

    if ids.has(header.id) {
      reason = "an earlier item has the id {halves.quote(header.id)}"
      unusable.push(Withheld { name: name_at(names, index), reason })
    } else {
      ids.add(header.id)
      entries.push(Entry { header, saved: bytes.utf8() else panic("JSON is UTF-8") })
    }
  }

  items = in_dependency_order(entries, ids, edit unusable)
  Session { items, unusable, other_members }
}

// Keeps the saved order, which may be the windows' stacking order, except that an item is moved up
// if an earlier one needs it. The entries that have no place in such an order go to `unusable`.
// `ids` has every id in the session, including those of malformed items.
fn in_dependency_order(
  entries: [Entry],
  ids: Set<Text>,
  edit unusable: List<Withheld>,
) -> List<Item> {
  claim every item in result {
    is_as_saved(item) and entries.any(entry => entry.saved == item.saved)
  }

  claim every at in 0..result.size { points_to_needs(result, at) }
  claim if unusable.is_empty() {
    (old unusable).is_empty()
      and every entry in entries { result.any(item => item.saved == entry.saved) }
  }

  var index_of = Map<Text, Int>()
  for index, entry in entries { index_of[entry.header.id] = index }
  needs = graph.Graph.of_lists(
    entries.map(entry => entry.header.needs.filter_map(id => copy index_of.get(id)))
  )
  components = needs.strongly_connected_components()

  var items = List<Item>(), position_of = Map<Text, Size>()

  // allow(slow-guard): the list of starts is checked just once for each session.
  order = needs.postorder(List.filled_by(entries.size, index => index))
  for done, index in order {
    invariant every id, position in position_of {
      position < items.size and items[position].id == id
    }

    invariant if unusable.is_empty() {
      (old unusable).is_empty() and items.size == done and every at in 0..done {
        order[at] < entries.size and items[at].saved == entries[order[at]].saved
      }
    }

    Header { id, kind, needs: needed_ids } = entries[index].header
    if needed_ids.first_where(needed => not position_of.has(needed)) is some(absent) {
      reason = if needs.is_on_cycle(components, index) {
        "its dependencies lead back to itself"
      } else if ids.has(absent) {
        "it needs {halves.quote(absent)}, which is withheld"
      } else {
        "it needs {halves.quote(absent)}, which isn't in the session"
      }

      unusable.push(Withheld { name: name_of(kind, id), reason })
      continue
    }

    positions = needed_ids.map(needed => position_of[needed])
    position_of[id] = items.size
    items.push(Item { id, kind, needed_ids, needs: positions, saved: entries[index].saved })
  }

  items
}

fn name_of(kind: Kind, id: Str) -> Text { "{kind.name} {halves.quote(id)}" }

fn name_at(names: [Text], index: Size) -> Text {
  if names.get(index) is some(name) { name } else { "item {index + 1}" }
}

pub fn Item.name(self) -> Text { name_of(@kind, @id) }

pub fn Session.item_count(self) -> Int { @items.size + @unusable.size }

pub fn Session.needs(self) -> List<List<Size>> {
  claim @has_needs(result)

  @items.map(item => copy item.needs)
}

// Returns the positions of the screens.
pub fn Session.screens(self) -> List<Size> {
  var positions = List<Size>()
  for position, item in @items {
    if item.kind is :screen { positions.push(position) }
  }

  positions
}

pub spec fn Session.has_needs(self, needs: [List<Size>]) -> Bool {
  needs.size == @items.size and every at, item in @items { needs[at] == item.needs }
}

// The items that a selection stands for, in order.
pub spec fn chosen(items: [Item], is_chosen: [Bool]) -> [Item] {
  last = items.last() else return []
  at = items.size - 1
  chosen(items[..at], is_chosen) + if is_chosen.get(at) == true { [last] } else { [] }
}

// Whether each item comes after items with all the ids that it needs.
pub spec fn is_self_contained(items: [Item]) -> Bool {
  every at, item in items {
    every id in item.needed_ids { items[..at].any(earlier => earlier.id == id) }
  }
}

pub spec fn Session.ids_are(self, is_chosen: [Bool], ids: [Text]) -> Bool {
  ids == chosen(@items, is_chosen).map(item => item.id)
}

pub fn Session.ids_of(self, is_chosen: [Bool]) -> List<Text> {
  require is_chosen.size == @items.size
  claim result.size == is_chosen.count(is_in => is_in)
  claim @ids_are(is_chosen, result)

  var ids = List<Text>()
  for position, item in @items {
    if is_chosen[position] { ids.push(item.id) }
  }

  ids
}

// Returns a session file that has only the chosen items.
pub fn Session.with_only(self, is_chosen: [Bool]) -> Text {
  require is_chosen.size == @items.size

  // No file is made in which an item lacks one that it needs.
  proved require is_self_contained(chosen(@items, is_chosen))
  claim result == file_of(@other_members, chosen(@items, is_chosen))

  var lines = List<Text>()
  for position, item in @items {
    invariant lines.map(line => line.bytes)
      == chosen(@items[..position], is_chosen).map(each => line_of(each))

    if is_chosen[position] { lines.push("\n  {item.saved}") }
  }

  members = @other_members + ["\"items\":[{lines.join(",")}\n]"]
  "\{{members.join(",")}}\n"
}

spec fn line_of(item: Item) -> [u8] { "\n  ".bytes + item.saved.bytes }

// One JSON object, with the other members and then a list of just these items.
spec fn file_of(other_members: [Text], items: [Item]) -> [u8] {
  list = "\"items\":[".bytes + items.map(item => line_of(item)).join(",") + "\n]".bytes
  "\{".bytes + (other_members.map(member => member.bytes) + [list]).join(",") + "}\n".bytes
}

// What the search keeps to by position is what `with_only` asks for by id.
pub proof fn needs_carry_over(saved: Session, is_chosen: [Bool], count: Int) {
  require is_chosen.size == saved.items.size, 0 <= count <= is_chosen.size
  require every at, item in saved.items {
    if is_chosen[at] {
      every need in item.needs { is_chosen.get(need) == true }
    }
  }

  claim is_self_contained(chosen(saved.items[..count], is_chosen))
  claim every at in 0..count {
    if is_chosen[at] { chosen(saved.items[..count], is_chosen).has(saved.items[at]) }
  }

  if count > 0 { needs_carry_over(saved, is_chosen, count - 1) }
}
