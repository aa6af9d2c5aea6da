// The saved session: reading it, putting its items in dependency order, and writing out some of
// them.
import graph
import json { Json }

pub type Kind = screen | workspace | window | plugin

// `needs` has positions in the session's items. `saved` is the item's JSON, just as it was read.
pub data Item { id: Text, kind: Kind, needs: List<Size>, saved: Text }

// An item that isn't restored, with the reason in the user's words.
pub data Withheld { name: Text, reason: Text }

pub type Session {
  // The items that can be restored. Each comes after all that it needs.
  pub readonly items: List<Item>,
  // The items that no trial can have, because they or their dependencies make no sense.
  pub readonly unusable: List<Withheld>,
  // The file's other top-level members, each as `"name":value`. They go to every trial.
  other_members: List<Text>,
}

// The members of an item that mean something here. The rest are the compositor's.
data Header is Json { id: Text, kind: Kind, needs: List<Text> = [] }
data Entry { header: Header, saved: Text }

// Fails only if the file as a whole isn't a session. One bad item mustn't cost the user the others.
pub fn parse(contents: [u8]) -> Session {
  doc = json.parse_with(contents, json.Options { allow_duplicates: true, keep_deeper_raw: true })
  _ = doc.at("items").items()  // This fails if there's no such list.

  // If the name is repeated, a list that was passed over would be lost at the next save.
  var nodes = List<json.Node>(), other_members = List<Text>()
  for member in doc.root().entries() {
    if member.name == "items" {
      for node in member.value.items() { nodes.push(node) }
    } else {
      other_members.push("{json.quote(member.name)}:{member.value.raw().text()}")
    }
  }

  var entries = Map<Text, Entry>(), unusable = List<Withheld>(), number = 0
  for node in nodes {
    number += 1
    header = node.decode<Header>() catch e {
      unusable.push(Withheld { name: "item {number}", reason: "it can't be read: {e}" })
      continue
    }

    if entries.has(header.id) {
      reason = "an earlier item has the id {json.quote(header.id)}"
      unusable.push(Withheld { name: "item {number}", reason })
    } else {
      entries[header.id] = Entry { header, saved: node.raw().text() }
    }
  }

  items = in_dependency_order(entries.values(), edit unusable)
  Session { items, unusable, other_members }
}

// Keeps the saved order, which may be the windows' stacking order, except that an item is moved up
// if an earlier one needs it. The entries that have no place in such an order go to `unusable`.
fn in_dependency_order(entries: [Entry], edit unusable: List<Withheld>) -> List<Item> {
  var index_of = Map<Text, Int>()
  for index, entry in entries { index_of[entry.header.id] = index }
  needs = graph.Graph.of_lists(
    entries.map(entry => entry.header.needs.filter_map(id => copy index_of.get(id)))
  )
  components = needs.strongly_connected_components()

  var items = List<Item>(), position_of = Map<Text, Size>()

  // allow(slow-guard): the list of starts is checked just once for each session.
  for index in needs.postorder(index_of.values()) {
    Header { id, kind, needs: needed_ids } = entries[index].header
    if needed_ids.first_where(needed => not position_of.has(needed)) is some(absent) {
      reason = if needs.is_on_cycle(components, index) {
        "its dependencies lead back to itself"
      } else if index_of.has(absent) {
        "it needs {json.quote(absent)}, which is withheld"
      } else {
        "it needs {json.quote(absent)}, which isn't in the session"
      }

      unusable.push(Withheld { name: name_of(kind, id), reason })
      continue
    }

    positions = needed_ids.map(needed => position_of[needed])
    position_of[id] = items.size
    items.push(Item { id, kind, needs: positions, saved: entries[index].saved })
  }

  items
}

fn name_of(kind: Kind, id: Str) -> Text { "{kind.name} {json.quote(id)}" }

pub fn Item.name(self) -> Text { name_of(@kind, @id) }

pub fn Session.item_count(self) -> Int { @items.size + @unusable.size }

pub fn Session.needs(self) -> List<List<Size>> { @items.map(item => copy item.needs) }

pub fn Session.ids_of(self, is_chosen: [Bool]) -> List<Text> {
  require is_chosen.size == @items.size
  claim result.size == is_chosen.count(is_in => is_in)

  var ids = List<Text>()
  for position, item in @items {
    if is_chosen[position] { ids.push(item.id) }
  }

  ids
}

// Returns a session file that has only the chosen items.
pub fn Session.with_only(self, is_chosen: [Bool]) -> Text {
  require is_chosen.size == @items.size

  var lines = List<Text>()
  for position, item in @items {
    if is_chosen[position] { lines.push("\n  {item.saved}") }
  }

  members = @other_members + ["\"items\":[{lines.join(",")}\n]"]
  "\{{members.join(",")}}\n"
}
