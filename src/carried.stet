// The carried session: what the user has made of their session while items were withheld from it.
import ./session { Contents, Member, Session }

// `origin` is the item's position in session.json, or none if it came from a save.
pub data Item { saved: List<u8>, origin: Size? }

pub data Carried {
  // The version of session.json that the changes were made to.
  base: Contents,
  members: List<Member>,
  items: List<Item>,
}

// Returns session.json as it is before anything has been carried.
pub fn Carried.of(file: [u8]) -> Carried {
  base = session.contents_of(file)
  items = List.filled_by(base.items.size, at => Item { saved: base.items[at], origin: at })
  Carried { base, members: base.members, items }
}

pub fn Carried.contents(self) -> Contents {
  Contents { members: @members, items: @items.map(item => copy item.saved) }
}

pub fn Carried.session(self) -> Session {
  var names = List<Text>()
  for at, item in @items {
    names.push(if item.origin is some(was) { "item {was + 1}" } else { "carried item {at + 1}" })
  }

  @contents().session(names)
}

// Returns each item's id, if it's the first to have it.
fn own_ids(items: [List<u8>]) -> List<Text?> {
  var ids = List<Text?>(), seen = Set<Text>()
  for item in items {
    if session.id_of(item) is some(id) and not seen.has(id) {
      seen.add(id)
      ids.push(id)
    } else {
      ids.push(none)
    }
  }

  ids
}

// A withheld item whose id a save has given to a new one.
pub data Replaced { id: Text, saved: List<u8> }

// Takes in what a desktop saved. `given` has the ids of the items that it was started with.
pub fn Carried.take_save(edit self, given: Set<Text>, save: Contents) -> List<Replaced> {
  saved_ids = Set.of(save.items.filter_map(item => session.id_of(item)))
  ids = own_ids(@contents().items)
  var items = save.items.map(saved => Item { saved, origin: none }), replaced = List<Replaced>()
  for at, item in @items {
    match ids[at] {
      some(id) if given.has(id) => {}  // It's as the save has it, or else it was closed.
      some(id) if saved_ids.has(id) => replaced.push(Replaced { id, saved: item.saved })
      else => items.push(item)
    }
  }

  @members = save.members
  @items = items
  replaced
}
