// The carried session: session.json with the changes that can't be written to it yet. They come
// from the saves of desktops that had items withheld, and from forgetting items.
import ./outline { without_spacing }
import ./session { Contents, Member, Session }

// `origin` is the item's position in session.json, or none if it came from a save.
pub data Item { saved: List<u8>, origin: Size? }

pub data Carried {
  // The version of session.json that the changes were made to.
  base: Contents,
  members: List<Member>,
  items: List<Item>,
}
  where every item in items {
    if item.origin is some(at) { at < base.items.size }
  }

// Returns session.json as it is before anything has been carried.
pub fn Carried.of(file: [u8]) -> Carried {
  base = session.contents_of(file)
  items = List.filled_by(base.items.size, at => Item { saved: base.items[at], origin: at })
  Carried { base, members: base.members, items }
}

pub fn Carried.contents(self) -> Contents {
  Contents { members: @members, items: @items.map(item => copy item.saved) }
}

pub fn Carried.session(self) -> Session {
  var names = List<Text>()
  for at, item in @items {
    names.push(if item.origin is some(was) { "item {was + 1}" } else { "carried item {at + 1}" })
  }

  @contents().session(names)
}

pub fn Carried.count_from_saves(self) -> Int { @items.count(item => item.origin is none) }

// Returns each item's id, if it's the first to have it.
fn own_ids(items: [List<u8>]) -> List<Text?> {
  claim result.size == items.size
  claim every at, item in items {
    result[at] == if is_repeat(items, at) { none } else { session.id_of(item) }
  }

  var ids = List<Text?>(), seen = Set<Text>()
  for done, item in items {
    invariant every id: Text {
      seen.has(id) == any at in 0..done { session.id_of(items[at]) == id }
    }

    invariant ids.size == done and every at in 0..done {
      ids[at] == if is_repeat(items, at) { none } else { session.id_of(items[at]) }
    }

    if session.id_of(item) is some(id) and not seen.has(id) {
      seen.add(id)
      ids.push(id)
    } else {
      ids.push(none)
    }
  }

  ids
}

spec fn is_repeat(items: [List<u8>], at: Int) -> Bool {
  items.get(at) is some(item)
    and any earlier in 0..at { session.id_of(items[earlier]) == session.id_of(item) }
}

// A withheld item whose id a save has given to a new one.
pub data Replaced { id: Text, saved: List<u8> }

// Takes in what a desktop saved. `given` has the ids of the items that it was started with.
pub fn Carried.merge_save(edit self, given: Set<Text>, save: Contents) -> List<Replaced> {
  // The save comes first, as it is.
  claim @members == save.members and @base == old @base
  claim @items.size >= save.items.size
    and every at, saved in save.items { @items[at].saved == saved }

  // No item is lost or altered, unless it was the one that the desktop was given for its id, or the
  // save has a new one with its id. Then it's handed back.
  claim every at, item in old @items {
    @items.has(item)
      or (session.id_of(item.saved) is some(id)
        and not is_repeat((old @items).map(each => each.saved), at)
        and (given.has(id) or result.has(Replaced { id, saved: item.saved })))
  }

  claim every item in result { save.items.any(saved => session.id_of(saved) == item.id) }

  saved_ids = Set.of(save.items.filter_map(item => session.id_of(item)))
  ids = own_ids(@contents().items)
  var items = save.items.map(saved => Item { saved, origin: none }), replaced = List<Replaced>()
  for at, item in @items {
    invariant every earlier in 0..at {
      items.has(@items[earlier])
        or (ids[earlier] is some(id)
          and (given.has(id) or replaced.has(Replaced { id, saved: @items[earlier].saved })))
    }

    match ids[at] {
      some(id) if given.has(id) => {}  // It's as the save has it, or else it was closed.
      some(id) if saved_ids.has(id) => replaced.push(Replaced { id, saved: item.saved })
      else => items.push(item)
    }
  }

  @members = save.members
  @items = items
  replaced
}

// Removes every item that has one of these ids, even a repeat or a damaged one, and returns them.
pub fn Carried.take_out(edit self, ids: Set<Text>) -> Contents {
  claim @members == old @members and @base == old @base
  claim @items == (old @items).filter(item => not is_named_in(ids, item.saved))

  // No item is lost or altered: it's still there, or else it was named and is handed back.
  claim every item in old @items {
    @items.has(item) or (is_named_in(ids, item.saved) and result.items.has(item.saved))
  }

  var kept = List<Item>(), taken = List<List<u8>>()
  for item in @items {
    is_named = session.id_of(item.saved) is some(id) and ids.has(id)
    if is_named { taken.push(item.saved) } else { kept.push(item) }
  }

  @items = kept
  Contents { members: [], items: taken }
}

pub spec fn is_named_in(ids: Set<Text>, item: [u8]) -> Bool {
  session.id_of(item) is some(id) and ids.has(id)
}

// What an item is matched by, between versions: its own id, or else its bytes, with a count of the
// earlier items that have the same.
type Key = id(Text) | bytes(List<u8>, Int)

fn keys_of(items: [List<u8>]) -> List<Key> {
  var keys = List<Key>(), seen = Map<List<u8>, Int>()
  for at, own_id in own_ids(items) {
    if own_id is some(id) {
      keys.push(:id(id))
    } else {
      bytes = without_spacing(items[at])
      edit count = seen.get_or_insert(bytes, 0)
      keys.push(:bytes(bytes, count))
      count += 1
    }
  }

  keys
}

fn positions_of(keys: [Key]) -> Map<Key, Size> {
  var positions = Map<Key, Size>()
  for at, key in keys { positions[key] = at }
  positions
}

fn is_alike(a: [u8], b: [u8]) -> Bool { a == b or without_spacing(a) == without_spacing(b) }

// Returns the key that each item is matched by in an edit. One from session.json goes by its key
// there, since a save may have closed the item that it repeated, or added a twin. No other item
// then has that key.
fn Carried.keys_for_edit(self, base_keys: [Key]) -> List<Key?> {
  taken = Set.of(@items.filter_map(item => copy base_keys[try item.origin]))
  var keys = List<Key?>()
  for at, key in keys_of(@contents().items) {
    keys.push(match @items[at].origin {
      some(origin) => base_keys[origin]
      none => if taken.has(key) { none } else { key }
    })
  }

  keys
}

// Takes in a new version of session.json. What it adds, alters or removes is as it has it, and the
// rest stays as carried.
pub fn Carried.merge_edit(edit self, take edited: Contents) {
  (base_keys, edited_keys) = (keys_of(@base.items), keys_of(edited.items))
  (in_base, in_edit) = (positions_of(base_keys), positions_of(edited_keys))
  var items = List<Item>(), placed = Set<Size>()
  for at, item_key in @keys_for_edit(base_keys) {
    item = @items[at]
    key = item_key else {
      items.push(item)
      continue
    }

    match (copy in_base.get(key), copy in_edit.get(key)) {
      (none, none) => items.push(item)
      (some(_), none) | (none, some(_)) => {}  // It's removed, or it's added below.
      (some(was), some(now)) => {
        placed.add(now)
        items.push(
          if is_alike(@base.items[was], edited.items[now]) {
            Item { ..item, origin: item.origin.map(_ => now) }
          } else {
            Item { saved: edited.items[now], origin: now }
          }
        )
      }
    }
  }

  for now, saved in edited.items {
    is_untouched = in_base.get(edited_keys[now]) is some(was) and is_alike(@base.items[was], saved)
    if not is_untouched and not placed.has(now) { items.push(Item { saved, origin: now }) }
  }

  members = members_after_edit(@members, @base.members, edited.members)
  self = Carried { base: edited, members, items }
}

// The members that share a name are matched as one.
fn members_after_edit(members: [Member], base: [Member], edited: [Member]) -> List<Member> {
  (was, now) = (values_by_name(base), values_by_name(edited))
  changed = Set.of((was.keys() + now.keys()).filter(name => was.get(name) != now.get(name)))
  var unplaced = edited.group_by(member => member.name)
  unplaced.retain((name, _) => changed.has(name))

  var merged = List<Member>()
  for member in members {
    if not changed.has(member.name) {
      merged.push(member)
    } else if edit unplaced.get(member.name) is some(group) {
      merged.append(replace(edit group, []))
    }
  }

  merged + unplaced.values().join([])
}

fn values_by_name(members: [Member]) -> Map<Text, List<List<u8>>> {
  var values = Map<Text, List<List<u8>>>()
  for member in members {
    values.get_or_insert(member.name, []).push(without_spacing(member.value))
  }

  values
}

pub data Changes { added: Int, altered: Int, removed: Int }

// Compares the items with those of session.json.
pub fn Carried.changes(self) -> Changes {
  in_base = positions_of(keys_of(@base.items))
  var matched = 0, altered = 0
  for at, key in keys_of(@contents().items) {
    was = in_base.get(key) else continue
    matched += 1
    if not is_alike(@base.items[was], @items[at].saved) { altered += 1 }
  }

  Changes { added: @items.size - matched, altered, removed: @base.items.size - matched }
}
