// What a path means. The claims about plans rest on these definitions, so they share no code with
// the program: they have no index, no table of links, and no choice among routes.
import system
import ./letter_case { key_of }
import ./tree { Entry, Id, has_key, is_link, root }

// Where a path has led.
pub spec data Place {
  at: Id,
  named: List<Id>,  // the entry that each of the path's names stood for
  links: Int,       // how many links were followed on the way
}

// The entry that Linux opens for `path`, starting in the folder `from`. This leaves out
// permissions, and the limits on a name's and a path's length.
pub spec fn opens(entries: [Entry], from: Id, path: [u8]) -> Id? {
  look_up(entries, from, path)?.at
}

pub spec fn look_up(entries: [Entry], from: Id, path: [u8]) -> Place? {
  arrive(entries, start_of(from, path), path.parts('/'), 40)
}

// Follows a path's parts as Linux does. `depth` limits how deeply links nest, which ends the
// recursion. A depth of 40 refuses nothing that the limit of 40 links in all would allow.
pub spec fn arrive(entries: [Entry], start: Id, parts: [[u8]], depth: Int) -> Place? {
  decreases (max(depth, 0), parts.size)
  claim if result is some(place) { 0 <= place.links <= 40 }

  part = parts.last() else return Place { at: start, named: [], links: 0 }
  here = try arrive(entries, start, parts[..parts.size - 1], depth)
  if not is_folder(entries, here.at) { return none }
  if not is_name(part) { return Place { ..here, at: moved(entries, here.at, part) } }

  id = try child(entries, here.at, part)
  if not is_link(entries, id) { return Place { ..here, at: id, named: here.named + [id] } }
  there = try through(entries, id, depth)
  if here.links + there.links > 40 { return none }
  Place { at: there.at, named: here.named + [id], links: here.links + there.links }
}

// Where Linux follows a link to.
pub spec fn through(entries: [Entry], link: Id, depth: Int) -> Place? {
  decreases (max(depth, 0), 0)
  claim if result is some(place) { 1 <= place.links <= 41 }

  if depth <= 0 { return none }
  path = target_of(entries, link)
  there = try arrive(entries, start_of(parent_of(entries, link), path), path.parts('/'), depth - 1)
  Place { at: there.at, named: [link], links: there.links + 1 }
}

// Whether `path` can lead to the entry `to` when case is ignored.
pub spec fn could_mean(entries: [Entry], from: Id, path: [u8], to: Id) -> Bool {
  may_reach(entries, start_of(from, path), path.parts('/'), 40, to)
}

// Whether `path` leads nowhere, even when case is ignored.
pub spec fn finds_nothing(entries: [Entry], from: Id, path: [u8]) -> Bool {
  opens(entries, from, path) is none
    and every file: Id { not could_mean(entries, from, path, file) }
}

// Tries every entry that each name could stand for. Links may nest `depth` deep.
pub spec fn may_reach(entries: [Entry], start: Id, parts: [[u8]], depth: Int, to: Id) -> Bool {
  decreases (max(depth, 0), parts.size)

  part = parts.last() else return to == start
  any folder: Id {
    may_reach(entries, start, parts[..parts.size - 1], depth, folder)
      and is_folder(entries, folder)
      and if is_name(part) {
        any id: Id {
          could_stand_for(entries, folder, part, id)
            and if is_link(entries, id) { may_land(entries, id, depth, to) } else { to == id }
        }
      } else {
        to == moved(entries, folder, part)
      }
  }
}

pub spec fn may_land(entries: [Entry], link: Id, depth: Int, to: Id) -> Bool {
  decreases (max(depth, 0), 0)

  path = target_of(entries, link)
  depth > 0
    and may_reach(entries, start_of(parent_of(entries, link), path), path.parts('/'), depth - 1, to)
}

pub spec fn could_stand_for(entries: [Entry], folder: Id, name: [u8], id: Id) -> Bool {
  has_key(entries, id, folder, key_of(name))
}

// Whether `path` could go through `id` on its way, and `id` has a twin.
pub spec fn could_fork(entries: [Entry], from: Id, path: [u8], id: Id) -> Bool {
  may_fork(entries, start_of(from, path), path.parts('/'), 40, id)
}

pub spec fn may_fork(entries: [Entry], start: Id, parts: [[u8]], depth: Int, id: Id) -> Bool {
  part = parts.last() else return false
  folder = parent_of(entries, id)
  may_fork(entries, start, parts[..parts.size - 1], depth, id)
    or (may_reach(entries, start, parts[..parts.size - 1], depth, folder)
      and is_folder(entries, folder)
      and is_name(part)
      and could_stand_for(entries, folder, part, id)
      and has_twin(entries, id))
}

pub spec fn has_twin(entries: [Entry], id: Id) -> Bool {
  any twin: Id { are_twins(entries, id, twin) }
}

// Twins are entries of one folder whose names differ only in case.
pub spec fn are_twins(entries: [Entry], id: Id, twin: Id) -> Bool {
  twin != id
    and Int(id) < entries.size
    and has_key(entries, twin, parent_of(entries, id), key_of(entries[Int(id)].name))
}

pub spec fn child(entries: [Entry], folder: Id, name: [u8]) -> Id? {
  at = try entries.find_where(entry => entry.parent == folder and entry.name == name)
  if at < 1 << 32 { Id(at) } else { none }
}

pub spec fn start_of(from: Id, path: [u8]) -> Id {
  if path.starts_with("/") { root } else { from }
}

pub spec fn is_name(part: [u8]) -> Bool { part != "" and part != "." and part != ".." }

// Linux refuses to give an entry such a name.
pub spec fn is_too_long(name: Str) -> Bool { system.raw_name_bytes(name).size > 255 }

// Where a part that isn't a name leads from a folder.
pub spec fn moved(entries: [Entry], folder: Id, part: [u8]) -> Id {
  if part == ".." { parent_of(entries, folder) } else { folder }
}

pub spec fn is_folder(entries: [Entry], id: Id) -> Bool {
  Int(id) < entries.size and entries[Int(id)].kind is :folder
}

pub spec fn parent_of(entries: [Entry], id: Id) -> Id {
  if Int(id) < entries.size { entries[Int(id)].parent } else { root }
}

pub spec fn target_of(entries: [Entry], id: Id) -> [u8] {
  if Int(id) < entries.size and entries[Int(id)].kind is :link(target) { target } else { "" }
}
