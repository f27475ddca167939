// What a path means. The claims about plans rest on these definitions, so they share no code with
// the program: they have no index, no table of links, and no choice among routes.
import ./tree { Entry, Id, is_link, root }

// An entry that a path has led to, and how many links were followed on the way.
pub spec data Place { at: Id, links: Int }

// The entry that Linux opens for `path`, starting in the folder `from`. This leaves out
// permissions, and the limits on a name's and a path's length.
pub spec fn opens(entries: [Entry], from: Id, path: [u8]) -> Id? {
  arrive(entries, start_of(from, path), path.parts('/'), 40)?.at
}

// Follows a path's parts as Linux does. `depth` limits how deeply links nest, which ends the
// recursion. A depth of 40 refuses nothing that the limit of 40 links in all would allow.
pub spec fn arrive(entries: [Entry], start: Id, parts: [[u8]], depth: Int) -> Place? {
  decreases (max(depth, 0), parts.size)
  claim if result is some(place) { 0 <= place.links <= 40 }

  part = parts.last() else return Place { at: start, links: 0 }
  here = try arrive(entries, start, parts[..parts.size - 1], depth)
  if not is_folder(entries, here.at) { return none }
  if not is_name(part) {
    return Place { at: moved(entries, here.at, part), links: here.links }
  }

  id = try child(entries, here.at, part)
  if not is_link(entries, id) { return Place { at: id, links: here.links } }
  there = try through(entries, id, depth)
  if here.links + there.links > 40 { return none }
  Place { at: there.at, links: here.links + there.links }
}

// Where Linux follows a link to.
pub spec fn through(entries: [Entry], link: Id, depth: Int) -> Place? {
  decreases (max(depth, 0), 0)
  claim if result is some(place) { 1 <= place.links <= 41 }

  if depth <= 0 { return none }
  path = target_of(entries, link)
  there = try arrive(entries, start_of(parent_of(entries, link), path), path.parts('/'), depth - 1)
  Place { at: there.at, links: there.links + 1 }
}

pub spec fn child(entries: [Entry], folder: Id, name: [u8]) -> Id? {
  at = try entries.find_where(entry => entry.parent == folder and entry.name == name)
  if at < 1 << 32 { Id(at) } else { none }
}

pub spec fn start_of(from: Id, path: [u8]) -> Id {
  if path.starts_with("/") { root } else { from }
}

pub spec fn is_name(part: [u8]) -> Bool { part != "" and part != "." and part != ".." }

// Where a part that isn't a name leads from a folder.
pub spec fn moved(entries: [Entry], folder: Id, part: [u8]) -> Id {
  if part == ".." { parent_of(entries, folder) } else { folder }
}

pub spec fn is_folder(entries: [Entry], id: Id) -> Bool {
  Int(id) < entries.size and entries[Int(id)].kind is :folder
}

pub spec fn parent_of(entries: [Entry], id: Id) -> Id {
  if Int(id) < entries.size { entries[Int(id)].parent } else { root }
}

pub spec fn target_of(entries: [Entry], id: Id) -> [u8] {
  if Int(id) < entries.size and entries[Int(id)].kind is :link(target) { target } else { "" }
}
