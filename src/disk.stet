// Takes the snapshot of the real tree.
import file_details
import io
import system
import ./letter_case { case_key }
import ./plan { Reference }
import ./tree { Id, Kind, Tree }
import ./walk { Landings, Walk }

// The names in a folder outside the asset folder, under their case keys.
type Listing { by_key: Map<Text, List<Text>> }

// What the disk has been asked so far, outside the asset folder.
type Asked { listings: Map<Id, Listing> = Map(), names: Set<(Id, Text)> = Set() }

// Reads every name below the asset folder. The names come from listings, and not from opening
// paths, so the answer is the same on a disk that ignores case.
pub fn read_tree(assets: Path) -> Tree {
  top = io.Folder.open_to_read(assets)
  var tree = Tree.new(as_on_disk(io.real_path(assets)))
  var unread: List<(Id, Text)> = [(tree.top, "")]
  while unread.pop() is some((folder, path)) {
    for entry in top.list(path) {
      below = if path == "" { entry.name } else { "{path}/{entry.name}" }
      kind = kind_of(entry.stat, () => file_details.link_target_in(top, below))
      id = tree.add(folder, entry.name, kind)
      if kind is :folder { unread.push((id, below)) }
    }
  }

  tree
}

// On a disk that ignores case, a real path can come back in the spelling that it was opened by.
fn as_on_disk(real_path: Str) -> Text {
  var path = "/"
  for name in walk.names_in(real_path) {
    spellings = Listing.read(path).spellings(name)
    path.add(if spellings is [only] { "{only}/" } else { "{name}/" })
  }

  path
}

// A path can go through a folder that this user may not list, so that's no failure.
fn Listing.read(folder: Str) -> Listing {
  names = io.list_names(system.any_path(folder)) catch io.Error { reason: :denied | :invalid, .. } {
    []
  }

  Listing { by_key: names.group_by(name => case_key(name)) }
}

// Returns the folder's own spellings of `name`. If it lists none, the name is still worth trying.
fn Listing.spellings(self, name: Str) -> List<Text> { @by_key.get(case_key(name)) else [name] }

// Adds what the references and links go through outside the asset folder. A path can come back in
// from there, and a rename mustn't break it.
pub fn read_surroundings(edit tree: Tree, references: [Reference]) {
  var asked = Asked {}
  loop {
    size_before = tree.entries.size
    links = walk.landings(tree, :any_case)
    for link in copy tree.links {
      while look_up(edit tree, edit asked, walk.follow_link(tree, links, link, :any_case)) {}
    }

    for reference in references { explore(edit tree, edit asked, links, reference.path) }

    // With new entries, the links may lead further.
    if tree.entries.size > size_before { continue }

    // Only now is it sure which lines find nothing as they're written. To try any other with
    // slashes could turn up a link that no reference uses, and that would hold up renames.
    for reference in references {
      if plan.with_slashes(reference.path) is some(path)
          and walk.follow(tree, links, tree.top, reference.path, :any_case).routes.is_empty() {
        explore(edit tree, edit asked, links, path)
      }
    }

    if tree.entries.size == size_before { return }
  }
}

fn explore(edit tree: Tree, edit asked: Asked, links: Landings, path: Str) {
  while look_up(edit tree, edit asked, walk.follow(tree, links, tree.top, path, :any_case)) {}
}

// Asks the disk for the names that a walk looked for outside, and returns whether any is new.
fn look_up(edit tree: Tree, edit asked: Asked, walked: Walk) -> Bool {
  size_before = tree.entries.size
  for (folder, name) in walked.outside {
    if asked.names.has((folder, name)) { continue }
    asked.names.add((folder, name))

    // A disk that ignores case finds a name in any spelling, so only a listing tells which it has.
    listing = asked.listings.get_or_insert_by(folder, () => Listing.read(tree.path(folder)))
    for spelling in listing.spellings(name) {
      if kind_at("{tree.path(folder)}/{spelling}") is some(kind) {
        _ = tree.add(folder, spelling, kind)
      }
    }
  }

  tree.entries.size > size_before
}

// Linux would refuse a path that's denied or invalid, so such a reference doesn't work.
pub fn kind_at(location: Str) -> Kind? {
  path = system.any_path(location)
  {
    stat = try io.stat_no_follow(path)
    kind_of(stat, () => file_details.link_target(path))
  } catch io.Error { reason: :denied | :invalid, .. } {
    return none
  }
}

// A pipe, a socket or a device counts as a file, and is never opened.
fn kind_of(stat: io.Stat, read_link: fn() -> List<u8> fails io.Error) -> Kind {
  match stat.kind {
    :folder => :folder
    :link => :link(system.decode_file_name(read_link()))
    else => :file
  }
}
