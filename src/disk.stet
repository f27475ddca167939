// Takes the snapshot of the real tree.
import file_details
import io
import system
import ./plan { Reference }
import ./tree { Id, Kind, Tree }
import ./walk { Walk }

// Reads every name below the asset folder. The names come from listings, and not from opening
// paths, so the answer is the same on a disk that ignores case.
pub fn read_tree(assets: Path) -> Tree {
  top = io.Folder.open_to_read(assets)
  var tree = Tree.new(io.real_path(assets))
  var unread: List<(Id, Text)> = [(tree.top, "")]
  while unread.pop() is some((folder, path)) {
    for entry in top.list(path) {
      below = if path == "" { entry.name } else { "{path}/{entry.name}" }
      kind = kind_of(entry.stat, () => file_details.link_target_in(top, below))
      id = tree.add(folder, entry.name, kind)
      if kind is :folder { unread.push((id, below)) }
    }
  }

  tree
}

// Adds what the references and links go through outside the asset folder. A path can come back in
// from there, and a rename mustn't break it.
pub fn read_surroundings(edit tree: Tree, references: [Reference]) {
  var tried = Set<(Id, Text)>()
  loop {
    size_before = tree.entries.size
    links = walk.landings(tree, :any_case)
    for link in copy tree.links {
      while look_up(edit tree, edit tried, walk.follow_link(tree, links, link, :any_case)) {}
    }

    for reference in references {
      while look_up(
        edit tree,
        edit tried,
        walk.follow(tree, links, tree.top, reference.path, :any_case),
      ) {}
    }

    // With new entries, the links may lead further.
    if tree.entries.size == size_before { return }
  }
}

// Asks the disk for the names at which a walk stopped, and returns whether it found any. This
// lists no folder, so it needs no more permission than opening the path would.
fn look_up(edit tree: Tree, edit tried: Set<(Id, Text)>, stopped: Walk) -> Bool {
  size_before = tree.entries.size
  for (folder, name) in stopped.unknown {
    if tried.has((folder, name)) { continue }
    tried.add((folder, name))

    // Linux would refuse a path that's denied or invalid, so such a reference doesn't work.
    path = system.any_path("{tree.path(folder)}/{name}")
    found = io.stat_no_follow(path) catch io.Error { reason: :denied | :invalid, .. } { none }
    if found is some(stat) {
      _ = tree.add(folder, name, kind_of(stat, () => file_details.link_target(path)))
    }
  }

  tree.entries.size > size_before
}

// A pipe, a socket or a device counts as a file, and is never opened.
fn kind_of(stat: io.Stat, read_link: fn() -> List<u8> fails io.Error) -> Kind {
  match stat.kind {
    :folder => :folder
    :link => :link(system.decode_file_name(read_link()))
    else => :file
  }
}
