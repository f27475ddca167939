// Takes the snapshot of the real tree.
import file_details
import io
import system
import ./tree { Id, Kind, Tree }

// Reads every name below the asset folder. The names come from listings, and not from opening
// paths, so the answer is the same on a disk that ignores case.
pub fn read_tree(assets: Path) -> Tree {
  top = io.Folder.open_to_read(assets)
  var tree = Tree.new(io.real_path(assets))
  var unread: List<(Id, Text)> = [(tree.top, "")]
  while unread.pop() is some((folder, path)) {
    for entry in top.list(path) {
      below = if path == "" { entry.name } else { "{path}/{entry.name}" }
      kind = kind_of(entry.stat, () => file_details.link_target_in(top, below))
      id = tree.add(folder, entry.name, kind)
      if kind is :folder { unread.push((id, below)) }
    }
  }

  tree
}

// A pipe, a socket or a device counts as a file, and is never opened.
fn kind_of(stat: io.Stat, read_link: fn() -> List<u8> fails io.Error) -> Kind {
  match stat.kind {
    :folder => :folder
    :link => :link(system.decode_file_name(read_link()))
    else => :file
  }
}
