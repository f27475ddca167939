// Takes the snapshot of the real tree.
import io
import ./tree { Id, Tree }

// Reads every name below the asset folder. The names come from listings, and not from opening
// paths, so the answer is the same on a disk that ignores case.
pub fn read_tree(assets: Path) -> Tree {
  top = io.Folder.open_to_read(assets)
  var tree = Tree.new(io.real_path(assets))
  var unread: List<(Id, Text)> = [(tree.top, "")]
  while unread.pop() is some((folder, path)) {
    for entry in top.list(path) {
      is_folder = entry.stat.kind is :folder
      id = tree.add(folder, entry.name, if is_folder { :folder } else { :file })
      if is_folder { unread.push((id, tree.path(id))) }
    }
  }

  tree
}
