// Small trees for the tests.
import ./tree { Kind, Tree }

// Makes the asset folder /game/assets from paths such as "art/hero.png", or "art/" for a folder.
pub fn tree_of(paths: [Str]) -> Tree {
  var tree = Tree.new("/game/assets")
  for path in paths {
    names = path.split('/').list()
    var folder = tree.top
    for at, name in names {
      if name == "" { continue }
      kind: Kind = if at == names.size - 1 { :file } else { :folder }
      folder = tree.find(folder, name) else tree.add(folder, name, kind)
    }
  }

  tree
}
