// Small trees and lists for the tests.
import ./plan { Reference }
import ./tree { Kind, Tree }

// Makes the asset folder /game/assets from paths such as "art/hero.png", "art/" for a folder, or
// "art/latest -> hero.png" for a link.
pub fn tree_of(paths: [Str]) -> Tree {
  var tree = Tree.new("/game/assets")
  for description in paths {
    (path, target) = description.cut_text(" -> ")
    last: Kind = if target is some(text) { :link(text) } else { :file }
    names = path.split('/').list()
    var folder = tree.top
    for at, name in names {
      if name == "" { continue }
      kind: Kind = if at == names.size - 1 { last } else { :folder }
      folder = tree.find(folder, name) else tree.add(folder, name, kind)
    }
  }

  tree
}

// Makes the lines of the list "cast". A path that starts with "!" is a locked line.
pub fn references_of(paths: [Str]) -> List<Reference> {
  List.filled_by(paths.size, at => Reference {
    source: :line("cast", at + 1),
    path: paths[at].trim_prefix("!"),
    is_locked: paths[at].starts_with("!"),
  })
}
