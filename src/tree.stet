// A snapshot of the asset folder, which can look a name up exactly or with its case ignored.
import unicode

pub type Id = index of Tree.entries

pub const root = Id(0)  // the folder /, which is its own parent

pub type Kind = file | folder | link(target: Text)

pub data Entry {
  name: Text,
  parent: Id,
  kind: Kind,
  is_asset: Bool,  // Only what's below the asset folder is the plan's to change.
}

// The entries start at /, so that absolute paths and `..` mean what they do to Linux. A folder
// always comes before what's in it.
pub type Tree {
  pub readonly entries: List<Entry>,
  pub readonly links: List<Id> = [],
  pub readonly top: Id,  // the asset folder
  by_key: Map<(Id, Text), List<Id>> = Map(),
}

// Two names have the same key if they differ only in case.
pub fn case_key(name: Str) -> Text {
  if name.is_ascii() { name.lower_ascii() } else { unicode.fold_simple(name) }
}

// Makes an empty asset folder at `location`, which is an absolute path with no links in it.
pub fn Tree.new(location: Str) -> Tree {
  root_entry = Entry { name: "", parent: root, kind: :folder, is_asset: false }
  var tree = Tree { entries: [root_entry], top: root }
  for name in location.split('/') {
    if name != "" {
      tree.top = tree.insert(tree.top, name, :folder, is_asset: false)
    }
  }

  tree
}

pub fn Tree.add(edit self, folder: Id, name: Str, take kind: Kind) -> Id {
  @insert(folder, name, kind, @holds_assets(folder))
}

fn Tree.insert(edit self, parent: Id, name: Str, take kind: Kind, is_asset: Bool) -> Id {
  id = Id(@entries.size)
  if kind is :link(_) { @links.push(id) }
  @entries.push(Entry { name, parent, kind, is_asset })
  @by_key.get_or_insert((parent, case_key(name)), []).push(id)
  id
}

pub fn Tree.change_case(edit self, id: Id, name: Str) {
  require @entries[id].is_asset and case_key(name) == case_key(@entries[id].name)

  @entries[id].name = name
}

pub fn Tree.target(self, link: Id) -> Str {
  :link(target) = @entries[link].kind else panic("only a link has a target")
  target
}

pub fn Tree.retarget(edit self, link: Id, target: Str) {
  require @entries[link].is_asset and @entries[link].kind is :link(_)

  @entries[link].kind = :link(target)
}

pub fn Tree.holds_assets(self, folder: Id) -> Bool { folder == @top or @entries[folder].is_asset }

// Returns the entries of `folder` that have this name when case is ignored.
pub fn Tree.find_any_case(self, folder: Id, name: Str) -> [Id] {
  @by_key.get((folder, case_key(name))) else []
}

pub fn Tree.find(self, folder: Id, name: Str) -> Id? {
  @find_any_case(folder, name).first_where(id => @entries[id].name == name)
}

// Returns the entry itself and its twins.
pub fn Tree.namesakes(self, id: Id) -> [Id] {
  @find_any_case(@entries[id].parent, @entries[id].name)
}

// Returns an asset's path from the asset folder, and any other entry's from /.
pub fn Tree.path(self, id: Id) -> Text {
  if @entries[id].is_asset { @path_below(@top, id) } else { "/" + @path_below(root, id) }
}

fn Tree.path_below(self, folder: Id, id: Id) -> Text {
  var names = List<Str>(), at = id
  while at != folder {
    names.push(@entries[at].name)
    at = @entries[at].parent
  }

  names.reversed().join("/")
}
