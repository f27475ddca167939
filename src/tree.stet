// A snapshot of the asset folder, which can look a name up exactly or with its case ignored.
import ./letter_case { case_key, key_of }

pub type Id = index of Tree.entries

pub const root = Id(0)  // the folder /, which is its own parent

pub type Kind = file | folder | link(target: Text)

pub data Entry {
  name: Text,
  parent: Id,
  kind: Kind,
  is_asset: Bool,  // Only what's below the asset folder is the plan's to change.
}

// The entries start at /, so that absolute paths and `..` mean what they do to Linux. A folder
// always comes before what's in it.
pub type Tree {
  pub readonly entries: List<Entry>,
  pub readonly links: List<Id> = [],
  pub readonly top: Id,  // the asset folder
  by_key: Map<(Id, Text), List<Id>> = Map(),
}
  claim is_tree(@entries) and Int(@top) < @entries.size
  claim every id: Id, entry in @entries {
    id == root
      or (entry.parent < id
        and entry.is_asset == (entry.parent == @top or @entries[entry.parent].is_asset))
  }
  // `links` has each link once.
  claim is_rising(@links) and every link in @links { is_link(@entries, link) }
  claim every id: Id, entry in @entries {
    if entry.kind is :link(_) { @links.has(id) }
  }
  // `by_key` has each entry once, under its folder and its key.
  claim every (folder, key), ids in @by_key {
    is_rising(ids) and every id in ids { has_key(@entries, id, folder, key) }
  }
  claim every id: Id, _ in @entries {
    id == root or any _, ids in @by_key { ids.has(id) }
  }

// What a folder can call one of its entries.
pub spec fn is_entry_name(name: [u8]) -> Bool {
  name != "" and name != "." and name != ".." and not name.has('/')
}

// Each entry but / has a proper name, which no other entry of its folder has.
pub spec fn is_tree(entries: [Entry]) -> Bool {
  0 < entries.size <= 1 << 32
    and entries[0].name == ""
    and not entries[0].is_asset
    and (every entry in entries { Int(entry.parent) < entries.size })
    and (every id in 1..entries.size { is_entry_name(entries[id].name) })
    and every a, one in entries {
      every b, other in entries {
        if one.parent == other.parent and one.name == other.name { a == b }
      }
    }
}

pub spec fn is_link(entries: [Entry], id: Id) -> Bool {
  Int(id) < entries.size and entries[Int(id)].kind is :link(_)
}

pub spec fn is_rising(ids: [Id]) -> Bool {
  every later in 0..ids.size {
    every earlier in 0..later { ids[earlier] < ids[later] }
  }
}

pub spec fn has_key(entries: [Entry], id: Id, folder: Id, key: [u8]) -> Bool {
  0 < Int(id) < entries.size
    and entries[Int(id)].parent == folder
    and key_of(entries[Int(id)].name) == key
}

// Makes an empty asset folder at `location`, which is an absolute path with no links in it.
pub fn Tree.new(location: Str) -> Tree {
  root_entry = Entry { name: "", parent: root, kind: :folder, is_asset: false }
  var tree = Tree { entries: [root_entry], top: root }
  for name in location.split('/') {
    invariant Int(tree.top) == tree.entries.size - 1
    invariant every entry in tree.entries { not entry.is_asset }

    if name != "" {
      // The asset folder moves down to the new entry, so that's no asset itself.
      tree.top = tree.add(tree.top, name, :folder)
      tree.entries[tree.top].is_asset = false
    }
  }

  tree
}

// If the folder has this name already, as when it changes while it's listed, that entry stays.
pub fn Tree.add(edit self, parent: Id, name: Str, take kind: Kind) -> Id {
  require Int(parent) < @entries.size and can_name_entry(name)

  if @find(parent, name) is some(known) { return known }
  id = Id(@entries.size)
  is_asset = @holds_assets(parent)
  if kind is :link(_) { @links.push(id) }
  @entries.push(Entry { name, parent, kind, is_asset })
  @by_key.get_or_insert((parent, case_key(name)), []).push(id)
  id
}

fn can_name_entry(name: Str) -> Bool {
  name != "" and name != "." and name != ".." and not name.has('/')
}

// Returns false, and changes nothing, if the folder has that name already.
pub fn Tree.change_case(edit self, id: Id, name: Str) -> Bool {
  require @entries[id].is_asset
    and can_name_entry(name)
    and case_key(name) == case_key(@entries[id].name)

  if @find(@entries[id].parent, name) is not none { return false }
  @entries[id].name = name
  true
}

pub fn Tree.target(self, link: Id) -> Str {
  :link(target) = @entries[link].kind else panic("only a link has a target")
  target
}

pub fn Tree.retarget(edit self, link: Id, target: Str) {
  require @entries[link].is_asset and @entries[link].kind is :link(_)

  @entries[link].kind = :link(target)
}

pub fn Tree.holds_assets(self, folder: Id) -> Bool { folder == @top or @entries[folder].is_asset }

// Returns the entries of `folder` that have this name when case is ignored.
pub fn Tree.find_any_case(self, folder: Id, name: Str) -> [Id] {
  claim is_rising(result)
  claim every id in result { has_key(@entries, id, folder, key_of(name)) }
  claim every id: Id, _ in @entries {
    if has_key(@entries, id, folder, key_of(name)) { result.has(id) }
  }

  @by_key.get((folder, case_key(name))) else []
}

pub fn Tree.find(self, folder: Id, name: Str) -> Id? {
  claim match result {
    some(id) =>
      0 < Int(id) < @entries.size and @entries[id].parent == folder and @entries[id].name == name
    none => every entry in @entries { name == "" or entry.parent != folder or entry.name != name }
  }

  @find_any_case(folder, name).first_where(id => @entries[id].name == name)
}

// Returns the entry itself and its twins.
pub fn Tree.namesakes(self, id: Id) -> [Id] {
  @find_any_case(@entries[id].parent, @entries[id].name)
}

// Returns an asset's path from the asset folder, and any other entry's from /.
pub fn Tree.path(self, id: Id) -> Text {
  if @entries[id].is_asset { @path_below(@top, id) } else { "/" + @path_below(root, id) }
}

fn Tree.path_below(self, folder: Id, id: Id) -> Text {
  var names = List<Str>(), at = id
  while at != folder {
    names.push(@entries[at].name)
    at = @entries[at].parent
  }

  names.reversed().join("/")
}
