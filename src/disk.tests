import system { FakeDisk }

with Fs, Disk, FileInfo, FileControl = FakeDisk.new()

// Where case is ignored, Linux can give a real path in the spelling that it was opened by.
test "the asset folder's own path is spelled as it is on the disk" {
  Fs.files["game/assets/ann.png"] = []
  Fs.ignores_case = true
  Disk.real_path.answer_next(:ok("/here/GAME/Assets"))
  tree = read_tree("GAME/Assets")
  expect tree.path(tree.top) == "/here/game/assets"
}

fn tree_after_looking_for(path: Str) -> Tree {
  var tree = Tree.new("/here/assets")
  read_surroundings(edit tree, [Reference { source: :line("list", 1), path }])
  tree
}

test "a link outside that may not be read is missing" {
  file_details.make_symlink("assets", "door")
  FileInfo.read_link_in.answer_next(:failed(:denied))
  expect tree_after_looking_for("../door").links.is_empty()
}

test "no call that's denied outside stops the run, and no failing disk passes for a missing name" {
  file_details.make_symlink("assets", "door")
  reason: system.FsError = each(:denied, :other, :busy)
  match each(0..3) {
    0 => Fs.list.answer_next(:failed(reason))
    1 => Fs.stat_path.answer_next(:failed(reason))
    else => FileInfo.read_link_in.answer_next(:failed(reason))
  }

  if reason is :denied {
    _ = tree_after_looking_for("../door")
  } else {
    expect tree_after_looking_for("../door") fails io.Error { .. }
  }
}
