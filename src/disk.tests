import system { FakeDisk }

with Fs, Disk, FileInfo, FileControl = FakeDisk.new()

// Where case is ignored, Linux can give a real path in the spelling that it was opened by.
test "the asset folder's own path is spelled as it is on the disk" {
  Fs.files["game/assets/ann.png"] = []
  Fs.ignores_case = true
  Disk.real_path.answer_next(:ok("/here/GAME/Assets"))
  tree = read_tree("GAME/Assets")
  expect tree.path(tree.top) == "/here/game/assets"
}
