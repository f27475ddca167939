// Works out how a script can find a list again. A name such as - or /dev/stdin won't do for that.
import cli
import io
import system
import ./disk
import ./walk

// A script can check and edit a list just if its whereabouts are known.
pub type Whereabouts =
  | known(ListFile)
  | unnamed(text: List<u8>)  // a regular file that hasn't been given by a path of its own
  | unknown                  // a stream, or any list if no script is wanted

// A list's text as it was read, and each path that it was given by at which a script can find it.
pub data ListFile { text: List<u8>, paths: List<Text> } where paths.size > 0

pub fn Whereabouts.paths(self) -> [Text] {
  if self is :known(file) { file.paths } else { [] }
}

// Records a name that the list was given by. Returns false if a script can't find it by that name.
pub fn Whereabouts.add_name(edit self, name: cli.FileOrDash) -> Bool {
  if self is :unknown or name.path() is none or is_descriptor(name.text()) { return false }
  if edit self is :known(file) { file.paths.push_unique(name.text()) }
  if self is :unnamed(text) { self = :known(ListFile { text, paths: [name.text()] }) }
  true
}

// How a script can know a file that was read as a stream. Its numbers follow it if it moves, and
// its path still holds if it's replaced, or in a copy of the folder.
pub data Trace { device: Int, inode: Int, path: Text? }

pub fn Trace.new(name: cli.FileOrDash, device: Int, inode: Int) -> Trace {
  path = location_of(if name.path() is none { "/dev/stdin" } else { name.text() })
  Trace { device, inode, path }
}

// Whether a path such as /dev/stdin or /dev/fd/3 leads to one of this program's descriptors. To
// another program, it would be another file.
fn is_descriptor(path: Str) -> Bool {
  var location: Text = if path.has('/') { path } else { "./{path}" }
  for _ in 0..=walk.max_links {
    (written_folder, _) = location.cut_last('/')
    folder = io.real_path(system.any_path("{written_folder}/"))
    if folder.starts_with("/proc/") and folder.ends_with("/fd") { return true }
    some(:link(target)) = disk.kind_at(location) else return false
    location = if target.starts_with("/") { target } else { "{folder}/{target}" }
  }

  fail io.Error { path, reason: :link }
}

// Returns the real path of the file that `path` leads to, from the working folder if it's below
// that. The file behind a descriptor may have been deleted, or be where this user may not look.
fn location_of(path: Str) -> Text? {
  location = try real_path_of(path)
  here = real_path_of(".") else return location
  location.trim_prefix("{here.trim_suffix("/")}/")
}

fn real_path_of(path: Str) -> Text? {
  io.real_path(system.any_path(path)) catch io.Error {
    reason: :missing | :not_folder | :denied | :invalid,
    ..,
  } {
    return none
  }
}
