// Reads the lists of references, which have one path on each line.
import cli
import io
import system
import ./plan { Reference, are_lines }
import ./whereabouts { Trace, Whereabouts }

// No path has a zero byte, but a list in UTF-16 does, and a plan would overlook all its references.
type ZeroByte { list: Text }

ZeroByte is Shown {
  fn text(self) -> LogLine {
    "\"{system.unquoted_line(@list)}\": it has a zero byte, as UTF-16 does, so save it as UTF-8"
  }
}

// A list, as it was read.
pub data Origin {
  name: Text,
  start: Int,  // Its references are those in start..end.
  end: Int,
  whereabouts: Whereabouts,
  is_locked: Bool = false,
  traces: List<Trace> = [],  // one for each time that it was locked as a stream
}

pub data Input { references: List<Reference> = [], lists: List<Origin> = [] }

// Whether every line of each locked list is marked as locked.
pub spec fn Input.has_locks_marked(self) -> Bool {
  every list in @lists {
    0 <= list.start <= list.end <= @references.size
      and (not list.is_locked or every at in list.start..list.end { @references[at].is_locked })
  }
}

fn Input.lock(edit self, at: Int) {
  proved require are_lines(@references) and @has_locks_marked()
  claim are_lines(@references) and @has_locks_marked()
  claim @lists.size == (old @lists).size and @lists[at].is_locked

  edit list = @lists[at]
  list.is_locked = true
  for edit reference in @references[list.start..list.end] { reference.is_locked = true }
}

// What a list is, whichever name it's given by.
type Identity = file(device: Int, inode: Int, is_regular: Bool) | standard_input

// The lists that have been read so far.
type Reading {
  is_for_script: Bool,
  input: Input = Input {},
  places: Map<Identity, Int> = Map(),  // where each list is in `input.lists`
}
  claim are_lines(@input.references) and @input.has_locks_marked()

// Reads the locked lists after the others, or standard input if there are none of either kind.
pub fn read_all(lists: [cli.FileOrDash], locked: [cli.FileOrDash], is_for_script: Bool) -> Input {
  claim if succeeds { are_lines(result.references) and result.has_locks_marked() }

  var reading = Reading { is_for_script }
  if lists.is_empty() and locked.is_empty() { reading.read(none, "-") }
  for name in lists { reading.add(name, may_be_locked: not locked.is_empty()) }
  for name in locked { reading.add_locked(name) }
  reading.input
}

fn Reading.add(edit self, name: cli.FileOrDash, may_be_locked: Bool) {
  at = @read_once(name, identity_of(name, may_be_locked))
  _ = @input.lists[at].whereabouts.add_name(name)
}

fn Reading.add_locked(edit self, name: cli.FileOrDash) {
  identity = identity_of(name, may_be_locked: true)
  at = @read_once(name, identity)
  @input.lock(at)

  // A script mustn't write a locked file, even one that it can't find by this name.
  is_findable = @input.lists[at].whereabouts.add_name(name)
  if @is_for_script and not is_findable and identity is some(:file(device, inode, true)) {
    @input.lists[at].traces.push(Trace(name, device, inode))
  }
}

// Returns the list's place in `input.lists`. Reading it twice would count each of its edits twice.
fn Reading.read_once(edit self, name: cli.FileOrDash, identity: Identity?) -> Int {
  next = @input.lists.size
  at = if identity is some(known) { @places.get_or_insert(known, next) } else { next }
  if at == next { @read(name.path(), name.text()) }
  at
}

fn Reading.read(edit self, file: Path?, name: Str) {
  // The text and the lines come from one reading, since a writer may be saving the list.
  var reader = io.reader_or_stdin(file), whereabouts = Whereabouts.unknown
  if @is_for_script and reader.size() is some(size) {
    _ = reader.fill(size)
    whereabouts = :unnamed(reader.buffered())
  }

  start = @input.references.size
  @input.references.append(references_in(reader, name))
  @input.lists.push(Origin { name, start, end: @input.references.size, whereabouts })
}

fn identity_of(name: cli.FileOrDash, may_be_locked: Bool) -> Identity? {
  if name.path() is some(path) { return io.stat(path).map(file_identity) }
  if Stdin.stat_file() is :ok(stat) { return file_identity(stat) }

  // A stream gives each line once anyway, but a lock has to find the name that got them.
  if not may_be_locked { return none }
  io.stat("/dev/stdin").map(file_identity) else :standard_input
}

fn file_identity(stat: io.Stat) -> Identity { :file(stat.device, stat.inode, stat.kind is :file) }

fn references_in(take reader: io.Reader, name: Str) -> List<Reference> {
  claim if succeeds { are_lines(result) }

  var references = List<Reference>(), number = 0
  reader.each_line(line => {
    if line.has(0) { fail ZeroByte { list: name } }
    number += 1
    path = without_marks(line)
    if path.trim().is_empty() { return }
    references.push(Reference { source: :line(name, number), path: system.decode_file_name(path) })
  })

  references
}

// Lists that are joined by `cat` keep their byte-order marks, and an empty one leaves two in a row.
pub fn without_marks(line: [u8]) -> [u8] {
  claim line.ends_with(result)

  var rest = line
  while rest.strip_prefix("\u{feff}") is some(after) { rest = after }
  rest
}
