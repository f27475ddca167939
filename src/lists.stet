// Reads the lists of references, which have one path on each line.
import cli
import io
import system
import ./plan { Reference, are_lines }

// No path has a zero byte, but a list in UTF-16 does, and a plan would overlook all its references.
type ZeroByte { list: Text }

ZeroByte is Shown {
  fn text(self) -> LogLine {
    "\"{system.unquoted_line(@list)}\": it has a zero byte, as UTF-16 does, so save it as UTF-8"
  }
}

// Reads standard input if there are no lists.
pub fn read_all(lists: [cli.FileOrDash]) -> List<Reference> {
  claim if succeeds { are_lines(result) }

  if lists.is_empty() { return read_list(none, "-") }

  var references = List<Reference>(), seen = Set<(Int, Int)>()
  for list in lists {
    // Reading a list twice would count each of its edits twice.
    if stat_of(list) is some(stat) {
      if seen.has((stat.device, stat.inode)) { continue }
      seen.add((stat.device, stat.inode))
    }

    references.append(read_list(list.path(), list.text()))
  }

  references
}

// Standard input has none if it's a stream, which can only be read once anyway.
fn stat_of(list: cli.FileOrDash) -> io.Stat? {
  if list.path() is some(path) { return io.stat(path) }
  if Stdin.stat_file() is :ok(stat) { stat } else { none }
}

fn read_list(file: Path?, name: Str) -> List<Reference> {
  claim if succeeds { are_lines(result) }

  var references = List<Reference>(), number = 0
  io.reader_or_stdin(file).each_line(line => {
    if line.has(0) { fail ZeroByte { list: name } }
    number += 1
    path = without_marks(line)
    if path.trim().is_empty() { return }
    references.push(Reference { source: :line(name, number), path: system.decode_file_name(path) })
  })

  references
}

// Lists that are joined by `cat` keep their byte-order marks, and an empty one leaves two in a row.
fn without_marks(line: [u8]) -> [u8] {
  var rest = line
  while rest.strip_prefix("\u{feff}") is some(after) { rest = after }
  rest
}
