// A line that may be edited, with what's around its reference.
data SavedLine { marks: Marks, path: List<u8>, new_path: List<u8>?, has_cr: Bool }
type Marks = Int where 0 <= it <= 2

fn as_path(bytes: [u8]) -> List<u8> { concat(["a", bytes.replace("\n", "")]) }

fn SavedLine.saying(self, path: [u8]) -> List<u8> {
  concat(["\u{feff}".repeat(@marks), as_path(path), if @has_cr { "\r" } else { "" }])
}

test "an edited list is as if it had been saved with the new references" (lines: List<SavedLine>) {
  var edits = List<Edit>()
  for at, line in lines {
    if line.new_path is some(path) {
      edits.push(Edit { line: 2 * at + 1, old_path: as_path(line.path), new_path: as_path(path) })
    }
  }

  ending = each("", "\n")
  before = lines.map(line => line.saying(line.path)).join(['\n', '\n'])
  after = lines.map(line => line.saying(line.new_path else line.path)).join(['\n', '\n'])
  expect edited(concat([before, ending]), edits) == concat([after, ending])
}
