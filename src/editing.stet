// Works out the text that a list should have once a script has edited it.
import ./lists { without_marks }

pub data Edit { line: Int, old_path: List<u8>, new_path: List<u8> }

// Returns a list's text with these references changed, and every other byte as it was.
pub fn edited(text: [u8], edits: [Edit]) -> List<u8> {
  require every change in edits { not change.new_path.has('\n') }
  spec before = text.parts('\n')
  claim result.parts('\n').size == before.size
  claim are_edited(before, edits, result.parts('\n'))

  var lines = text.split('\n').map(line => copy line)
  for done, change in edits {
    invariant lines.size == before.size and every line in lines { not line.has('\n') }
    invariant are_edited(before, edits[..done], lines)

    lines[change.line - 1] = change.applied_to(lines[change.line - 1])
  }

  lines.join(['\n'])
}

// A line with no edit stays, and a line with one has it applied.
spec fn are_edited(before: [[u8]], edits: [Edit], after: [[u8]]) -> Bool {
  (every at, line in before {
    after[at] == line or any change in edits { change.line == at + 1 }
  })
    and every one, change in edits {
      after[change.line - 1] == change.applied_to(before[change.line - 1])
        or any other in 0..edits.size { other != one and edits[other].line == change.line }
    }
}

fn Edit.applied_to(self, line: [u8]) -> List<u8> {
  claim every byte in result { line.has(byte) or @new_path.has(byte) }

  // The new path takes the old one's place, and what's before and after it stays.
  spec start = line.size - without_marks(line).size
  claim line[start..].starts_with(@old_path)
  claim result == line[..start] + @new_path + line[start + @old_path.size..]

  rest = without_marks(line)
  ending = rest.strip_prefix(@old_path) else panic("a reference was read from its line")
  concat([line[..line.size - rest.size], @new_path, ending])
}
