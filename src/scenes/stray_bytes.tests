// Names that aren't UTF-8, where a letter after a stray byte has no case.
import system
import server/scenarios { CommandResult, run_command, write_file }
import ../main { all_well, faces, make_link, with_game }

// In Shift-JIS, these are two different letters.
fn a_in_katakana(ending: Str) -> List<u8> { concat([[0x83], "A", ending]) }
fn di_in_katakana(ending: Str) -> List<u8> { concat([[0x83], "a", ending]) }

fn write_asset(name: [u8]) { write_file("assets/{system.decode_file_name(name)}", "") }

test "a Japanese letter isn't taken for another in a different case" with scenarios {
  with_game(faces, () => {
    write_asset(di_in_katakana(".png"))
    count = each(1, 2)
    report =
      run_command("assets", input: List.filled(count, a_in_katakana(".png\n")).join([])).stdout
    expect report.contains(`-:1: "\x83A.png" wasn't found`)
    expect report.contains("Plan: 0 references to edit, 0 renames, {count} left for a person.")
  })
}

test "two Japanese letters aren't twins, and the rest of their names has a case" with scenarios {
  with_game(faces, () => {
    write_asset(a_in_katakana(".png"))
    write_asset(di_in_katakana(".png"))
    expect run_command("assets", input: a_in_katakana(".png")) == CommandResult { stdout: all_well }
    expect run_command("assets", input: a_in_katakana(".PNG")).stdout
      .contains(`-:1: "\x83A.PNG" -> "\x83A.png"`)
  })
}

test "a letter after a Japanese one in UTF-8 has a case" with scenarios {
  with_game(faces, () => {
    write_file("assets/アa.png", "")
    expect run_command("assets", input: "アA.png\n") == CommandResult {
      exit_code: 1,
      stdout: """
        Edit these references:
          -:1: "アA.png" -> "アa.png"

        Keep these names:
          "アa.png" (1 edit, against 1 to rename it "アA.png")

        1 reference: 0 working, 1 in the wrong case, 0 unclear, 0 missing.
        Plan: 1 reference to edit, 0 renames, 0 left for a person.

        """,
    }
  })
}

// What can come before a letter. The program escapes a stray byte as a code point such as U+10FE83,
// and a name can really hold one of those too.
table Before     | bytes: [u8]                    | is_valid: Bool {
  nothing        | []                             | true
  katakana       | [0xe3, 0x82, 0xa2]             | true
  escape         | [0xf4, 0x8f, 0xba, 0x83]       | true
  last_escape    | [0xf4, 0x8f, 0xbb, 0xbf]       | true
  stray_then_dot | [0x83, '.']                    | true
  shift_jis      | [0x83]                         | false
  latin          | [0xe9]                         | false
  highest        | [0xff]                         | false
  cut_katakana   | [0xe3, 0x82]                   | false
  cut_escape     | [0xf4, 0x8f, 0xba]             | false
  broken_escape  | [0xf4, 0x8f, 0xba, 0xe9]       | false
  escape_and_one | [0xf4, 0x8f, 0xba, 0x83, 0x83] | false
  surrogate      | [0xed, 0xa0, 0x80]             | false
}

table Letter | lower: Str | upper: Str {
  ascii      | "a"        | "A"
  accented   | "é"        | "É"
  kelvin     | "k"        | "\u{212a}"
}

data Piece { before: Before, letter: Letter, is_upper: Bool, is_miswritten: Bool }

fn Piece.bytes(self, is_upper: Bool) -> List<u8> {
  concat([@before.bytes, if is_upper { @letter.upper } else { @letter.lower }])
}

test "a name is found in another case unless that's of a letter after a stray byte" (
  pieces: [Piece; 3],
) with scenarios {
  name = system.decode_file_name(pieces.flat_map(piece => piece.bytes(piece.is_upper)))
  written = pieces.flat_map(piece => piece.bytes(piece.is_upper != piece.is_miswritten))
  is_found = pieces.all(piece => piece.before.is_valid or not piece.is_miswritten)
  with_game(faces, () => {
    write_file("assets/{name}/file", "")
    write_file("outside/{name}", "")
    make_link("assets/door", system.any_path(system.decode_file_name(written)))
    lines = [
      concat([written, "/FILE"]),
      concat([written, `\file`]),
      concat(["../outside/", written]),
      concat(["door/file"]),
    ]
    report = run_command("assets", input: lines.join(['\n'])).stdout
    if is_found {
      expect report.contains(" 0 left for a person.")
    } else {
      expect report.contains("Plan: 0 references to edit, 0 renames, 4 left for a person.")
    }
  })
}
