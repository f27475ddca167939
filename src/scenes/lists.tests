// How lists are read, with their byte-order marks, line endings and zero bytes.
import server/scenarios { CommandResult, run_command, write_file }
import ../main { ann_twice, art, faces, with_game, zero_byte_refusal }

test "a list that's named twice counts once" with scenarios {
  with_game(art, () => {
    expect run_command("assets bad ./bad") == run_command("assets bad")
  })
}

test "a list from Windows is read, and its blank lines are counted" with scenarios {
  with_game(art, () => {
    report = run_command("assets", input: "\u{feff}art/ann.png\r\n\r\n \r\nart/Bo.png\r\n").stdout
    expect report.contains(`-:4: "art/Bo.png" -> "art/bo.png"`)
    expect report.contains("2 references: 1 working, 1 in the wrong case")
  })
}

test "lists that are joined without a newline make one line" with scenarios {
  with_game(faces, () => {
    expect run_command("assets", input: "faces/ann.png\u{feff}faces/bo.png\n") == CommandResult {
      exit_code: 1,
      stdout: """
        Left for a person:
          -:1: "faces/ann.png\u{feff}faces/bo.png" wasn't found

        1 reference: 0 working, 0 in the wrong case, 0 unclear, 1 missing.
        Plan: 0 references to edit, 0 renames, 1 left for a person.

        """,
    }
  })
}

test "a reference after a joined list's byte-order mark has its say" with scenarios {
  with_game(faces, () => {
    report = run_command("assets", input: ann_twice + "\u{feff}faces/bo.png\n").stdout
    expect report.contains("Plan: 2 references to edit, 0 renames, 0 left for a person.")
  })
}

test "any number of byte-order marks are skipped, and a line of them is blank" with scenarios {
  with_game(faces, () => {
    input = "\u{feff}{ann_twice}Faces/ann.png\n\u{feff}\r\n\u{feff}\u{feff}faces/bo.png\r\n"
    expect run_command("assets", input) == CommandResult {
      exit_code: 1,
      stdout: """
        Edit these references:
          -:5: "faces/bo.png" -> "Faces/bo.png" (knock-on)

        Then rename, in this order:
          "faces" -> "Faces" (2 edits, against 3 to keep it)

        Mended with no edit of their own:
          -:1: "Faces/ann.png"
          -:2: "Faces/ann.png"
          -:3: "Faces/ann.png"

        4 references: 1 working, 3 in the wrong case, 0 unclear, 0 missing.
        Plan: 1 reference to edit, 1 rename, 0 left for a person.

        """,
    }
  })
}

table Line   | text: Str {
  working    | "faces/bo.png"
  wrong_case | "Faces/ann.png"
  marked     | "faces/\u{feff}cy.png"
  missing    | "faces/cy.png"
  spaces     | " "
  empty      | ""
}

data SavedList { lines: List<Line>, has_mark: Bool, has_crlf: Bool }

fn SavedList.text(self) -> Text {
  ending = if @has_crlf { "\r\n" } else { "\n" }
  (if @has_mark { "\u{feff}" } else { "" }) + @lines.map(line => line.text + ending).join("")
}

test "lists that are joined give the plan for their lines, however each was saved" (
  saved: List<SavedList>,
) with scenarios {
  plain = saved.flat_map(list => list.lines.map(line => "{line.text}\n")).join("")
  with_game(faces, () => {
    write_file("assets/faces/\u{feff}cy.png", "")
    joined = run_command("assets", input: saved.map(list => list.text()).join(""))
    expect joined == run_command("assets", input: plain)

    // A mark that's further along a line is part of a name.
    missing = saved.sum(list => list.lines.count(line => line is :missing))
    expect joined.stdout.contains(", {missing.with_commas()} missing.")
  })
}

test "a list in UTF-16 gives no plan" with scenarios {
  utf16 = "faces/bo.png\r\n".chars.map(char => "{char}\u{0}").join("")
  with_game(faces, () => {
    write_file("cast.txt", ann_twice)
    write_file("extras.txt", utf16)
    expect run_command("assets cast.txt extras.txt") == zero_byte_refusal("extras.txt")
    expect run_command("--script assets cast.txt extras.txt") == zero_byte_refusal("extras.txt")
    expect run_command("assets", input: ann_twice + utf16) == zero_byte_refusal("-")
  })
}

test "a list is refused just if it has a zero byte, wherever that is" (
  saved: SavedList,
  position: u16,
  other: u8,
) with scenarios {
  text = saved.text()
  at = Int(position) % (text.size + 1)
  with_game(faces, () => {
    write_file("cast", ann_twice)
    for byte in [0, other] {
      input = concat([text.bytes[..at], [byte], text.bytes[at..]])
      write_file("odd", input)
      for (lists, odd) in [("odd cast", "odd"), ("cast odd", "odd"), ("cast -", "-"), ("", "-")] {
        result = run_command("assets {lists}", input)
        expect if byte == 0 { result == zero_byte_refusal(odd) } else { result.exit_code <= 1 }
      }
    }
  })
}
