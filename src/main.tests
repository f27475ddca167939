// These tests run the real main on a simulated machine.
import file_details
import system
import server/scenarios { CommandResult, main_host, run_command, start_command, write_file }

// The games that tests start from, as each file's path and text.
const art: [(Str, Str)] = [
  ("assets/art/ann.png", ""),
  ("assets/art/bo.png", ""),
  ("good", "art/ann.png\n"),
  ("bad", "Art/bo.png\n"),
]

const faces: [(Str, Str)] = [("assets/faces/ann.png", ""), ("assets/faces/bo.png", "")]
const twins: [(Str, Str)] = [("assets/art/a", ""), ("assets/Art/b", "")]

fn with_game(files: [(Str, Str)], scene: fn()) {
  scenarios.run(main, autostart: false, () => {
    for (path, text) in files { write_file(path, text) }
    scene()
  })
}

fn make_link(at: Path, target: Path) {
  main_host().run_function(() => file_details.make_symlink(target, at) catch e { panic("{e}") })
}

const ann_twice = "Faces/ann.png\nFaces/ann.png\n"

const all_well = """
  1 reference: 1 working, 0 in the wrong case, 0 unclear, 0 missing.
  Plan: 0 references to edit, 0 renames, 0 left for a person.

  """

fn zero_byte_refusal(list: Str) -> CommandResult {
  CommandResult {
    exit_code: 2,
    stderr: "casehunt: \"{list}\": it has a zero byte, as UTF-16 does, so save it as UTF-8\n",
  }
}

test "working references exit with 0, from a list or standard input" with scenarios {
  with_game(art, () => {
    expect run_command("assets good") == CommandResult { stdout: all_well }
    expect run_command("assets", input: "art/bo.png") == CommandResult { stdout: all_well }
  })
}

test "several lists are weighed together" with scenarios {
  with_game(art, () => {
    expect run_command("assets good bad -", input: "Art/ann.png\nArt/bo.png\n") == CommandResult {
      exit_code: 1,
      stdout: """
        Edit these references:
          good:1: "art/ann.png" -> "Art/ann.png" (knock-on)

        Then rename, in this order:
          "art" -> "Art" (2 edits, against 3 to keep it)

        Mended with no edit of their own:
          bad:1: "Art/bo.png"
          -:1: "Art/ann.png"
          -:2: "Art/bo.png"

        4 references: 1 working, 3 in the wrong case, 0 unclear, 0 missing.
        Plan: 1 reference to edit, 1 rename, 0 left for a person.

        """,
    }
  })
}

test "a rename's knock-on edits include the links that it would break" with scenarios {
  with_game(art, () => {
    make_link("assets/hero.png", "art/ann.png")
    expect run_command("assets", input: "Art/bo.png\n".repeat(3) + "hero.png") == CommandResult {
      exit_code: 1,
      stdout: """
        Edit these references:
          link "hero.png": "art/ann.png" -> "Art/ann.png" (knock-on)

        Then rename, in this order:
          "art" -> "Art" (2 edits, against 3 to keep it)

        Mended with no edit of their own:
          -:1: "Art/bo.png"
          -:2: "Art/bo.png"
          -:3: "Art/bo.png"

        5 references, counting 1 link: 2 working, 3 in the wrong case, 0 unclear, 0 missing.
        Plan: 1 reference to edit, 1 rename, 0 left for a person.

        """,
    }
  })
}

test "a path that leaves the asset folder is followed in any case" with scenarios {
  with_game(art, () => {
    write_file("common/fonts/serif.ttf", "")
    make_link("assets/shared", "../common")
    report = run_command("assets", input: "Shared/fonts/serif.ttf\nshared/Fonts/serif.ttf").stdout
    expect report.contains(`-:1: "Shared/fonts/serif.ttf" -> "shared/fonts/serif.ttf"`)
    expect report.contains(`-:2: "shared/Fonts/serif.ttf" -> "shared/fonts/serif.ttf"`)
  })
}

test "a wrong name in a linked folder is found, and its references are edited" with scenarios {
  with_game(art, () => {
    write_file("common/serif.ttf", "")
    make_link("assets/fonts", "../common")
    report = run_command("assets", input: "fonts/Serif.ttf\n".repeat(3)).stdout
    expect report.contains(`-:1: "fonts/Serif.ttf" -> "fonts/serif.ttf"`)
    expect report.contains("Plan: 3 references to edit, 0 renames, 0 left for a person.")
  })
}

test "twins in a linked folder are left for a person" with scenarios {
  with_game(art, () => {
    for name in ["serif.ttf", "Serif.ttf"] { write_file("common/{name}", "") }
    make_link("assets/fonts", "../common")
    report = run_command("assets", input: "Fonts/serif.ttf\nfonts/serif.ttf").stdout
    expect report.contains("Plan: 0 references to edit, 0 renames, 2 left for a person.")
  })
}

test "a link with a wrong name outside doesn't lose its references to its twin" with scenarios {
  with_game(art, () => {
    write_file("common/ann.png", "")
    make_link("assets/art/Ann.png", "../../Common/ann.png")
    expect run_command("assets", input: "art/Ann.png").stdout
      .contains(`"art/Ann.png" could mean "/here/common/ann.png" or "art/ann.png"`)
  })
}

test "a reference that comes back through a link outside keeps its folder's name" with scenarios {
  with_game(art, () => {
    make_link("pictures", "assets/art")
    report = run_command("assets", input: "../pictures/ann.png\n" + "Art/bo.png\n".repeat(3)).stdout
    expect report.contains(`"art" (3 edits, against 1 to rename it "Art", which a link outside`)
    expect report.contains("Plan: 3 references to edit, 0 renames, 0 left for a person.")
  })
}

test "a link outside that's in the wrong case is left for a person" with scenarios {
  with_game(art, () => {
    make_link("pictures", "assets/Art")
    expect run_command("assets", input: "../pictures/ann.png").stdout
      .contains(`means "art/ann.png", but goes through a link that the plan can't mend`)
  })
}

test "a name that Linux would refuse is missing, unless it has a zero byte" with scenarios {
  with_game(art, () => {
    expect run_command("assets", input: "/{"x".repeat(5000)}").stdout
      .contains("1 reference: 0 working, 0 in the wrong case, 0 unclear, 1 missing.")
    expect run_command("assets", input: each("/a\u{0}b", "a\u{0}b")) == zero_byte_refusal("-")
  })
}

test "what this user may not reach outside the asset folder is missing" with scenarios {
  with_game(art, () => {
    write_file("common/serif.ttf", "")
    expect run_command("assets", input: "../common/serif.ttf") == CommandResult { stdout: all_well }

    // It needn't be allowed to list the folder.
    main_host().run_function(() => file_details.chmod("common", 0o111) catch e { panic("{e}") })
    expect run_command("assets", input: "../common/serif.ttf") == CommandResult { stdout: all_well }

    main_host().run_function(() => file_details.chmod("common", 0) catch e { panic("{e}") })
    result = run_command("assets", input: "../common/serif.ttf")
    expect result.exit_code == 1 and result.stdout.contains(`"../common/serif.ttf" wasn't found`)
  })
}

test "a missing file or a twin is something to do" with scenarios {
  with_game(art, () => {
    expect run_command("assets", input: "art/cy.png").exit_code == 1
    write_file("assets/art/Ann.png", "")
    expect run_command("assets good").exit_code == 1
  })
}

test "a list that's named twice counts once" with scenarios {
  with_game(art, () => {
    expect run_command("assets bad ./bad") == run_command("assets bad")
  })
}

test "a list from Windows is read, and its blank lines are counted" with scenarios {
  with_game(art, () => {
    report = run_command("assets", input: "\u{feff}art/ann.png\r\n\r\n \r\nart/Bo.png\r\n").stdout
    expect report.contains(`-:4: "art/Bo.png" -> "art/bo.png"`)
    expect report.contains("2 references: 1 working, 1 in the wrong case")
  })
}

test "with no edits, the renames' heading has no Then" with scenarios {
  with_game(faces, () => {
    write_file("cast.txt", "Faces/ann.png\nFaces/bo.png\n")
    expect run_command("assets cast.txt") == CommandResult {
      exit_code: 1,
      stdout: """
        Rename, in this order:
          "faces" -> "Faces" (1 edit, against 2 to keep it)

        Mended with no edit of their own:
          cast.txt:1: "Faces/ann.png"
          cast.txt:2: "Faces/bo.png"

        2 references: 0 working, 2 in the wrong case, 0 unclear, 0 missing.
        Plan: 0 references to edit, 1 rename, 0 left for a person.

        """,
    }
  })
}

test "lists that are joined without a newline make one line" with scenarios {
  with_game(faces, () => {
    expect run_command("assets", input: "faces/ann.png\u{feff}faces/bo.png\n") == CommandResult {
      exit_code: 1,
      stdout: """
        Left for a person:
          -:1: "faces/ann.png\u{feff}faces/bo.png" wasn't found

        1 reference: 0 working, 0 in the wrong case, 0 unclear, 1 missing.
        Plan: 0 references to edit, 0 renames, 1 left for a person.

        """,
    }
  })
}

test "a reference after a joined list's byte-order mark has its say" with scenarios {
  with_game(faces, () => {
    report = run_command("assets", input: ann_twice + "\u{feff}faces/bo.png\n").stdout
    expect report.contains("Plan: 2 references to edit, 0 renames, 0 left for a person.")
  })
}

test "any number of byte-order marks are skipped, and a line of them is blank" with scenarios {
  with_game(faces, () => {
    input = "\u{feff}{ann_twice}Faces/ann.png\n\u{feff}\r\n\u{feff}\u{feff}faces/bo.png\r\n"
    expect run_command("assets", input) == CommandResult {
      exit_code: 1,
      stdout: """
        Edit these references:
          -:5: "faces/bo.png" -> "Faces/bo.png" (knock-on)

        Then rename, in this order:
          "faces" -> "Faces" (2 edits, against 3 to keep it)

        Mended with no edit of their own:
          -:1: "Faces/ann.png"
          -:2: "Faces/ann.png"
          -:3: "Faces/ann.png"

        4 references: 1 working, 3 in the wrong case, 0 unclear, 0 missing.
        Plan: 1 reference to edit, 1 rename, 0 left for a person.

        """,
    }
  })
}

table Line   | text: Str {
  working    | "faces/bo.png"
  wrong_case | "Faces/ann.png"
  marked     | "faces/\u{feff}cy.png"
  missing    | "faces/cy.png"
  spaces     | " "
  empty      | ""
}

data SavedList { lines: List<Line>, has_mark: Bool, has_crlf: Bool }

fn SavedList.text(self) -> Text {
  ending = if @has_crlf { "\r\n" } else { "\n" }
  (if @has_mark { "\u{feff}" } else { "" }) + @lines.map(line => line.text + ending).join("")
}

test "lists that are joined give the plan for their lines, however each was saved" (
  saved: List<SavedList>,
) with scenarios {
  plain = saved.flat_map(list => list.lines.map(line => "{line.text}\n")).join("")
  with_game(faces, () => {
    write_file("assets/faces/\u{feff}cy.png", "")
    joined = run_command("assets", input: saved.map(list => list.text()).join(""))
    expect joined == run_command("assets", input: plain)

    // A mark that's further along a line is part of a name.
    missing = saved.sum(list => list.lines.count(line => line is :missing))
    expect joined.stdout.contains(", {missing.with_commas()} missing.")
  })
}

test "a list in UTF-16 gives no plan" with scenarios {
  utf16 = "faces/bo.png\r\n".chars.map(char => "{char}\u{0}").join("")
  with_game(faces, () => {
    write_file("cast.txt", ann_twice)
    write_file("extras.txt", utf16)
    expect run_command("assets cast.txt extras.txt") == zero_byte_refusal("extras.txt")
    expect run_command("--script assets cast.txt extras.txt") == zero_byte_refusal("extras.txt")
    expect run_command("assets", input: ann_twice + utf16) == zero_byte_refusal("-")
  })
}

test "a list is refused just if it has a zero byte, wherever that is" (
  saved: SavedList,
  position: u16,
  other: u8,
) with scenarios {
  text = saved.text()
  at = Int(position) % (text.size + 1)
  with_game(faces, () => {
    write_file("cast", ann_twice)
    for byte in [0, other] {
      input = concat([text.bytes[..at], [byte], text.bytes[at..]])
      write_file("odd", input)
      for (lists, odd) in [("odd cast", "odd"), ("cast odd", "odd"), ("cast -", "-"), ("", "-")] {
        result = run_command("assets {lists}", input)
        expect if byte == 0 { result == zero_byte_refusal(odd) } else { result.exit_code <= 1 }
      }
    }
  })
}

test "a line with backslashes has its say, and is edited" with scenarios {
  with_game(faces, () => {
    input = ann_twice + "faces\\bo.png\n"
    expect run_command("assets", input) == CommandResult {
      exit_code: 1,
      stdout: """
        Edit these references:
          -:1: "Faces/ann.png" -> "faces/ann.png"
          -:2: "Faces/ann.png" -> "faces/ann.png"
          -:3: "faces\\\\bo.png" -> "faces/bo.png" (backslashes)

        Keep these names:
          "faces" (2 edits, against 2 to rename it "Faces")

        3 references: 0 working, 2 in the wrong case, 0 unclear, 0 missing, 1 with backslashes.
        Plan: 3 references to edit, 0 renames, 0 left for a person.

        """,
    }
  })
}

test "a line with backslashes takes the plan's spellings, and its slashes cost nothing"
    with scenarios {
  with_game(faces, () => {
    input = ann_twice + "Faces\\Bo.png\r\n.\\faces/bo.png\r\n"
    expect run_command("assets", input) == CommandResult {
      exit_code: 1,
      stdout: """
        Edit these references:
          -:3: "Faces\\\\Bo.png" -> "Faces/bo.png" (backslashes)
          -:4: ".\\\\faces/bo.png" -> "./Faces/bo.png" (backslashes)

        Then rename, in this order:
          "faces" -> "Faces" (2 edits, against 3 to keep it)

        Keep these names:
          "faces/bo.png" (1 edit, against 2 to rename it "Bo.png")

        Mended with no edit of their own:
          -:1: "Faces/ann.png"
          -:2: "Faces/ann.png"

        4 references: 0 working, 2 in the wrong case, 0 unclear, 0 missing, 2 with backslashes.
        Plan: 2 references to edit, 1 rename, 0 left for a person.

        """,
    }
  })
}

test "backslashes alone are something to do" with scenarios {
  with_game(faces, () => {
    input = "faces/ann.png\nfaces\\bo.png\n"
    expect run_command("assets", input) == CommandResult {
      exit_code: 1,
      stdout: """
        Edit these references:
          -:2: "faces\\\\bo.png" -> "faces/bo.png" (backslashes)

        2 references: 1 working, 0 in the wrong case, 0 unclear, 0 missing, 1 with backslashes.
        Plan: 1 reference to edit, 0 renames, 0 left for a person.

        """,
    }
  })
}

test "a line that finds a name with a backslash in it keeps that file" with scenarios {
  with_game(faces, () => {
    for path in [`ui\ok.png`, "ui/ok.png"] { write_file("assets/{path}", "") }
    input = "ui\\ok.png\nUI\\ok.png\n"
    expect run_command("assets", input) == CommandResult {
      exit_code: 1,
      stdout: """
        Edit these references:
          -:2: "UI\\\\ok.png" -> "ui\\\\ok.png"

        Keep these names:
          "ui\\\\ok.png" (1 edit, against 2 to rename it "UI\\\\ok.png")

        2 references: 1 working, 1 in the wrong case, 0 unclear, 0 missing.
        Plan: 1 reference to edit, 0 renames, 0 left for a person.

        """,
    }
  })
}

test "a line with backslashes is unclear among twins, even if it spells one" with scenarios {
  with_game(faces, () => {
    for name in ["map.png", "Map.png"] { write_file("assets/art/{name}", "") }
    input = "art\\map.png\nart\\gone.png\n"
    expect run_command("assets", input) == CommandResult {
      exit_code: 1,
      stdout: """
        Left for a person:
          -:1: "art\\\\map.png" could mean "art/Map.png" or "art/map.png"
          -:2: "art\\\\gone.png" wasn't found

        2 references: 0 working, 0 in the wrong case, 1 unclear, 1 missing.
        Plan: 0 references to edit, 0 renames, 2 left for a person.

        """,
    }
  })
}

test "a line with backslashes is followed out of the asset folder and back" with scenarios {
  with_game(art, () => {
    make_link("common", "elsewhere")
    write_file("elsewhere/serif.ttf", "")
    make_link("elsewhere/pictures", "../assets/art")
    input = "..\\Common\\pictures\\ann.png\n" + "Art/bo.png\n".repeat(3)
    report = run_command("assets", input).stdout
    expect report.contains(`-> "../common/pictures/ann.png" (backslashes)`)
    expect report.contains("Plan: 4 references to edit, 0 renames, 0 left for a person.")
  })
}

test "a line that's found as it's written isn't followed with slashes too" with scenarios {
  with_game(art, () => {
    // It's two links outside before the name is found. With slashes, it would hold up a rename.
    make_link("common", "near")
    make_link("near", "far")
    write_file(`far/pictures\ann.png`, "")
    make_link("far/pictures", "../assets/art")
    input = "../common/pictures\\ann.png\n" + "Art/bo.png\n".repeat(3)
    expect run_command("assets", input).stdout
      .contains("Plan: 0 references to edit, 1 rename, 0 left for a person.")
  })
}

test "the answer is the same on a disk that ignores case" with scenarios {
  with_game(art, () => {
    strict = run_command("assets good bad")
    main_host().edit_disk(disk => disk.ignores_case = true)
    expect run_command("assets good bad") == strict
  })
}

test "no short path, in the tree or out of it, gets another answer on a disk that ignores case"
    with scenarios {
  names = "assets Assets art Art common Common fonts Fonts back Back ..".words().list()
  var paths: List<Text> = [".", "/here", "/Here"]
  for _ in 0..3 {
    paths += paths.flat_map(path => names.map(name => "{path}/{name}"))
  }

  with_game(art, () => {
    write_file("common/art", "")
    make_link("assets/fonts", each("../common", "../Common"))
    make_link("common/back", "../assets")
    strict = run_command("assets", input: paths.join("\n"))
    main_host().edit_disk(disk => disk.ignores_case = true)
    expect strict.exit_code == 1 and run_command("assets", input: paths.join("\n")) == strict
  })
}

test "a disk that ignores case doesn't hide a wrong name beyond a link" with scenarios {
  with_game(art, () => {
    write_file("common/serif.ttf", "")
    make_link("assets/fonts", "../common")
    main_host().edit_disk(disk => disk.ignores_case = true)
    expect run_command("assets", input: "fonts/Serif.ttf").exit_code == 1
  })
}

test "what can't be read gives exit code 2 and no plan" with scenarios {
  with_game(art, () => {
    expect run_command("gone good")
      == CommandResult { exit_code: 2, stderr: "casehunt: \"gone\": no such file or folder\n" }
    expect run_command("assets good gone")
      == CommandResult { exit_code: 2, stderr: "casehunt: \"gone\": no such file or folder\n" }
    expect run_command("good good") is CommandResult { exit_code: 2, stdout: "", .. }
    expect run_command("").exit_code == 2

    main_host().run_function(() => file_details.chmod("assets/art", 0) catch e { panic("{e}") })
    expect run_command("assets good")
      == CommandResult { exit_code: 2, stderr: "casehunt: \"assets/art\": access is denied\n" }
  })
}

test "a reader that goes away ends the tool with 141" with scenarios {
  with_game(art, () => {
    process = start_command("assets good")
    process.close_output()
    expect process.wait_for_exit(1m) == 141
  })
}

test "with nothing to edit or rename, the script is empty" with scenarios {
  with_game(faces, () => {
    for name in ["map.png", "Map.png"] { write_file("assets/{name}", "") }
    (text, exit_code, total) = each(
      ("faces/ann.png\r\nfaces/bo.png", 0, "2 references: 2 working"),
      ("MAP.png\ngone.png\n", 1, "2 left for a person"),
      ("faces/ann.png\ngone.png\n", 1, "1 missing"),
    )
    write_file("cast.txt", text)
    result = run_command("--script assets {each("cast.txt", "")}", input: text)
    expect result.exit_code == exit_code and result.stdout == "" and result.stderr.contains(total)
  })
}

test "with a script, the same report goes to standard error" with scenarios {
  with_game(faces, () => {
    result = run_command("--script assets", input: ann_twice)
    expect result.exit_code == 1 and result.stdout.starts_with("#!/bin/sh\n")
    expect result.stderr == run_command("assets", input: ann_twice).stdout
  })
}

test "there's no script if the plan edits standard input, even as a knock-on" with scenarios {
  no_script = CommandResult {
    exit_code: 2,
    stderr: "casehunt: \"-\": a script can't edit this list, so give it as a file\n",
  }

  with_game(faces, () => {
    write_file("cast.txt", "Faces/ann.png\n".repeat(3))
    expect run_command("--script assets", input: "Faces/ann.png\n") == no_script
    expect run_command(
      "--script assets {each("cast.txt -", "- cast.txt")}",
      input: "faces/bo.png\n",
    ) == no_script
  })
}

test "a locked line in the wrong case is left for a person" with scenarios {
  with_game(faces, () => {
    write_file("cast.txt", "faces/Bo.png\n")
    write_file("pack.txt", "faces/ANN.png\n")
    expect run_command("assets cast.txt --locked pack.txt") == CommandResult {
      exit_code: 1,
      stdout: """
        Edit these references:
          cast.txt:1: "faces/Bo.png" -> "faces/bo.png"

        Keep these names:
          "faces/ann.png" (1 edit, against 1 to rename it "ANN.png")
          "faces/bo.png" (1 edit, against 1 to rename it "Bo.png")

        Left for a person:
          pack.txt:1: "faces/ANN.png" is locked, and should be "faces/ann.png"

        2 references: 0 working, 2 in the wrong case, 0 unclear, 0 missing.
        Plan: 1 reference to edit, 0 renames, 1 left for a person.

        """,
    }
  })
}

test "locked lists are read last, and have their say" with scenarios {
  with_game(faces, () => {
    write_file("cast.txt", "faces/bo.png\nFaces/bo.png\n")
    write_file("pack.txt", "Faces/ann.png\n")
    write_file("more.txt", "Faces/Ann.png\n")
    expect run_command("--locked pack.txt --locked more.txt assets cast.txt") == CommandResult {
      exit_code: 1,
      stdout: """
        Edit these references:
          cast.txt:1: "faces/bo.png" -> "Faces/bo.png" (knock-on)

        Then rename, in this order:
          "faces" -> "Faces" (2 edits, against 3 to keep it)

        Keep these names:
          "faces/ann.png" (1 edit, against 2 to rename it "Ann.png")

        Mended with no edit of their own:
          cast.txt:2: "Faces/bo.png"
          pack.txt:1: "Faces/ann.png"

        Left for a person:
          more.txt:1: "Faces/Ann.png" is locked, and should be "Faces/ann.png"

        4 references: 1 working, 3 in the wrong case, 0 unclear, 0 missing.
        Plan: 1 reference to edit, 1 rename, 1 left for a person.

        """,
    }
  })
}

test "a locked list alone leaves standard input unread, and its problems keep their order"
    with scenarios {
  with_game(faces, () => {
    write_file("assets/map.png", "")
    write_file("assets/Map.png", "")
    write_file("pack.txt", "gone.png\r\nfaces\\bo.png\r\nMAP.png\r\n")
    expect run_command("assets --locked pack.txt", input: "unread.png\n") == CommandResult {
      exit_code: 1,
      stdout: """
        Left for a person:
          pack.txt:1: "gone.png" wasn't found
          pack.txt:2: "faces\\\\bo.png" is locked, and should be "faces/bo.png"
          pack.txt:3: "MAP.png" could mean "Map.png" or "map.png"

        3 references: 0 working, 0 in the wrong case, 1 unclear, 1 missing, 1 with backslashes.
        Plan: 0 references to edit, 0 renames, 3 left for a person.

        """,
    }
  })
}

test "a list that's given both ways is read at its first place, and locked" with scenarios {
  with_game(faces, () => {
    write_file("cast.txt", "gone.png\n")
    write_file("pack.txt", "Faces/ann.png\n")
    expect run_command("assets pack.txt cast.txt --locked ./pack.txt") == CommandResult {
      exit_code: 1,
      stdout: """
        Keep these names:
          "faces" (1 edit, against 1 to rename it "Faces")

        Left for a person:
          pack.txt:1: "Faces/ann.png" is locked, and should be "faces/ann.png"
          cast.txt:1: "gone.png" wasn't found

        2 references: 0 working, 1 in the wrong case, 0 unclear, 1 missing.
        Plan: 0 references to edit, 0 renames, 2 left for a person.

        """,
    }
  })
}

test "a locked list that works is all well" with scenarios {
  with_game(faces, () => {
    write_file("cast.txt", "faces/bo.png\n")
    write_file("pack.txt", "faces/ann.png\n")
    expect run_command("assets cast.txt --locked pack.txt") == CommandResult {
      stdout: """
        2 references: 2 working, 0 in the wrong case, 0 unclear, 0 missing.
        Plan: 0 references to edit, 0 renames, 0 left for a person.

        """,
    }
  })
}

test "a locked line that works rules out the rename that would break it" with scenarios {
  with_game(faces, () => {
    write_file("pack.txt", "faces/bo.png\n")
    input = "Faces/ann.png\n".repeat(3)
    expect run_command("assets - --locked pack.txt", input) == CommandResult {
      exit_code: 1,
      stdout: """
        Edit these references:
          -:1: "Faces/ann.png" -> "faces/ann.png"
          -:2: "Faces/ann.png" -> "faces/ann.png"
          -:3: "Faces/ann.png" -> "faces/ann.png"

        Keep these names:
          "faces" (3 edits, against 2 to rename it "Faces", which a locked list rules out)

        4 references: 1 working, 3 in the wrong case, 0 unclear, 0 missing.
        Plan: 3 references to edit, 0 renames, 0 left for a person.

        """,
    }
  })
}

test "locked standard input needs no edit, so it doesn't stop a script" with scenarios {
  with_game(faces, () => {
    lists = each("--locked -", "- --locked -", "--locked - --locked -")
    result = run_command("--script assets {lists}", input: "Faces/ann.png\n")
    expect result.exit_code == 1 and result.stdout == ""
    expect result.stderr.contains(`-:1: "Faces/ann.png" is locked, and should be "faces/ann.png"`)
  })
}

test "a locked list that can't be read gives no plan" with scenarios {
  with_game(faces, () => {
    write_file("cast.txt", "faces/bo.png\n")
    expect run_command("assets cast.txt --locked nowhere.txt") == CommandResult {
      exit_code: 2,
      stderr: "casehunt: \"nowhere.txt\": no such file or folder\n",
    }

    expect run_command("assets cast.txt --locked -", input: "a\u{0}") == zero_byte_refusal("-")
  })
}

test "a --locked after the asset folder locks every list of a wildcard" with scenarios {
  with_game(faces, () => {
    write_file("cast.txt", "Faces/ann.png\n")
    write_file("vendor/a.txt", "faces/ANN.png\n")
    write_file("vendor/b.txt", "faces/BO.png\n")
    expect run_command("assets cast.txt --locked vendor/a.txt vendor/b.txt") == CommandResult {
      exit_code: 1,
      stdout: """
        Edit these references:
          cast.txt:1: "Faces/ann.png" -> "faces/ann.png"

        Keep these names:
          "faces" (1 edit, against 3 to rename it "Faces")
          "faces/ann.png" (1 edit, against 2 to rename it "ANN.png")
          "faces/bo.png" (1 edit, against 1 to rename it "BO.png")

        Left for a person:
          vendor/a.txt:1: "faces/ANN.png" is locked, and should be "faces/ann.png"
          vendor/b.txt:1: "faces/BO.png" is locked, and should be "faces/bo.png"

        3 references: 0 working, 3 in the wrong case, 0 unclear, 0 missing.
        Plan: 1 reference to edit, 0 renames, 2 left for a person.

        """,
    }
  })
}

test "a --locked after the asset folder reaches past other options" with scenarios {
  with_game(faces, () => {
    write_file("a.txt", "faces/ann.png\n")
    write_file("b.txt", "faces/BO.png\n")
    result = run_command("assets --locked a.txt --script -- b.txt")
    expect result.exit_code == 1 and result.stdout == "" and result.stderr.contains("is locked")
  })
}

test "a --locked before the asset folder takes one list, and locked lists keep their order"
    with scenarios {
  with_game(faces, () => {
    write_file("a.txt", "faces\\ann.png\n")
    write_file("b.txt", "faces\\bo.png\n")
    write_file("c.txt", "gone.png\n")
    write_file("cast.txt", "faces\\bo.png\n")
    command = "--locked a.txt assets cast.txt --locked b.txt - --locked c.txt"
    expect run_command(command, input: ".\\faces\\ann.png\n") == CommandResult {
      exit_code: 1,
      stdout: """
        Edit these references:
          cast.txt:1: "faces\\\\bo.png" -> "faces/bo.png" (backslashes)

        Left for a person:
          a.txt:1: "faces\\\\ann.png" is locked, and should be "faces/ann.png"
          b.txt:1: "faces\\\\bo.png" is locked, and should be "faces/bo.png"
          -:1: ".\\\\faces\\\\ann.png" is locked, and should be "./faces/ann.png"
          c.txt:1: "gone.png" wasn't found

        5 references: 0 working, 0 in the wrong case, 0 unclear, 1 missing, 4 with backslashes.
        Plan: 1 reference to edit, 0 renames, 4 left for a person.

        """,
    }
  })
}

// How a list is put on the command line.
table Lead  | text: Str            | locks: Bool {
  bare      | ""                   | false
  scripted  | "--script "          | false
  locked    | "--locked "          | true
  joined    | "--locked="          | true
  separated | "--locked --script " | true
}

// Every list has one line that needs an edit, so the report shows which are locked, and in what
// order. One of the later lists may be standard input, and those from some point on follow `--`.
test "any command line locks just the lists that it should, in their order" (
  early: List<Bool>,
  later: List<Lead>,
  dash: u8,
  operands: u8,
) with scenarios {
  var command = "", own = List<Text>(), locked = List<Text>()
  for at, is_joined in early {
    command.add("--locked{if is_joined { "=" } else { " " }}early{at} ")
    locked.push("early{at}")
  }

  command.add("assets")
  for at, lead in later {
    name = if at == Int(dash % 8) { "-" } else { "later{at}" }
    command.add(" {lead.text}{name}")
    if later[..=at].any(each_lead => each_lead.locks) { locked.push(name) } else { own.push(name) }
  }

  is_locking = each(false, true)
  command.add(if is_locking { " --locked --" } else { " --" })
  for at in 0..=Int(operands % 3) {
    command.add(" -last{at}")
    if is_locking or later.any(lead => lead.locks) {
      locked.push("-last{at}")
    } else {
      own.push("-last{at}")
    }
  }

  with_game(faces, () => {
    for name in own + locked { write_file("./{name}", `faces\bo.png`) }
    result = run_command(command, input: `faces\bo.png`)
    report = result.stdout + result.stderr
    if command.contains("--script") and own.has("-") {
      expect result.exit_code == 2 and report.contains("give it as a file")
    } else {
      expect lists_with(report, "(backslashes)") == own
        and lists_with(report, "is locked,") == locked
    }
  })
}

fn lists_with(report: Str, words: Str) -> List<Text> {
  report.lines().filter(line => line.contains(words)).map(line => "{line.trim().cut(':').0}")
}

test "a --locked with no list of its own is refused" with scenarios {
  with_game(faces, () => {
    write_file("cast", "faces/bo.png\n")
    command = each(
      "assets cast --locked",
      "assets cast --locked --script --",
      "assets --locked cast --locked",
      "--locked --script cast assets",
      "--locked -- cast assets",
    )
    expect run_command(command) == CommandResult {
      exit_code: 2,
      stderr: "casehunt: --locked needs a value after it: LIST (see --help)\n",
    }
  })
}

test "a locked list or a dash isn't taken for the asset folder" with scenarios {
  with_game(faces, () => {
    result = run_command(each("--locked assets", "--locked=assets", "- assets"))
    expect result.exit_code == 2 and result.stderr.contains("ASSETS")
  })
}

test "the help says how far --locked reaches" with scenarios {
  with_game(faces, () => {
    result = run_command(each("--help", "-h", "assets --locked cast --help"))
    expect result.exit_code == 0 and result.stdout.contains("locks every list after it")
  })
}

// In Shift-JIS, these are two different letters.
fn a_in_katakana(ending: Str) -> List<u8> { concat([[0x83], "A", ending]) }
fn di_in_katakana(ending: Str) -> List<u8> { concat([[0x83], "a", ending]) }

fn write_asset(name: [u8]) { write_file("assets/{system.decode_file_name(name)}", "") }

test "a Japanese letter isn't taken for another in a different case" with scenarios {
  with_game(faces, () => {
    write_asset(di_in_katakana(".png"))
    count = each(1, 2)
    report =
      run_command("assets", input: List.filled(count, a_in_katakana(".png\n")).join([])).stdout
    expect report.contains(`-:1: "\x83A.png" wasn't found`)
    expect report.contains("Plan: 0 references to edit, 0 renames, {count} left for a person.")
  })
}

test "two Japanese letters aren't twins, and the rest of their names has a case" with scenarios {
  with_game(faces, () => {
    write_asset(a_in_katakana(".png"))
    write_asset(di_in_katakana(".png"))
    expect run_command("assets", input: a_in_katakana(".png")) == CommandResult { stdout: all_well }
    expect run_command("assets", input: a_in_katakana(".PNG")).stdout
      .contains(`-:1: "\x83A.PNG" -> "\x83A.png"`)
  })
}

test "a letter after a Japanese one in UTF-8 has a case" with scenarios {
  with_game(faces, () => {
    write_file("assets/アa.png", "")
    expect run_command("assets", input: "アA.png\n") == CommandResult {
      exit_code: 1,
      stdout: """
        Edit these references:
          -:1: "アA.png" -> "アa.png"

        Keep these names:
          "アa.png" (1 edit, against 1 to rename it "アA.png")

        1 reference: 0 working, 1 in the wrong case, 0 unclear, 0 missing.
        Plan: 1 reference to edit, 0 renames, 0 left for a person.

        """,
    }
  })
}

// What can come before a letter. The program escapes a stray byte as a code point such as U+10FE83,
// and a name can really hold one of those too.
table Before     | bytes: [u8]                    | is_valid: Bool {
  nothing        | []                             | true
  katakana       | [0xe3, 0x82, 0xa2]             | true
  escape         | [0xf4, 0x8f, 0xba, 0x83]       | true
  last_escape    | [0xf4, 0x8f, 0xbb, 0xbf]       | true
  stray_then_dot | [0x83, '.']                    | true
  shift_jis      | [0x83]                         | false
  latin          | [0xe9]                         | false
  highest        | [0xff]                         | false
  cut_katakana   | [0xe3, 0x82]                   | false
  cut_escape     | [0xf4, 0x8f, 0xba]             | false
  broken_escape  | [0xf4, 0x8f, 0xba, 0xe9]       | false
  escape_and_one | [0xf4, 0x8f, 0xba, 0x83, 0x83] | false
  surrogate      | [0xed, 0xa0, 0x80]             | false
}

table Letter | lower: Str | upper: Str {
  ascii      | "a"        | "A"
  accented   | "é"        | "É"
  kelvin     | "k"        | "\u{212a}"
}

data Piece { before: Before, letter: Letter, is_upper: Bool, is_miswritten: Bool }

fn Piece.bytes(self, is_upper: Bool) -> List<u8> {
  concat([@before.bytes, if is_upper { @letter.upper } else { @letter.lower }])
}

test "a name is found in another case unless that's of a letter after a stray byte" (
  pieces: [Piece; 3],
) with scenarios {
  name = system.decode_file_name(pieces.flat_map(piece => piece.bytes(piece.is_upper)))
  written = pieces.flat_map(piece => piece.bytes(piece.is_upper != piece.is_miswritten))
  is_found = pieces.all(piece => piece.before.is_valid or not piece.is_miswritten)
  with_game(faces, () => {
    write_file("assets/{name}/file", "")
    write_file("outside/{name}", "")
    make_link("assets/door", system.any_path(system.decode_file_name(written)))
    lines = [
      concat([written, "/FILE"]),
      concat([written, `\file`]),
      concat(["../outside/", written]),
      concat(["door/file"]),
    ]
    report = run_command("assets", input: lines.join(['\n'])).stdout
    if is_found {
      expect report.contains(" 0 left for a person.")
    } else {
      expect report.contains("Plan: 0 references to edit, 0 renames, 4 left for a person.")
    }
  })
}

test "what a twin would save by a spelling that it can't have counts for nothing" with scenarios {
  with_game(twins, () => {
    input = "Art/a\n".repeat(4) + "ART/a\n".repeat(2) + "ART/b\n".repeat(3)
    expect run_command("assets", input) == CommandResult {
      exit_code: 1,
      stdout: """
        Edit these references:
          -:1: "Art/a" -> "art/a"
          -:2: "Art/a" -> "art/a"
          -:3: "Art/a" -> "art/a"
          -:4: "Art/a" -> "art/a"
          -:5: "ART/a" -> "art/a"
          -:6: "ART/a" -> "art/a"

        Then rename, in this order:
          "Art" -> "ART" (1 edit, against 3 to keep it)

        Keep these names:
          "art" (6 edits, against 3 to rename it "Art", which its twin rules out)

        Mended with no edit of their own:
          -:7: "ART/b"
          -:8: "ART/b"
          -:9: "ART/b"

        9 references: 0 working, 9 in the wrong case, 0 unclear, 0 missing.
        Plan: 6 references to edit, 1 rename, 0 left for a person.

        """,
    }
  })
}

test "a twin that loses a spelling gets the cheapest that's left" with scenarios {
  with_game(twins, () => {
    input = "Art/a\n".repeat(5) + "ART/a\n".repeat(3) + "aRT/a\n".repeat(2) + "ART/b\n".repeat(4)
    expect run_command("assets", input) == CommandResult {
      exit_code: 1,
      stdout: """
        Edit these references:
          -:1: "Art/a" -> "aRT/a"
          -:2: "Art/a" -> "aRT/a"
          -:3: "Art/a" -> "aRT/a"
          -:4: "Art/a" -> "aRT/a"
          -:5: "Art/a" -> "aRT/a"
          -:6: "ART/a" -> "aRT/a"
          -:7: "ART/a" -> "aRT/a"
          -:8: "ART/a" -> "aRT/a"

        Then rename, in this order:
          "art" -> "aRT" (9 edits, against 10 to keep it)
          "Art" -> "ART" (1 edit, against 4 to keep it)

        Mended with no edit of their own:
          -:9: "aRT/a"
          -:10: "aRT/a"
          -:11: "ART/b"
          -:12: "ART/b"
          -:13: "ART/b"
          -:14: "ART/b"

        14 references: 0 working, 14 in the wrong case, 0 unclear, 0 missing.
        Plan: 8 references to edit, 2 renames, 0 left for a person.

        """,
    }
  })
}
