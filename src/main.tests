// These tests run the real main on a simulated machine. They cover a whole plan and the exit codes.
// Each other subject has a file in scenes/, which shares the helpers here.
import file_details
import server/scenarios { CommandResult, main_host, run_command, start_command, write_file }

// The games that tests start from, as each file's path and text.
pub const art: [(Str, Str)] = [
  ("assets/art/ann.png", ""),
  ("assets/art/bo.png", ""),
  ("good", "art/ann.png\n"),
  ("bad", "Art/bo.png\n"),
]

pub const faces: [(Str, Str)] = [("assets/faces/ann.png", ""), ("assets/faces/bo.png", "")]
pub const twins: [(Str, Str)] = [("assets/art/a", ""), ("assets/Art/b", "")]

pub fn with_game(files: [(Str, Str)], scene: fn()) {
  scenarios.run(main, autostart: false, () => {
    for (path, text) in files { write_file(path, text) }
    scene()
  })
}

pub fn make_link(at: Path, target: Path) {
  main_host().run_function(() => file_details.make_symlink(target, at) catch e { panic("{e}") })
}

pub const ann_twice = "Faces/ann.png\nFaces/ann.png\n"

pub const all_well = """
  1 reference: 1 working, 0 in the wrong case, 0 unclear, 0 missing.
  Plan: 0 references to edit, 0 renames, 0 left for a person.

  """

pub fn zero_byte_refusal(list: Str) -> CommandResult {
  CommandResult {
    exit_code: 2,
    stderr: "casehunt: \"{list}\": it has a zero byte, as UTF-16 does, so save it as UTF-8\n",
  }
}

test "working references exit with 0, from a list or standard input" with scenarios {
  with_game(art, () => {
    expect run_command("assets good") == CommandResult { stdout: all_well }
    expect run_command("assets", input: "art/bo.png") == CommandResult { stdout: all_well }
  })
}

test "several lists are weighed together" with scenarios {
  with_game(art, () => {
    expect run_command("assets good bad -", input: "Art/ann.png\nArt/bo.png\n") == CommandResult {
      exit_code: 1,
      stdout: """
        Edit these references:
          good:1: "art/ann.png" -> "Art/ann.png" (knock-on)

        Then rename, in this order:
          "art" -> "Art" (2 edits, against 3 to keep it)

        Mended with no edit of their own:
          bad:1: "Art/bo.png"
          -:1: "Art/ann.png"
          -:2: "Art/bo.png"

        4 references: 1 working, 3 in the wrong case, 0 unclear, 0 missing.
        Plan: 1 reference to edit, 1 rename, 0 left for a person.

        """,
    }
  })
}

test "a rename's knock-on edits include the links that it would break" with scenarios {
  with_game(art, () => {
    make_link("assets/hero.png", "art/ann.png")
    expect run_command("assets", input: "Art/bo.png\n".repeat(3) + "hero.png") == CommandResult {
      exit_code: 1,
      stdout: """
        Edit these references:
          link "hero.png": "art/ann.png" -> "Art/ann.png" (knock-on)

        Then rename, in this order:
          "art" -> "Art" (2 edits, against 3 to keep it)

        Mended with no edit of their own:
          -:1: "Art/bo.png"
          -:2: "Art/bo.png"
          -:3: "Art/bo.png"

        5 references, counting 1 link: 2 working, 3 in the wrong case, 0 unclear, 0 missing.
        Plan: 1 reference to edit, 1 rename, 0 left for a person.

        """,
    }
  })
}

test "with no edits, the renames' heading has no Then" with scenarios {
  with_game(faces, () => {
    write_file("cast.txt", "Faces/ann.png\nFaces/bo.png\n")
    expect run_command("assets cast.txt") == CommandResult {
      exit_code: 1,
      stdout: """
        Rename, in this order:
          "faces" -> "Faces" (1 edit, against 2 to keep it)

        Mended with no edit of their own:
          cast.txt:1: "Faces/ann.png"
          cast.txt:2: "Faces/bo.png"

        2 references: 0 working, 2 in the wrong case, 0 unclear, 0 missing.
        Plan: 0 references to edit, 1 rename, 0 left for a person.

        """,
    }
  })
}

test "a file is renamed before its folder" with scenarios {
  files: [(Str, Str)] = [("assets/art/ann.png", "")]
  with_game(files, () => {
    input = "ART/Ann.png\nART/Ann.png\n"
    expect run_command("assets", input) == CommandResult {
      exit_code: 1,
      stdout: """
        Rename, in this order:
          "art/ann.png" -> "art/Ann.png" (1 edit, against 2 to keep it)
          "art" -> "ART" (1 edit, against 2 to keep it)

        Mended with no edit of their own:
          -:1: "ART/Ann.png"
          -:2: "ART/Ann.png"

        2 references: 0 working, 2 in the wrong case, 0 unclear, 0 missing.
        Plan: 0 references to edit, 2 renames, 0 left for a person.

        """,
    }
  })
}

test "accented letters have a case, ß isn't ss, and odd bytes are escaped" with scenarios {
  files: [(Str, Str)] = [("assets/élodie.png", ""), ("assets/straße.png", "")]
  with_game(files, () => {
    input = "ÉLODIE.png\nSTRASSE.png\nsay \"hi\"\u{1b}.png\n"
    expect run_command("assets", input) == CommandResult {
      exit_code: 1,
      stdout: """
        Edit these references:
          -:1: "ÉLODIE.png" -> "élodie.png"

        Keep these names:
          "élodie.png" (1 edit, against 1 to rename it "ÉLODIE.png")

        Left for a person:
          -:2: "STRASSE.png" wasn't found
          -:3: "say \\"hi\\"\\x1b.png" wasn't found

        3 references: 0 working, 1 in the wrong case, 0 unclear, 2 missing.
        Plan: 1 reference to edit, 0 renames, 2 left for a person.

        """,
    }
  })
}

test "a missing file or a twin is something to do" with scenarios {
  with_game(art, () => {
    expect run_command("assets", input: "art/cy.png").exit_code == 1
    write_file("assets/art/Ann.png", "")
    expect run_command("assets good").exit_code == 1
  })
}

test "a name that Linux would refuse is missing, unless it has a zero byte" with scenarios {
  with_game(art, () => {
    expect run_command("assets", input: "/{"x".repeat(5000)}").stdout
      .contains("1 reference: 0 working, 0 in the wrong case, 0 unclear, 1 missing.")
    expect run_command("assets", input: each("/a\u{0}b", "a\u{0}b")) == zero_byte_refusal("-")
  })
}

test "what can't be read gives exit code 2 and no plan" with scenarios {
  with_game(art, () => {
    expect run_command("gone good")
      == CommandResult { exit_code: 2, stderr: "casehunt: \"gone\": no such file or folder\n" }
    expect run_command("assets good gone")
      == CommandResult { exit_code: 2, stderr: "casehunt: \"gone\": no such file or folder\n" }
    expect run_command("good good") is CommandResult { exit_code: 2, stdout: "", .. }
    expect run_command("").exit_code == 2

    main_host().run_function(() => file_details.chmod("assets/art", 0) catch e { panic("{e}") })
    expect run_command("assets good")
      == CommandResult { exit_code: 2, stderr: "casehunt: \"assets/art\": access is denied\n" }
  })
}

test "a reader that goes away ends the tool with 141" with scenarios {
  with_game(art, () => {
    process = start_command("assets good")
    process.close_output()
    expect process.wait_for_exit(1m) == 141
  })
}
