// Lines that are written with backslashes, as on Windows.
import server/scenarios { CommandResult, run_command, write_file }
import ../main { ann_twice, art, faces, make_link, with_game }

test "a line with backslashes has its say, and is edited" with scenarios {
  with_game(faces, () => {
    input = ann_twice + "faces\\bo.png\n"
    expect run_command("assets", input) == CommandResult {
      exit_code: 1,
      stdout: """
        Edit these references:
          -:1: "Faces/ann.png" -> "faces/ann.png"
          -:2: "Faces/ann.png" -> "faces/ann.png"
          -:3: "faces\\\\bo.png" -> "faces/bo.png" (backslashes)

        Keep these names:
          "faces" (2 edits, against 2 to rename it "Faces")

        3 references: 0 working, 2 in the wrong case, 0 unclear, 0 missing, 1 with backslashes.
        Plan: 3 references to edit, 0 renames, 0 left for a person.

        """,
    }
  })
}

test "a line with backslashes takes the plan's spellings, and its slashes cost nothing"
    with scenarios {
  with_game(faces, () => {
    input = ann_twice + "Faces\\Bo.png\r\n.\\faces/bo.png\r\n"
    expect run_command("assets", input) == CommandResult {
      exit_code: 1,
      stdout: """
        Edit these references:
          -:3: "Faces\\\\Bo.png" -> "Faces/bo.png" (backslashes)
          -:4: ".\\\\faces/bo.png" -> "./Faces/bo.png" (backslashes)

        Then rename, in this order:
          "faces" -> "Faces" (2 edits, against 3 to keep it)

        Keep these names:
          "faces/bo.png" (1 edit, against 2 to rename it "Bo.png")

        Mended with no edit of their own:
          -:1: "Faces/ann.png"
          -:2: "Faces/ann.png"

        4 references: 0 working, 2 in the wrong case, 0 unclear, 0 missing, 2 with backslashes.
        Plan: 2 references to edit, 1 rename, 0 left for a person.

        """,
    }
  })
}

test "backslashes alone are something to do" with scenarios {
  with_game(faces, () => {
    input = "faces/ann.png\nfaces\\bo.png\n"
    expect run_command("assets", input) == CommandResult {
      exit_code: 1,
      stdout: """
        Edit these references:
          -:2: "faces\\\\bo.png" -> "faces/bo.png" (backslashes)

        2 references: 1 working, 0 in the wrong case, 0 unclear, 0 missing, 1 with backslashes.
        Plan: 1 reference to edit, 0 renames, 0 left for a person.

        """,
    }
  })
}

test "a line that finds a name with a backslash in it keeps that file" with scenarios {
  with_game(faces, () => {
    for path in [`ui\ok.png`, "ui/ok.png"] { write_file("assets/{path}", "") }
    input = "ui\\ok.png\nUI\\ok.png\n"
    expect run_command("assets", input) == CommandResult {
      exit_code: 1,
      stdout: """
        Edit these references:
          -:2: "UI\\\\ok.png" -> "ui\\\\ok.png"

        Keep these names:
          "ui\\\\ok.png" (1 edit, against 2 to rename it "UI\\\\ok.png")

        2 references: 1 working, 1 in the wrong case, 0 unclear, 0 missing.
        Plan: 1 reference to edit, 0 renames, 0 left for a person.

        """,
    }
  })
}

test "a line with backslashes is unclear among twins, even if it spells one" with scenarios {
  with_game(faces, () => {
    for name in ["map.png", "Map.png"] { write_file("assets/art/{name}", "") }
    input = "art\\map.png\nart\\gone.png\n"
    expect run_command("assets", input) == CommandResult {
      exit_code: 1,
      stdout: """
        Left for a person:
          -:1: "art\\\\map.png" could mean "art/Map.png" or "art/map.png"
          -:2: "art\\\\gone.png" wasn't found

        2 references: 0 working, 0 in the wrong case, 1 unclear, 1 missing.
        Plan: 0 references to edit, 0 renames, 2 left for a person.

        """,
    }
  })
}

test "a line with backslashes is followed out of the asset folder and back" with scenarios {
  with_game(art, () => {
    make_link("common", "elsewhere")
    write_file("elsewhere/serif.ttf", "")
    make_link("elsewhere/pictures", "../assets/art")
    input = "..\\Common\\pictures\\ann.png\n" + "Art/bo.png\n".repeat(3)
    report = run_command("assets", input).stdout
    expect report.contains(`-> "../common/pictures/ann.png" (backslashes)`)
    expect report.contains("Plan: 4 references to edit, 0 renames, 0 left for a person.")
  })
}

test "a line that's found as it's written isn't followed with slashes too" with scenarios {
  with_game(art, () => {
    // It's two links outside before the name is found. With slashes, it would hold up a rename.
    make_link("common", "near")
    make_link("near", "far")
    write_file(`far/pictures\ann.png`, "")
    make_link("far/pictures", "../assets/art")
    input = "../common/pictures\\ann.png\n" + "Art/bo.png\n".repeat(3)
    expect run_command("assets", input).stdout
      .contains("Plan: 0 references to edit, 1 rename, 0 left for a person.")
  })
}
