// References and links that leave the asset folder.
import file_details
import server/scenarios { CommandResult, main_host, run_command, write_file }
import ../main { all_well, art, make_link, with_game }

test "a path that leaves the asset folder is followed in any case" with scenarios {
  with_game(art, () => {
    write_file("common/fonts/serif.ttf", "")
    make_link("assets/shared", "../common")
    report = run_command("assets", input: "Shared/fonts/serif.ttf\nshared/Fonts/serif.ttf").stdout
    expect report.contains(`-:1: "Shared/fonts/serif.ttf" -> "shared/fonts/serif.ttf"`)
    expect report.contains(`-:2: "shared/Fonts/serif.ttf" -> "shared/fonts/serif.ttf"`)
  })
}

test "a wrong name in a linked folder is found, and its references are edited" with scenarios {
  with_game(art, () => {
    write_file("common/serif.ttf", "")
    make_link("assets/fonts", "../common")
    report = run_command("assets", input: "fonts/Serif.ttf\n".repeat(3)).stdout
    expect report.contains(`-:1: "fonts/Serif.ttf" -> "fonts/serif.ttf"`)
    expect report.contains("Plan: 3 references to edit, 0 renames, 0 left for a person.")
  })
}

test "twins in a linked folder are left for a person" with scenarios {
  with_game(art, () => {
    for name in ["serif.ttf", "Serif.ttf"] { write_file("common/{name}", "") }
    make_link("assets/fonts", "../common")
    report = run_command("assets", input: "Fonts/serif.ttf\nfonts/serif.ttf").stdout
    expect report.contains("Plan: 0 references to edit, 0 renames, 2 left for a person.")
  })
}

test "a link with a wrong name outside doesn't lose its references to its twin" with scenarios {
  with_game(art, () => {
    write_file("common/ann.png", "")
    make_link("assets/art/Ann.png", "../../Common/ann.png")
    expect run_command("assets", input: "art/Ann.png").stdout
      .contains(`"art/Ann.png" could mean "/here/common/ann.png" or "art/ann.png"`)
  })
}

test "a reference that comes back through a link outside keeps its folder's name" with scenarios {
  with_game(art, () => {
    make_link("pictures", "assets/art")
    report = run_command("assets", input: "../pictures/ann.png\n" + "Art/bo.png\n".repeat(3)).stdout
    expect report.contains(`"art" (3 edits, against 1 to rename it "Art", which a link outside`)
    expect report.contains("Plan: 3 references to edit, 0 renames, 0 left for a person.")
  })
}

test "a link outside that's in the wrong case is left for a person" with scenarios {
  with_game(art, () => {
    make_link("pictures", "assets/Art")
    expect run_command("assets", input: "../pictures/ann.png").stdout
      .contains(`means "art/ann.png", but goes through a link that the plan can't mend`)
  })
}

test "what this user may not reach outside the asset folder is missing" with scenarios {
  with_game(art, () => {
    write_file("common/serif.ttf", "")
    expect run_command("assets", input: "../common/serif.ttf") == CommandResult { stdout: all_well }

    // It needn't be allowed to list the folder.
    main_host().run_function(() => file_details.chmod("common", 0o111) catch e { panic("{e}") })
    expect run_command("assets", input: "../common/serif.ttf") == CommandResult { stdout: all_well }

    main_host().run_function(() => file_details.chmod("common", 0) catch e { panic("{e}") })
    result = run_command("assets", input: "../common/serif.ttf")
    expect result.exit_code == 1 and result.stdout.contains(`"../common/serif.ttf" wasn't found`)
  })
}

test "a name outside is kept, and has no line in the report" with scenarios {
  files: [(Str, Str)] = [("assets/ann.png", ""), ("common/serif.ttf", "")]
  with_game(files, () => {
    input = "../Common/Serif.ttf\n../Common/Serif.ttf\n.//Ann.png\n"
    expect run_command("assets", input) == CommandResult {
      exit_code: 1,
      stdout: """
        Edit these references:
          -:1: "../Common/Serif.ttf" -> "../common/serif.ttf"
          -:2: "../Common/Serif.ttf" -> "../common/serif.ttf"
          -:3: ".//Ann.png" -> ".//ann.png"

        Keep these names:
          "ann.png" (1 edit, against 1 to rename it "Ann.png")

        3 references: 0 working, 3 in the wrong case, 0 unclear, 0 missing.
        Plan: 3 references to edit, 0 renames, 0 left for a person.

        """,
    }
  })
}
