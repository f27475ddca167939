// What a plan does with a locked list.
import server/scenarios { CommandResult, run_command, write_file }
import ../main { faces, with_game, zero_byte_refusal }

test "a locked line in the wrong case is left for a person" with scenarios {
  with_game(faces, () => {
    write_file("cast.txt", "faces/Bo.png\n")
    write_file("pack.txt", "faces/ANN.png\n")
    expect run_command("assets cast.txt --locked pack.txt") == CommandResult {
      exit_code: 1,
      stdout: """
        Edit these references:
          cast.txt:1: "faces/Bo.png" -> "faces/bo.png"

        Keep these names:
          "faces/ann.png" (1 edit, against 1 to rename it "ANN.png")
          "faces/bo.png" (1 edit, against 1 to rename it "Bo.png")

        Left for a person:
          pack.txt:1: "faces/ANN.png" is locked, and should be "faces/ann.png"

        2 references: 0 working, 2 in the wrong case, 0 unclear, 0 missing.
        Plan: 1 reference to edit, 0 renames, 1 left for a person.

        """,
    }
  })
}

test "locked lists are read last, and have their say" with scenarios {
  with_game(faces, () => {
    write_file("cast.txt", "faces/bo.png\nFaces/bo.png\n")
    write_file("pack.txt", "Faces/ann.png\n")
    write_file("more.txt", "Faces/Ann.png\n")
    expect run_command("--locked pack.txt --locked more.txt assets cast.txt") == CommandResult {
      exit_code: 1,
      stdout: """
        Edit these references:
          cast.txt:1: "faces/bo.png" -> "Faces/bo.png" (knock-on)

        Then rename, in this order:
          "faces" -> "Faces" (2 edits, against 3 to keep it)

        Keep these names:
          "faces/ann.png" (1 edit, against 2 to rename it "Ann.png")

        Mended with no edit of their own:
          cast.txt:2: "Faces/bo.png"
          pack.txt:1: "Faces/ann.png"

        Left for a person:
          more.txt:1: "Faces/Ann.png" is locked, and should be "Faces/ann.png"

        4 references: 1 working, 3 in the wrong case, 0 unclear, 0 missing.
        Plan: 1 reference to edit, 1 rename, 1 left for a person.

        """,
    }
  })
}

test "a locked list alone leaves standard input unread, and its problems keep their order"
    with scenarios {
  with_game(faces, () => {
    write_file("assets/map.png", "")
    write_file("assets/Map.png", "")
    write_file("pack.txt", "gone.png\r\nfaces\\bo.png\r\nMAP.png\r\n")
    expect run_command("assets --locked pack.txt", input: "unread.png\n") == CommandResult {
      exit_code: 1,
      stdout: """
        Left for a person:
          pack.txt:1: "gone.png" wasn't found
          pack.txt:2: "faces\\\\bo.png" is locked, and should be "faces/bo.png"
          pack.txt:3: "MAP.png" could mean "Map.png" or "map.png"

        3 references: 0 working, 0 in the wrong case, 1 unclear, 1 missing, 1 with backslashes.
        Plan: 0 references to edit, 0 renames, 3 left for a person.

        """,
    }
  })
}

test "a list that's given both ways is read at its first place, and locked" with scenarios {
  with_game(faces, () => {
    write_file("cast.txt", "gone.png\n")
    write_file("pack.txt", "Faces/ann.png\n")
    expect run_command("assets pack.txt cast.txt --locked ./pack.txt") == CommandResult {
      exit_code: 1,
      stdout: """
        Keep these names:
          "faces" (1 edit, against 1 to rename it "Faces")

        Left for a person:
          pack.txt:1: "Faces/ann.png" is locked, and should be "faces/ann.png"
          cast.txt:1: "gone.png" wasn't found

        2 references: 0 working, 1 in the wrong case, 0 unclear, 1 missing.
        Plan: 0 references to edit, 0 renames, 2 left for a person.

        """,
    }
  })
}

test "a locked list that works is all well" with scenarios {
  with_game(faces, () => {
    write_file("cast.txt", "faces/bo.png\n")
    write_file("pack.txt", "faces/ann.png\n")
    expect run_command("assets cast.txt --locked pack.txt") == CommandResult {
      stdout: """
        2 references: 2 working, 0 in the wrong case, 0 unclear, 0 missing.
        Plan: 0 references to edit, 0 renames, 0 left for a person.

        """,
    }
  })
}

test "a locked line that works rules out the rename that would break it" with scenarios {
  with_game(faces, () => {
    write_file("pack.txt", "faces/bo.png\n")
    input = "Faces/ann.png\n".repeat(3)
    expect run_command("assets - --locked pack.txt", input) == CommandResult {
      exit_code: 1,
      stdout: """
        Edit these references:
          -:1: "Faces/ann.png" -> "faces/ann.png"
          -:2: "Faces/ann.png" -> "faces/ann.png"
          -:3: "Faces/ann.png" -> "faces/ann.png"

        Keep these names:
          "faces" (3 edits, against 2 to rename it "Faces", which a locked list rules out)

        4 references: 1 working, 3 in the wrong case, 0 unclear, 0 missing.
        Plan: 3 references to edit, 0 renames, 0 left for a person.

        """,
    }
  })
}

test "locked standard input needs no edit, so it doesn't stop a script" with scenarios {
  with_game(faces, () => {
    lists = each("--locked -", "- --locked -", "--locked - --locked -")
    result = run_command("--script assets {lists}", input: "Faces/ann.png\n")
    expect result.exit_code == 1 and result.stdout == ""
    expect result.stderr.contains(`-:1: "Faces/ann.png" is locked, and should be "faces/ann.png"`)
  })
}

test "a locked list that can't be read gives no plan" with scenarios {
  with_game(faces, () => {
    write_file("cast.txt", "faces/bo.png\n")
    expect run_command("assets cast.txt --locked nowhere.txt") == CommandResult {
      exit_code: 2,
      stderr: "casehunt: \"nowhere.txt\": no such file or folder\n",
    }

    expect run_command("assets cast.txt --locked -", input: "a\u{0}") == zero_byte_refusal("-")
  })
}

test "a twin and a locked list are each named as what rules out a rename" with scenarios {
  with_game(faces, () => {
    write_file("assets/art/a", "")
    write_file("assets/Art/b", "")
    write_file("cast.txt", "Faces/ann.png\nFaces/ann.png\nFaces/ann.png\nArt/a\nArt/a\n")
    write_file("pack.txt", "faces/bo.png\n")
    expect run_command("assets cast.txt --locked pack.txt") == CommandResult {
      exit_code: 1,
      stdout: """
        Edit these references:
          cast.txt:1: "Faces/ann.png" -> "faces/ann.png"
          cast.txt:2: "Faces/ann.png" -> "faces/ann.png"
          cast.txt:3: "Faces/ann.png" -> "faces/ann.png"
          cast.txt:4: "Art/a" -> "art/a"
          cast.txt:5: "Art/a" -> "art/a"

        Keep these names:
          "art" (2 edits, against 1 to rename it "Art", which its twin rules out)
          "faces" (3 edits, against 2 to rename it "Faces", which a locked list rules out)

        6 references: 1 working, 5 in the wrong case, 0 unclear, 0 missing.
        Plan: 5 references to edit, 0 renames, 0 left for a person.

        """,
    }
  })
}
