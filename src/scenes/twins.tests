// Twins that compete for a spelling.
import server/scenarios { CommandResult, run_command }
import ../main { twins, with_game }

test "what a twin would save by a spelling that it can't have counts for nothing" with scenarios {
  with_game(twins, () => {
    input = "Art/a\n".repeat(4) + "ART/a\n".repeat(2) + "ART/b\n".repeat(3)
    expect run_command("assets", input) == CommandResult {
      exit_code: 1,
      stdout: """
        Edit these references:
          -:1: "Art/a" -> "art/a"
          -:2: "Art/a" -> "art/a"
          -:3: "Art/a" -> "art/a"
          -:4: "Art/a" -> "art/a"
          -:5: "ART/a" -> "art/a"
          -:6: "ART/a" -> "art/a"

        Then rename, in this order:
          "Art" -> "ART" (1 edit, against 3 to keep it)

        Keep these names:
          "art" (6 edits, against 3 to rename it "Art", which its twin rules out)

        Mended with no edit of their own:
          -:7: "ART/b"
          -:8: "ART/b"
          -:9: "ART/b"

        9 references: 0 working, 9 in the wrong case, 0 unclear, 0 missing.
        Plan: 6 references to edit, 1 rename, 0 left for a person.

        """,
    }
  })
}

test "a twin that loses a spelling gets the cheapest that's left" with scenarios {
  with_game(twins, () => {
    input = "Art/a\n".repeat(5) + "ART/a\n".repeat(3) + "aRT/a\n".repeat(2) + "ART/b\n".repeat(4)
    expect run_command("assets", input) == CommandResult {
      exit_code: 1,
      stdout: """
        Edit these references:
          -:1: "Art/a" -> "aRT/a"
          -:2: "Art/a" -> "aRT/a"
          -:3: "Art/a" -> "aRT/a"
          -:4: "Art/a" -> "aRT/a"
          -:5: "Art/a" -> "aRT/a"
          -:6: "ART/a" -> "aRT/a"
          -:7: "ART/a" -> "aRT/a"
          -:8: "ART/a" -> "aRT/a"

        Then rename, in this order:
          "art" -> "aRT" (9 edits, against 10 to keep it)
          "Art" -> "ART" (1 edit, against 4 to keep it)

        Mended with no edit of their own:
          -:9: "aRT/a"
          -:10: "aRT/a"
          -:11: "ART/b"
          -:12: "ART/b"
          -:13: "ART/b"
          -:14: "ART/b"

        14 references: 0 working, 14 in the wrong case, 0 unclear, 0 missing.
        Plan: 8 references to edit, 2 renames, 0 left for a person.

        """,
    }
  })
}

test "a working line that spells one twin follows a rename, and stays listed" with scenarios {
  files: [(Str, Str)] = [
    ("assets/art/map.png", ""),
    ("assets/art/Map.png", ""),
    ("assets/art/cy.png", ""),
  ]
  with_game(files, () => {
    input = "art/map.png\nArt/cy.png\nArt/cy.png\nArt/cy.png\n"
    expect run_command("assets", input) == CommandResult {
      exit_code: 1,
      stdout: """
        Edit these references:
          -:1: "art/map.png" -> "Art/map.png" (knock-on)

        Then rename, in this order:
          "art" -> "Art" (2 edits, against 3 to keep it)

        Mended with no edit of their own:
          -:2: "Art/cy.png"
          -:3: "Art/cy.png"
          -:4: "Art/cy.png"

        Left for a person:
          -:1: "art/map.png" works here, but with case ignored it could mean "art/Map.png" or "art/map.png"

        4 references: 1 working, 3 in the wrong case, 0 unclear, 0 missing.
        Plan: 1 reference to edit, 1 rename, 1 left for a person.

        """,
    }
  })
}

test "of two twins that save the same by a spelling, the first by name gets it" with scenarios {
  with_game(twins, () => {
    input = "ART/a\nART/a\nART/b\nART/b\n"
    expect run_command("assets", input) == CommandResult {
      exit_code: 1,
      stdout: """
        Edit these references:
          -:1: "ART/a" -> "art/a"
          -:2: "ART/a" -> "art/a"

        Then rename, in this order:
          "Art" -> "ART" (1 edit, against 2 to keep it)

        Keep these names:
          "art" (2 edits, against 1 to rename it "ART", which its twin rules out)

        Mended with no edit of their own:
          -:3: "ART/b"
          -:4: "ART/b"

        4 references: 0 working, 4 in the wrong case, 0 unclear, 0 missing.
        Plan: 2 references to edit, 1 rename, 0 left for a person.

        """,
    }
  })
}
