import ./plan
import ./samples { references_of, tree_of }

fn report_for(entries: [Str], paths: [Str]) -> Text {
  tree = tree_of(entries)
  render(tree, plan.make(tree, references_of(paths)))
}

test "a report with every section" {
  entries: [Str] = ["art/ann", "art/bo", "sfx/hit", "sfx/HIT"]
  paths: [Str] = ["Art/ann", "Art/ann", "Art/BO", "art/bo", "sfx/Hit", "sfx/hit", "sfx/miss"]
  expect report_for(entries, paths) == """
    Edit these references:
      cast:3: "Art/BO" -> "Art/bo"
      cast:4: "art/bo" -> "Art/bo" (knock-on)

    Then rename, in this order:
      "art" -> "Art" (2 edits, against 3 to keep it)

    Keep these names:
      "art/bo" (1 edit, against 2 to rename it "BO")

    Mended with no edit of their own:
      cast:1: "Art/ann"
      cast:2: "Art/ann"

    Left for a person:
      cast:5: "sfx/Hit" could mean "sfx/HIT" or "sfx/hit"
      cast:6: "sfx/hit" works here, but with case ignored it could mean "sfx/HIT" or "sfx/hit"
      cast:7: "sfx/miss" wasn't found

    7 references: 2 working, 3 in the wrong case, 1 unclear, 1 missing.
    Plan: 2 references to edit, 1 rename, 3 left for a person.

    """
}

test "a locked line is mended by the renames, or else left for a person in its order" {
  paths: [Str] = ["!Art/ann", "!Art/BO", "gone", `!Art\ann`, "!pics/ann", "Art/bo"]
  expect report_for(["art/ann", "art/bo", "pics -> Art"], paths) == """
    Rename, in this order:
      "art" -> "Art" (1 edit, against 5 to keep it)

    Keep these names:
      "art/bo" (1 edit, against 2 to rename it "BO")

    Mended with no edit of their own:
      cast:1: "Art/ann"
      cast:5: "pics/ann"
      cast:6: "Art/bo"
      link "pics": "Art"

    Left for a person:
      cast:2: "Art/BO" is locked, and should be "Art/bo"
      cast:3: "gone" wasn't found
      cast:4: "Art\\\\ann" is locked, and should be "Art/ann"

    7 references, counting 1 link: 0 working, 5 in the wrong case, 0 unclear, 1 missing, 1 with backslashes.
    Plan: 0 references to edit, 1 rename, 3 left for a person.

    """
}

test "a cheaper spelling that can't be had is explained" {
  expect report_for(["art/a", "Art/b"], ["Art/a", "Art/a"])
    .contains(`"art" (2 edits, against 1 to rename it "Art", which its twin rules out)`)

  expect report_for(["art/a"], ["!art/a", "Art/a", "Art/a", "Art/a"])
    .contains(`"art" (3 edits, against 2 to rename it "Art", which a locked list rules out)`)

  rest = "x".repeat(253)
  longer = "ẞ{rest}"
  expect report_for(["ß{rest}"], [longer, longer]).contains(", which is too long a name)")
}

test quote {
  "Élodie 2.png"                       => `"Élodie 2.png"`
  `a"b\c`                              => `"a\"b\\c"`
  "a\nb\u{1b}"                         => `"a\x0ab\x1b"`
  system.decode_file_name(['a', 0xe9]) => `"a\xe9"`
}
