fn name_of(current: Str, mentions: Str) -> Name {
  Name { current, mentions: mentions.words().map(word => "{word}") }
}

fn spelling_of_art(mentions: Str) -> Text { choose([name_of("art", mentions)])[0] }

test spelling_of_art {
  ""                    => "art"
  "Art"                 => "art"  // One edit ties with one rename.
  "Art Art"             => "Art"
  "Art Art art"         => "art"
  "Art Art Art art"     => "Art"
  "Art ART aRT"         => "art"
  "Art Art ART ART ART" => "ART"
  "Art ART ART Art"     => "Art"  // Of two new spellings that tie, the first one met wins.
}

test "a rename counts as an edit, beside its knock-on edits" {
  name = name_of("art", "Art Art Art art")
  expect name.edits("art") == 3 and name.edits("Art") == 2
}

test "a pinned name stays" {
  expect choose([Name { ..name_of("art", "Art Art"), is_pinned: true }]) == ["art"]
}

test "a name doesn't take a twin's spelling, old or new" {
  expect choose([name_of("art", "Art Art"), name_of("Art", "")]) == ["art", "Art"]
  expect choose([name_of("art", "ART ART ART ART"), name_of("Art", "ART ART ART aRT aRT")])
    == ["ART", "aRT"]
  expect choose([name_of("art", "ART ART"), name_of("Art", "ART ART ART aRT aRT")])
    == ["art", "ART"]
}

test "a pinned twin holds no spelling but its own" {
  pinned = Name { ..name_of("art", "ART ART ART"), is_pinned: true }
  expect choose([pinned, name_of("Art", "ART ART")]) == ["art", "ART"]
}

test "a twin's second choice has to beat the others' bids for it" {
  twins = [
    name_of("art", "ART ".repeat(6)),
    name_of("Art", "ART ".repeat(5) + "aRT aRT"),
    name_of("aRt", "aRT aRT aRT"),
  ]
  expect choose(twins) == ["ART", "Art", "aRT"]
}

test "the rival is the commonest other spelling" {
  expect name_of("art", "art art art ART Art Art").rival() == "Art"
  expect name_of("art", "art").rival() is none
}
