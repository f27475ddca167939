import random
import system
import ./samples { references_of, tree_of }

fn plan_for(tree: Tree, paths: Str) -> Plan { make(tree, references_of(paths.words().list())) }

// Gives the renames in order, and then what each reference says afterward.
fn outline(entries: [Str], paths: Str) -> Text {
  tree = tree_of(entries)
  plan = plan_for(tree, paths)
  renames = plan.decisions
    .filter(decision => decision.is_renamed)
    .map(decision => "{tree.path(decision.entry)} to {decision.rival}, ")
  renames.join("") + plan.findings.map(finding => finding.new_path()).join(" ")
}

test "one wrong reference is edited, since that ties with a rename" {
  expect outline(["hero"], "Hero") == "hero"
}

test "a rename brings its knock-on edits" {
  expect outline(["art/a", "art/b"], "Art/a Art/a Art/b art/b")
    == "art to Art, Art/a Art/a Art/b Art/b"
}

test "each name in a path is weighed by itself" {
  expect outline(["art/a", "art/b"], "Art/A art/A art/b") == "art/a to A, art/A art/A art/b"
}

test "what's in a folder is renamed before the folder" {
  expect outline(["art/a"], "ART/A ART/A") == "art/a to A, art to ART, ART/A ART/A"
}

test "an edit changes only the names, including one that `..` then leaves" {
  expect outline(["art/a", "sfx/"], "./SFX/..//Art/a /game/assets/art/A art/")
    == "./sfx/..//art/a /game/assets/art/a art/"
}

test "ambiguous and missing references aren't edited, and don't count" {
  expect outline(["art/ab", "art/AB", "art/c"], "Art/Ab Art/Ab Art/gone Art/c")
    == "Art/Ab Art/Ab Art/gone art/c"
}

test "a reference that names one twin exactly follows its folder's rename" {
  expect outline(["art/a", "art/A", "art/c"], "art/A Art/c Art/c Art/c")
    == "art to Art, Art/A Art/c Art/c Art/c"
}

test "an ambiguous reference still needs a person when its folder's rename makes it exact" {
  expect outline(["art/a", "art/A", "art/c"], "Art/a Art/c Art/c")
    == "art to Art, Art/a Art/c Art/c"
  expect plan_for(tree_of(["art/a", "art/A"]), "Art/a").findings[0].resolution.needs_person()
  expect plan_for(tree_of(["Art/a", "Art/A"]), "Art/a").findings[0].resolution.needs_person()
}

test "a folder isn't renamed onto its twin" {
  expect outline(["art/a", "Art/b"], "Art/a Art/a Art/a") == "art/a art/a art/a"
}

test "a spelling that two twins want goes to the one that saves more" {
  expect outline(["art/a", "Art/b"], "ART/a ART/a ART/b ART/b ART/b")
    == "Art to ART, art/a art/a ART/b ART/b ART/b"
}

test "if two twins save the same, the first by name gets the spelling, whatever the lines' order" {
  paths = each("ART/a ART/a ART/b ART/b", "ART/b ART/b ART/a ART/a")
  expect outline(["Art/b", "art/a"], paths).starts_with("Art to ART, ")
}

test "a twin's rename never settles an ambiguous reference" {
  expect outline(["art/a", "Art/a", "Art/b"], "ART/a ART/b ART/b") == "ART/a Art/b Art/b"
}

test "a name doesn't take the spelling that its twin gives up" {
  expect outline(["art/a", "Art/b"], "Art/a ".repeat(3) + "ART/b ".repeat(3))
    == "Art to ART, art/a art/a art/a ART/b ART/b ART/b"
}

test "an ambiguous reference holds up a twin that has none of its files" {
  expect outline(["art/ab", "art/AB", "Art/c"], "ART/Ab ART/c ART/c") == "ART/Ab Art/c Art/c"
}

test "a dangling link isn't one of two files" {
  expect outline(["hero", "Hero -> gone"], "Hero") == "hero"
}

// ẞ takes three bytes, and ß two. So the first name just fits in 255 bytes, and the second doesn't.
test "a name doesn't take a spelling that's too long for Linux" {
  byte = system.decode_file_name([each('x', 0xe9)])
  for (size, renames) in [(252, true), (253, false)] {
    rest = byte.repeat(size)
    plan = plan_for(tree_of(["ß{rest}"]), "ß{rest} " + "ẞ{rest} ".repeat(3))
    expect plan.decisions[0].is_renamed == renames
  }
}

test "a link counts toward a spelling, and follows a rename, even if no list uses it" {
  entries: [Str] = ["art/a", "x/up -> ../art/a"]
  expect outline(entries, "Art/a Art/a") == "art/a art/a ../art/a"
  expect outline(entries, "Art/a Art/a Art/a") == "art to Art, Art/a Art/a Art/a ../Art/a"
}

test "a link in the wrong case is mended, and its own name is weighed apart from its target's" {
  expect outline(["art/a", "pics -> ART"], "Pics/a Pics/a") == "pics to Pics, Pics/a Pics/a art"
}

test "a link that's spelled right isn't edited to go around one that the plan mends" {
  expect outline(["art/x", "a -> pics/x", "pics -> ART", "Pics -> art"], "") == "pics/x art art"
}

test "a dangling link isn't reported, and an ambiguous one is left alone" {
  expect outline(["ab", "AB", "lock -> gone", "x -> Ab"], "X") == "X Ab"
}

test "a line with backslashes holds up twins if it's unclear or blocked, but not if it's missing" {
  entries: [Str] = ["art/a", "Art/a", "Art/b", "door -> ART"]
  expect outline(entries[..3], `art\a ART/b ART/b`) == `art\a Art/b Art/b`
  expect outline(entries[..3], `art\gone ART/b ART/b`) == `Art to ART, art\gone ART/b ART/b`

  blocked = plan_for(tree_of(entries), `door\b`).findings[0]
  expect blocked.resolution.outcome is :blocked and blocked.new_path() == `door\b`
}

test "a line with backslashes that's unclear as it's written isn't tried again" {
  expect outline([`ab\c`, `AB\c`, "Ab/c"], `Ab\c`) == `Ab\c`
}

test "every backslash is read as a slash, or none is" {
  expect outline([`art/a\b`], `art\a\b Art/a\b`) == `art\a\b art/a\b`
}

test "a backslash in a link's target is part of a name" {
  expect outline(["art/a", `hero -> art\a`], "Hero") == "Hero"
}

test "a link whose second meaning is 40 links away is left alone, and so is a reference through it" {
  chain = List.filled_by(37, n => "l{n + 2} -> l{n + 1}")
  others: [Str] = ["l0", "here -> .", "l1 -> here/here/l0", "ab", "Ab -> l38", "door -> AB"]
  plan = plan_for(tree_of(chain.map(link => link[..]) + others), "door")
  expect plan.findings[0].resolution.outcome is :blocked
  expect plan.findings.all(finding => finding.new_path() == finding.reference.path)
}

test "a second meaning isn't lost after a route that has used up its links" {
  path = "a/../".repeat(40) + "XY"
  finding = plan_for(tree_of(["A/", "a -> A", "xy", "z", "Xy -> z"]), path).findings[0]
  expect finding.resolution.outcome is :ambiguous and finding.new_path() == path
}

test "a locked line that works keeps its names, and no others" {
  expect outline(["art/a", "art/b"], "!art/a " + "Art/B ".repeat(3))
    == "art/b to B, art/a art/B art/B art/B"
}

test "a locked line keeps a name that `..` then leaves, and a twin that it spells" {
  expect outline(["art/", "a"], "!art/../a Art Art Art") == "art/../a art art art"
  expect outline(["ab/a", "AB/a", "ab/b"], "!ab/a Ab/b Ab/b Ab/b") == "ab/a ab/b ab/b ab/b"
}

test "a locked line keeps a link's name, but the link follows a rename" {
  expect outline(["art/a", "pics -> art"], "!pics/a " + "Pics Art ".repeat(3))
    == "art to Art, pics/a " + "pics Art ".repeat(3) + "Art"
}

test "a locked line that's broken counts toward a spelling, and holds up no rename" {
  expect outline(["art/a"], "!Art/a !Art/a !Art/a art/a") == "art to Art, Art/a Art/a Art/a Art/a"
  expect outline(["art/a"], "!art/A Art/a Art/a Art/a") == "art to Art, art/A Art/a Art/a Art/a"
}

test "the rehearsal rejects a rename that would break a locked line" {
  tree = tree_of(["art/a"])
  var plan = plan_for(tree, "art/a Art/a Art/a Art/a")
  plan.findings[0].reference.is_locked = true
  expect not is_sound(tree, plan)
}

test "the rehearsal rejects a link that's left behind" {
  tree = tree_of(["art/a", "pics -> art"])
  var plan = plan_for(tree, "Art Art Art")
  plan.findings[3].right_path = "art"
  expect not is_sound(tree, plan)
}

test "the rehearsal rejects a lost edit, a lost rename, a guess and a collision" {
  tree = tree_of(["art/a", "x/ab", "x/AB"])
  good = plan_for(tree, "art/a Art/a Art/a Art/a x/Ab")
  expect is_sound(tree, good)

  var no_edit = good, guess = good, collision = good
  no_edit.findings[0].right_path = "art/a"
  guess.findings[4].right_path = "x/ab"
  collision.decisions.push(Decision {
    ..good.decisions[0],
    entry: good.findings[4].resolution.meanings[0],
    rival: "AB",
  })

  for bad in [no_edit, Plan { ..good, decisions: [] }, guess, collision] {
    expect not is_sound(tree, bad)
  }
}

test "the rehearsal rejects a reference that would reach the other twin" {
  tree = tree_of(["a", "A"])
  var plan = plan_for(tree, "a")
  plan.findings[0].right_path = "A"
  expect not is_sound(tree, plan)
}

// With so few names, generated paths often meet, and often have twins.
table Word | text: Str {
  lower    | "ab"
  title    | "Ab"
  upper    | "AB"
  other    | "c"
  shout    | "C"
}

fn path_of(words: (Word, Word)) -> Text { "{words.0.text}/{words.1.text}" }

// The model knows a tree only as a list of its files' paths, each a folder and a name.
fn model_target(files: [Text], path: Str) -> Int? {
  if files.find_where(file => file == path) is some(exact) { return exact }
  if files.count(file => file.equals_no_case_ascii(path)) != 1 { return none }
  files.find_where(file => file.equals_no_case_ascii(path))
}

fn first_names(path: Str, count: Int) -> Text { path.split('/').list()[..count].join("/") }
fn name_at(path: Str, depth: Int) -> Str { path.split('/').list()[depth] }

// Carries out the renames in their order, as `mv` would.
fn model_renames(tree: Tree, plan: Plan, take files: List<Text>) -> List<Text> {
  for decision in plan.decisions.filter(decision => decision.is_renamed) {
    from = tree.path(decision.entry)
    to = if from.has('/') { "{name_at(from, 0)}/{decision.rival}" } else { decision.rival }
    expect not files.any(file => file == to or file.starts_with("{to}/"))
    for edit file in files {
      if file == from or file.starts_with("{from}/") { file = to + file[from.size..] }
    }
  }

  files
}

test "a plan follows the spec's rules" (entries: List<(Word, Word)>, uses: List<(Word, Word)>) {
  files = Set.of(entries.map(path_of)).keys()
  paths = uses.map(path_of)
  tree = tree_of(files.map(file => file[..]))
  plan = plan_for(tree, paths.join(" "))
  renamed = model_renames(tree, plan, files)

  for at, path in paths {
    finding = plan.findings[at]
    expect finding.new_path()
      == if model_target(files, path) is some(n) { renamed[n] } else { path }
    expect finding.resolution.needs_person()
      == (files.count(file => file.equals_no_case_ascii(path)) != 1)
  }

  for n, file in files {
    for depth in 0..2 {
      entry = first_names(file, depth + 1)
      mentions = paths
        .filter(
          path => model_target(files, path) is some(m) and first_names(files[m], depth + 1) == entry
        )
        .map(path => "{name_at(path, depth)}")
      was = name_at(file, depth)
      now = name_at(renamed[n], depth)
      expect now == was or model_cost(was, now, mentions) < model_cost(was, was, mentions)

      has_twin = files
        .map(other => first_names(other, depth + 1))
        .any(other => other != entry and other.equals_no_case_ascii(entry))
      if not has_twin {
        expect Word.all.all(
          word => model_cost(was, now, mentions) <= model_cost(was, word.text, mentions)
        )
      }
    }
  }
}

fn model_cost(was: Str, now: Str, mentions: [Text]) -> Int {
  (mentions + [was]).count(written => written != now)
}

// Each link is on one of three levels, and leads to the level below. All end at the one file.
test "a link that names an entry exactly goes through it, in whatever order they're listed" (
  links: List<(u8, Word, Word)>,
) {
  descriptions =
    links.map(((level, name, target)) => "{name.text}{level % 3 + 1} -> {target.text}{level % 3}")
  tree = tree_of(descriptions.map(link => link[..]) + ["ab0"])
  for finding in plan_for(tree, "").findings {
    if tree.find(tree.top, finding.reference.path) is some(exact)
        and finding.resolution.route()?.named != [exact] {
      expect Resolver(tree).resolve_link(tree, exact).outcome is :missing
    }
  }
}

// Three twins each hold a file of their own, and compete for three free spellings.
test "no twin loses a spelling to one that saves fewer edits by it" {
  var rng = random.new(each(0..1000))
  times = List.filled_by(3, _ => List.filled_by(6, _ => Int(rng.below(7))))
  spellings: [Str] = ["art", "Art", "aRt", "ART", "ARt", "arT"]
  var paths = ""
  for twin, counts in times {
    for at, count in counts { paths.add("{spellings[at]}/{twin} ".repeat(count)) }
  }

  tree = tree_of(["art/0", "Art/1", "aRt/2"])
  renames = plan_for(tree, paths).decisions.filter(decision => decision.is_renamed)
  chosen = List.filled_by(3, twin => {
    rename = renames.first_where(decision => tree.path(decision.entry) == spellings[twin])
    if rename is none { return twin }
    spellings.find_where(spelling => spelling == rename?.rival) else panic("it was mentioned")
  })

  // What each twin would save by each spelling, after paying for the rename.
  savings = List.filled_by(3, twin => List.filled_by(6, at => {
    if at == twin { 0 } else { times[twin][at] - times[twin][twin] - 1 }
  }))

  for twin, own in chosen {
    expect own == twin or (own >= 3 and savings[twin][own] > 0)
    for wanted in 3..6 {
      if savings[twin][wanted] > savings[twin][own] {
        expect chosen.find(wanted) is some(winner)
          and savings[winner][wanted] >= savings[twin][wanted]
      }
    }
  }
}
