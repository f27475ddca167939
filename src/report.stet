// Words a plan for the person who'll carry it out. Every path is given as it is today, which is why
// the edits come before the renames.
import system
import ./plan { Decision, Finding, Plan }
import ./spelling
import ./tree { Tree }

data Lines {
  edits: List<Text> = [],
  renames: List<Text> = [],
  kept: List<Text> = [],
  mended: List<Text> = [],
  for_person: List<Text> = [],
}

pub fn render(tree: Tree, plan: Plan) -> Text {
  lines = lines_of(tree, plan)
  rename = if lines.edits.is_empty() { "Rename" } else { "Then rename" }
  section("Edit these references", lines.edits)
    + section("{rename}, in this order", lines.renames)
    + section("Keep these names", lines.kept.sorted())
    + section("Mended with no edit of their own", lines.mended)
    + section("Left for a person", lines.for_person)
    + "{census(plan.findings)}\n"
    + "Plan: {lines.edits.size.with_noun("reference", "references")} to edit, "
    + "{lines.renames.size.with_noun("rename", "renames")}, "
    + "{lines.for_person.size.with_commas()} left for a person.\n"
}

// Each of the plan's edits, renames and problems gets one line, in order, and nothing else does.
// What a line says is only tested.
fn lines_of(tree: Tree, plan: Plan) -> Lines {
  claim result.edits
    == plan.findings
      .filter(finding => finding.new_path() != finding.reference.path)
      .map(finding => edit_line(tree, finding))
  claim result.renames == plan.decisions
    .filter(decision => decision.is_renamed)
    .map(decision => rename_line(tree, decision))
  claim result.for_person == plan.findings.filter_map(finding => problem_line(tree, finding))

  var lines = Lines {}
  for finding in plan.findings {
    if finding.is_edited() {
      lines.edits.push(edit_line(tree, finding))
    } else if finding.is_mended_without_edit() {
      lines.mended.push(heading(tree, finding))
    }

    if problem_line(tree, finding) is some(line) { lines.for_person.push(line) }
  }

  for decision in plan.decisions {
    if decision.is_renamed {
      lines.renames.push(rename_line(tree, decision))
    } else {
      lines.kept.push(kept_line(tree, decision))
    }
  }

  lines
}

fn section(title: Str, lines: [Text]) -> Text {
  if lines.is_empty() { return "" }
  var text = "{title}:\n"
  for line in lines { text.add("  {line}\n") }
  text + "\n"
}

fn census(findings: [Finding]) -> Text {
  var working = 0, wrong_case = 0, unclear = 0, missing = 0, backslashes = 0
  for finding in findings {
    match finding.status() {
      :working => working += 1
      :wrong_case => wrong_case += 1
      :backslashes => backslashes += 1
      :unclear => unclear += 1
      :missing => missing += 1
    }
  }

  links = findings.count(finding => finding.reference.source is :link(_))
  among = if links == 0 { "" } else { ", counting {links.with_noun("link", "links")}" }
  apart = if backslashes == 0 { "" } else { ", {backslashes.with_commas()} with backslashes" }
  "{findings.size.with_noun("reference", "references")}{among}: {working.with_commas()} working, "
    + "{wrong_case.with_commas()} in the wrong case, {unclear.with_commas()} unclear, "
    + "{missing.with_commas()} missing{apart}."
}

fn heading(tree: Tree, finding: Finding) -> Text {
  match finding.reference.source {
    :line(list, number) => "{escape(list)}:{number}: {quote(finding.reference.path)}"
    :link(link) => "link {quote(tree.path(link))}: {quote(finding.reference.path)}"
  }
}

fn edit_line(tree: Tree, finding: Finding) -> Text {
  note = match finding.status() {
    :working => " (knock-on)"
    :backslashes => " (backslashes)"
    else => ""
  }

  "{heading(tree, finding)} -> {quote(finding.new_path())}{note}"
}

fn problem_line(tree: Tree, finding: Finding) -> Text? {
  claim (result is not none) == finding.needs_person()

  problem = try finding.problem()
  meanings = finding.resolution.meanings.map(id => quote(tree.path(id))).sorted().join(" or ")
  explanation = match problem {
    :second_meaning => "works here, but with case ignored it could mean {meanings}"
    :locked => "is locked, and should be {quote(finding.right_path)}"
    :ambiguous => "could mean {meanings}"
    :blocked => "means {meanings}, but goes through a link that the plan can't mend"
    :missing => "wasn't found"
  }

  "{heading(tree, finding)} {explanation}"
}

fn rename_line(tree: Tree, decision: Decision) -> Text {
  path = tree.path(decision.entry)
  new_path = "{path.trim_suffix(tree.entries[decision.entry].name)}{decision.rival}"
  costs = comparison(decision.edits_to_rename, decision.edits_to_keep)
  "{quote(path)} -> {quote(new_path)} ({costs} to keep it)"
}

fn kept_line(tree: Tree, decision: Decision) -> Text {
  costs = comparison(decision.edits_to_keep, decision.edits_to_rename)
  obstacle = if decision.edits_to_keep <= decision.edits_to_rename {
    ""
  } else if not spelling.fits_on_disk(decision.rival) {
    ", which is too long a name"
  } else if decision.is_linked_from_outside {
    ", which a link outside the asset folder rules out"
  } else if decision.is_in_working_locked_line {
    ", which a locked list rules out"
  } else {
    ", which its twin rules out"
  }

  "{quote(tree.path(decision.entry))} ({costs} to rename it {quote(decision.rival)}{obstacle})"
}

fn comparison(chosen: Int, other: Int) -> Text {
  "{chosen.with_noun("edit", "edits")}, against {other.with_commas()}"
}

fn quote(text: Str) -> Text { "\"{escape(text)}\"" }

// A name can hold any byte but a slash, so it mustn't be able to end its line, close its quotes or
// steer the terminal. No two names come out the same.
fn escape(text: Str) -> Text {
  var escaped = ""
  for char in text.chars {
    if char is '"' | '\\' {
      escaped.add("\\{char}")
    } else if char.is_unsafe_to_print() {
      for byte in system.raw_name_bytes("{char}") { escaped.add("\\x{Int(byte).hex(2)}") }
    } else {
      escaped.push_char(char)
    }
  }

  escaped
}
