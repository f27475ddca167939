// Writes a shell script that carries out a plan. After its first line, the script is made of parts:
//
//   { settings, tables, code }  sets $assets and $summary, and defines the functions
//   { make_work }               makes the temporary folder, if any list has edits
//   { save_edits ... }          saves some of a list's edits there, and is repeated for the rest
//   { carry_out }               checks everything, and then changes the game
//
// The shell runs no part until it has read the closing brace, so a script that's cut short changes
// nothing. The plan goes in as quoted words, and script.sh has the code that acts on them.
import codec
import sha256
import system
import ./editing { Edit }
import ./lists { Origin }
import ./plan { Finding, Plan }
import ./shell
import ./tree { Tree }
import ./whereabouts { ListFile }

const code: [u8] = embed "script.sh"

const preface = """
  # Carries out a plan from casehunt. Run it from the folder that casehunt was run from.
  # Each part is between braces, and only the last changes the game, so it's safe to cut short.

  """

type Uneditable { list: Text }

Uneditable is Shown {
  fn text(self) -> LogLine {
    "\"{system.unquoted_line(@list)}\": a script can't edit this list, so give it as a file"
  }
}

// A list that the script can find, and the plan's edits to it.
data FoundList { number: Int, file: read ListFile, edits: List<Edit> }

// `assets` is the asset folder's path, as it was typed.
pub fn render(assets: Str, tree: Tree, plan: Plan, origins: [Origin]) -> List<u8> {
  // It's refused just if the plan edits a line of a list that no script could find.
  claim fails == any list in origins { is_stuck(plan, list) }

  edit_count = plan.findings.count(finding => finding.is_edited())
  renames = plan.decisions
    .filter(decision => decision.is_renamed)
    .map(decision => step_at([tree.path(decision.entry), decision.rival]))
  if edit_count == 0 and renames.is_empty() { return [] }

  summary = "Done: {edit_count.with_noun("reference", "references")} edited, "
    + "{renames.size.with_noun("rename", "renames")}."
  links = plan.findings.filter_map(finding => link_step(tree, finding))
  found = found_lists(plan, origins)
  definitions = concat([
    preface,
    concat(["assets=", word(as_operand(assets)), "\nsummary=", word(summary), "\n\n"]),
    list_table(found),
    locked_table(origins),
    function("each_link", "path, old target, new target", links),
    function("each_rename", "path, new name", renames),
    code,
  ])

  concat(["#!/bin/sh", script_part(definitions), saving_parts(found), script_part("carry_out")])
}

// No newline follows the brace, or the script could lose its last byte and still run.
fn script_part(commands: [u8]) -> List<u8> { concat(["\n\{ ", commands, "\n}"]) }

spec fn is_stuck(plan: Plan, list: Origin) -> Bool {
  list.whereabouts is not :known(_) and any at, finding in plan.findings {
    list.start <= at < list.end
      and finding.reference.source is :line(_, _)
      and finding.new_path() != finding.reference.path
  }
}

fn found_lists(plan: Plan, origins: [Origin]) -> List<FoundList> {
  claim fails == any list in origins { is_stuck(plan, list) }

  var found = List<FoundList>()
  for at, list in origins {
    edits = plan.findings[list.start..list.end].filter_map(line_edit)
    if list.whereabouts is :known(file) {
      found.push(FoundList { number: at + 1, file, edits })
    } else if not edits.is_empty() {
      fail Uneditable { list: list.name }
    }
  }

  found
}

// A list has a row for each of its paths, since they may be separate files in a copy of the folder.
fn list_table(found: [FoundList]) -> List<u8> {
  rows = found.flat_map(list => {
    new_text = editing.edited(list.file.text, list.edits)
    facts: List<Text> = [
      digest(list.file.text),
      digest(new_text),
      "{new_text.size}",
      "{list.number}",
    ]
    list.file.paths.map(path => command(`on_list "$1"`, [as_operand(path)] + copy facts))
  })

  function("each_list", "path, old SHA-256, new SHA-256, new size, number", rows)
}

// A locked file has a row for each way that it was given. Only a trace's row has an inode.
fn locked_table(origins: [Origin]) -> List<u8> {
  locked = origins.filter(list => list.is_locked)
  by_path = locked.flat_map(list => list.whereabouts.paths().map(path => locked_row(path, "")))
  by_trace = locked.flat_map(list => list.traces.map(trace => {
    locked_row(trace.path, "{u64.wrap(trace.device)}:{u64.wrap(trace.inode)}")
  }))

  function(
    "each_locked",
    "path, device:inode when it was read. Either may be empty.",
    by_path + by_trace,
  )
}

fn locked_row(path: Str?, inode: Str) -> List<u8> {
  command(`"$1"`, [path.map(as_operand) else "", inode])
}

fn line_edit(finding: Finding) -> Edit? {
  :line(_, line) = finding.reference.source else return none
  if not finding.is_edited() { return none }
  Edit {
    line,
    old_path: system.raw_name_bytes(finding.reference.path),
    new_path: system.raw_name_bytes(finding.new_path()),
  }
}

// The more that a shell holds, the longer it takes to start each tool. So the edits aren't kept in
// a function. They come in small parts, which the shell saves to a file and forgets one at a time.
const edits_per_part = 1000

fn saving_parts(found: [FoundList]) -> List<u8> {
  if found.all(list => list.edits.is_empty()) { return [] }
  var parts = script_part("make_work")
  for list in found {
    for group in list.edits.chunks(edits_per_part) {
      parts.append(script_part(save_command(list.number, group)))
    }
  }

  parts
}

fn save_command(list_number: Int, edits: [Edit]) -> List<u8> {
  rows = edits.map(change => {
    paths = [shell.quote(change.old_path), shell.quote(change.new_path)]
    concat([" \\\n  {change.line} ", paths.join([' '])])
  })

  concat(["save_edits {list_number}", rows.join([])])
}

fn link_step(tree: Tree, finding: Finding) -> List<u8>? {
  :link(link) = finding.reference.source else return none
  if not finding.is_edited() { return none }
  step_at([tree.path(link), finding.reference.path, finding.new_path()])
}

fn digest(text: [u8]) -> Text { codec.hex(sha256.sha256(text)) }

// A shell recurses once for each command in a row, so too many would overflow its stack.
const commands_per_group = 1000

fn function(name: Str, columns: Str, commands: [List<u8>]) -> List<u8> {
  groups =
    commands.chunks(commands_per_group).map(group => concat([" \{\n", group.join([]), " }\n"]))
  concat(["{name}() \{\n : # {columns}\n", groups.join([]), "}\n\n"])
}

fn step_at(words: [Text]) -> List<u8> { command(`at "$1"`, words) }

fn command(start: Str, words: [Text]) -> List<u8> {
  concat(["  {start} ", words.map(text => word(text)).join([' ']), "\n"])
}

fn word(text: Str) -> List<u8> { shell.quote(system.raw_name_bytes(text)) }

// No tool takes such a path for an option, and cd doesn't look for it along CDPATH.
fn as_operand(path: Str) -> Text {
  if path.starts_with("/") { path } else { "./{path}" }
}
