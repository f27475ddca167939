// Writes a shell script that carries out a plan. The plan goes in as quoted words, and script.sh
// has the code that acts on them.
import codec
import sha256
import system
import ./editing { Edit }
import ./lists { Origin }
import ./plan { Finding, Plan }
import ./shell
import ./tree { Tree }

const code: [u8] = embed "script.sh"

const opening = """
  #!/bin/sh
  \{
  # Carries out a plan from casehunt. Run it from the folder that casehunt was run from.
  # Each part is between braces, and only the last changes the game, so it's safe to cut short.


  """

type Uneditable { list: Text }

Uneditable is Shown {
  fn text(self) -> LogLine {
    "\"{system.unquoted_line(@list)}\": a script can't edit this list, so give it as a file"
  }
}

// `assets` is the asset folder's path, as it was typed.
pub fn render(assets: Str, tree: Tree, plan: Plan, origins: [Origin]) -> List<u8> {
  // It's refused just if the plan edits a line of a list that no script could find.
  claim fails == any list in origins { is_stuck(plan, list) }

  edit_count = plan.findings.count(finding => finding.new_path() != finding.reference.path)
  renames = plan.decisions
    .filter(decision => decision.is_renamed)
    .map(decision => step_at([tree.path(decision.entry), decision.rival]))
  if edit_count == 0 and renames.is_empty() { return [] }

  summary = "Done: {edit_count.with_noun("reference", "references")} edited, "
    + "{renames.size.with_noun("rename", "renames")}."
  links = plan.findings.filter_map(finding => link_step(tree, finding))
  (each_list, saved_edits) = list_parts(plan, origins)
  concat([
    opening,
    concat(["assets=", word(as_operand(assets)), "\nsummary=", word(summary), "\n\n"]),
    each_list,
    locks(origins),
    function("each_link", "path, old target, new target", links),
    function("each_rename", "path, new name", renames),
    code,
    "}\n\n",
    saved_edits,
    // With a newline after it, the script could lose its last byte and still run.
    "\{ carry_out; }",
  ])
}

spec fn is_stuck(plan: Plan, list: Origin) -> Bool {
  list.whereabouts is not :known(_) and any at, finding in plan.findings {
    list.start <= at < list.end
      and finding.reference.source is :line(_, _)
      and finding.new_path() != finding.reference.path
  }
}

// Returns each_list, and the parts that save the lists' edits.
fn list_parts(plan: Plan, origins: [Origin]) -> (List<u8>, List<u8>) {
  claim fails == any list in origins { is_stuck(plan, list) }

  var steps = List<List<u8>>(), saves = List<u8>()
  for at, list in origins {
    edits = plan.findings[list.start..list.end].filter_map(line_edit)
    if list.whereabouts is :known(file) {
      new_text = editing.edited(file.text, edits)
      facts: List<Text> = [digest(file.text), digest(new_text), "{new_text.size}", "{at + 1}"]
      for path in file.paths {
        steps.push(command(`on_list "$1"`, [as_operand(path)] + copy facts))
      }

      for group in edits.chunks(edits_per_part) { saves.append(save_part(at + 1, group)) }
    } else if not edits.is_empty() {
      fail Uneditable { list: list.name }
    }
  }

  (
    function("each_list", "path, old SHA-256, new SHA-256, new size, number", steps),
    if saves.is_empty() { saves } else { concat(["\{ make_work; }\n", saves]) },
  )
}

// Returns each_locked, and the devices and inodes of the locked files that were read as streams.
fn locks(origins: [Origin]) -> List<u8> {
  locked = origins.filter(list => list.is_locked)
  traces = locked.flat_map(list => list.traces)
  paths = locked.flat_map(list => list.whereabouts.paths()) + traces.filter_map(trace => trace.path)
  files = traces.map(trace => " {u64.wrap(trace.device)}:{u64.wrap(trace.inode)} ").join("")
  function("each_locked", "path", paths.map(path => command(`"$1"`, [as_operand(path)])))
    + concat(["locked_files=", word(files), "\n\n"])
}

fn line_edit(finding: Finding) -> Edit? {
  :line(_, line) = finding.reference.source else return none
  if finding.new_path() == finding.reference.path { return none }
  Edit {
    line,
    old_path: system.raw_name_bytes(finding.reference.path),
    new_path: system.raw_name_bytes(finding.new_path()),
  }
}

// The more that a shell holds, the longer it takes to start each tool. So the edits aren't kept in
// a function. They come in small parts, which the shell saves to a file and forgets one at a time.
const edits_per_part = 1000

fn save_part(list_number: Int, edits: [Edit]) -> List<u8> {
  rows = edits.map(change => {
    paths = [shell.quote(change.old_path), shell.quote(change.new_path)]
    concat([" \\\n  {change.line} ", paths.join([' '])])
  })

  concat(["\{ save_edits {list_number}", rows.join([]), "\n}\n"])
}

fn link_step(tree: Tree, finding: Finding) -> List<u8>? {
  :link(link) = finding.reference.source else return none
  if finding.new_path() == finding.reference.path { return none }
  step_at([tree.path(link), finding.reference.path, finding.new_path()])
}

fn digest(text: [u8]) -> Text { codec.hex(sha256.sha256(text)) }

// A shell recurses once for each command in a row, so too many would overflow its stack.
const commands_per_group = 1000

fn function(name: Str, columns: Str, commands: [List<u8>]) -> List<u8> {
  groups =
    commands.chunks(commands_per_group).map(group => concat([" \{\n", group.join([]), " }\n"]))
  concat(["{name}() \{\n : # {columns}\n", groups.join([]), "}\n\n"])
}

fn step_at(words: [Text]) -> List<u8> { command(`at "$1"`, words) }

fn command(start: Str, words: [Text]) -> List<u8> {
  concat(["  {start} ", words.map(text => word(text)).join([' ']), "\n"])
}

fn word(text: Str) -> List<u8> { shell.quote(system.raw_name_bytes(text)) }

// No tool takes such a path for an option, and cd doesn't look for it along CDPATH.
fn as_operand(path: Str) -> Text {
  if path.starts_with("/") { path } else { "./{path}" }
}
