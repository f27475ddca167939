// Writes a shell script that carries out a plan. The plan goes in as quoted words, and script.sh
// has the code that acts on them.
import system
import ./plan { Plan }
import ./shell
import ./tree { Tree }

const code: [u8] = embed "script.sh"

const opening = """
  #!/bin/sh
  \{
  # Carries out a plan from casehunt. Run it from the folder that casehunt was run from.
  # It's all between two braces, so that none of it runs if it's cut short.


  """

type Uneditable { list: Text }

Uneditable is Shown {
  fn text(self) -> LogLine {
    "\"{system.unquoted_line(@list)}\": a script can't edit a list yet"
  }
}

// `assets` is the asset folder's path, as it was typed.
pub fn render(assets: Str, tree: Tree, plan: Plan) -> List<u8> {
  edits = plan.findings.filter(finding => finding.new_path != finding.reference.path)
  renames = plan.decisions
    .filter(decision => decision.is_renamed)
    .map(decision => step_at([tree.path(decision.entry), decision.rival]))
  if edits.is_empty() and renames.is_empty() { return [] }

  var links = List<List<u8>>()
  for finding in edits {
    match finding.reference.source {
      :line(list, _) => fail Uneditable { list }
      :link(link) =>
        links.push(step_at([tree.path(link), finding.reference.path, finding.new_path]))
    }
  }

  summary = "Done: {edits.size.with_noun("reference", "references")} edited, "
    + "{renames.size.with_noun("rename", "renames")}."
  concat([
    opening,
    "assets=",
    word(as_operand(assets)),
    "\n",
    "summary=",
    word(summary),
    "\n\n",
    function("each_link", "path, old target, new target", links),
    function("each_rename", "path, new name", renames),
    code,
    "}",  // With a newline after it, the script could lose its last byte and still run.
  ])
}

fn function(name: Str, columns: Str, commands: [List<u8>]) -> List<u8> {
  concat(["{name}() \{\n  : # {columns}\n", commands.join([]), "}\n\n"])
}

fn step_at(words: [Text]) -> List<u8> { command(`at "$1"`, words) }

fn command(start: Str, words: [Text]) -> List<u8> {
  concat(["  {start} ", words.map(text => word(text)).join([' ']), "\n"])
}

fn word(text: Str) -> List<u8> { shell.quote(system.raw_name_bytes(text)) }

// No tool takes such a path for an option, and cd doesn't look for it along CDPATH.
fn as_operand(path: Str) -> Text {
  if path.starts_with("/") { path } else { "./{path}" }
}
