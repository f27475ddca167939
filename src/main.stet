// casehunt ASSETS [LIST...] [--locked LIST...]
import cli
import io
import ./command { Options }
import ./disk
import ./lists
import ./plan
import ./promises
import ./report
import ./script

// The checker changes nothing on disk, and starts no program that could.
claim never uses files except [files.read]
claim never uses programs

// Any plan that's printed keeps its promises, for the references that were read.
claim before report.render(tree, repairs) {
  last lists.read_all returned input and promises.are_kept(tree, input.references, repairs)
}

// No plan edits a line of a locked list.
claim before report.render(_, repairs) {
  last lists.read_all returned input and every list in input.lists {
    not list.is_locked or every at in list.start..list.end {
      repairs.findings[at].new_path() == input.references[at].path
    }
  }
}

// A script is for the same plan as the report, and for the lists as they were read.
claim before script.render(_, tree, repairs, origins) {
  (any report.render(reported_tree, reported) returned _ {
    identical(reported_tree, tree) and identical(reported, repairs)
  })
    and last lists.read_all returned input
    and origins == input.lists
}

// Returns whether all is well.
fn run(options: Options) -> Bool {
  // It prints the report on one plan, or else the script for it, and nothing more.
  claim if succeeds and options.script {
    report.render.calls.size == 1
      and script.render.calls.size == 1
      and (any script.render returned commands { io.printed() == commands })
      and any report.render returned text { Stderr.write(text.bytes) returned :done }
  }

  claim if script.render failed { fails and io.printed() == [] }
  claim if succeeds and not options.script {
    report.render.calls.size == 1 and any report.render returned text { io.printed() == text }
  }

  var tree = disk.read_tree(options.assets.path())
  input = lists.read_all(options.lists, options.locked, is_for_script: options.script)
  disk.read_surroundings(edit tree, input.references)
  repairs = plan.make(tree, input.references)
  text = report.render(tree, repairs)
  if options.script {
    commands = script.render(options.assets.text(), tree, repairs, input.lists)
    if Stderr.write(text) is :failed(reason) { fail io.Error { path: "standard error", reason } }
    io.with_stdout(print => print(commands))
  } else {
    io.with_stdout(print => print(text))
  }

  repairs.is_all_well()
}

fn main() -> u8 {
  options = command.read() catch e {
    if e.reason is not :help { return cli.report(e) }
    Console.print(command.help)
    return 0
  }

  is_all_well = run(options) catch e { return io.report(2, "casehunt: {e}") }
  if is_all_well { 0 } else { 1 }
}
