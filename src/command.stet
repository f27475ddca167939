// Reads the command line, where a list's place says whether it's locked.
import cli

pub const help = """
  usage: casehunt [options] ASSETS [LIST...] [--locked LIST...]
  Finds asset references that only work where letter case is ignored, and prints a repair plan.
  Exits with 0 if all is well, 1 if there's something to do, and 2 if it couldn't tell.
    ASSETS         the folder that the references start from
    LIST           a file with one reference on each line, or - for standard input (the default)
    --locked LIST  a list to check but never edit (can be repeated)
                   After ASSETS, it locks every list after it, to the end of the command line,
                   so your own lists go first. Before ASSETS, it takes one list.
    --script       print a shell script that carries out the plan, and the report on standard error
    -h, --help
  """

pub data Options {
  assets: cli.File,
  lists: List<cli.FileOrDash>,
  locked: List<cli.FileOrDash>,
  script: Bool,
}

data Arguments { words: List<Word> }

type Word =
  | operand(cli.FileOrDash)
  | locked(cli.FileOrDash?)  // It only holds a list that's joined to it, as in --locked=LIST.
  | script
  | end_of_options

Arguments is cli.Cli {}

Word is cli.Cli {
  operand as "ASSETS|LIST", locked as "--locked LIST", end_of_options as "--"
}

pub fn read() -> Options {
  words = cli.read<Arguments>("casehunt", prints_help: false).words

  // Up to ASSETS, each --locked takes one list.
  var locked = List<cli.FileOrDash>(), at = 0
  while words.get(at) is some(word) and word is not :operand(_) {
    at += 1
    if word is :locked(some(list)) { locked.push(list) }
    if word is :locked(none) {
      some(:operand(list)) = words.get(at) else fail nothing_to_lock()
      locked.push(list)
      at += 1
    }
  }

  some(:operand(folder)) =
    words.get(at) else fail invalid("too few arguments for ASSETS [LIST...]: expected at least 1")
  assets = folder.file() else fail invalid(
    "ASSETS: - isn't accepted in place of a file. For a file with that name, write ./-"
  )

  // After it, a --locked takes all the rest.
  var lists = List<cli.FileOrDash>(), is_locking = false, lacks_list = false
  for word in words[at + 1..] {
    if word is :locked(_) {
      is_locking = true
      lacks_list = true
    }

    if word is :operand(list) | :locked(some(list)) {
      if is_locking { locked.push(list) } else { lists.push(list) }
      lacks_list = false
    }
  }

  if lacks_list { fail nothing_to_lock() }
  Options { assets, lists, locked, script: words.any(word => word is :script) }
}

fn nothing_to_lock() -> cli.Error { invalid("--locked needs a value after it: LIST") }

fn invalid(message: LogLine) -> cli.Error { cli.invalid("casehunt", message) }
