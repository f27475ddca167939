// The command line, where a list's place says whether it's locked.
import server/scenarios { CommandResult, run_command, write_file }
import ../main { faces, with_game }

test "a --locked after the asset folder locks every list of a wildcard" with scenarios {
  with_game(faces, () => {
    write_file("cast.txt", "Faces/ann.png\n")
    write_file("vendor/a.txt", "faces/ANN.png\n")
    write_file("vendor/b.txt", "faces/BO.png\n")
    expect run_command("assets cast.txt --locked vendor/a.txt vendor/b.txt") == CommandResult {
      exit_code: 1,
      stdout: """
        Edit these references:
          cast.txt:1: "Faces/ann.png" -> "faces/ann.png"

        Keep these names:
          "faces" (1 edit, against 3 to rename it "Faces")
          "faces/ann.png" (1 edit, against 2 to rename it "ANN.png")
          "faces/bo.png" (1 edit, against 1 to rename it "BO.png")

        Left for a person:
          vendor/a.txt:1: "faces/ANN.png" is locked, and should be "faces/ann.png"
          vendor/b.txt:1: "faces/BO.png" is locked, and should be "faces/bo.png"

        3 references: 0 working, 3 in the wrong case, 0 unclear, 0 missing.
        Plan: 1 reference to edit, 0 renames, 2 left for a person.

        """,
    }
  })
}

test "a --locked after the asset folder reaches past other options" with scenarios {
  with_game(faces, () => {
    write_file("a.txt", "faces/ann.png\n")
    write_file("b.txt", "faces/BO.png\n")
    result = run_command("assets --locked a.txt --script -- b.txt")
    expect result.exit_code == 1 and result.stdout == "" and result.stderr.contains("is locked")
  })
}

test "a --locked that's joined to its list locks the rest too" with scenarios {
  with_game(faces, () => {
    write_file("cast.txt", "faces/Ann.png\n")
    write_file("pack.txt", "faces/\n")
    write_file("more.txt", "faces\\bo.png\n")
    expect run_command("assets cast.txt ./cast.txt --locked=pack.txt more.txt") == CommandResult {
      exit_code: 1,
      stdout: """
        Edit these references:
          cast.txt:1: "faces/Ann.png" -> "faces/ann.png"

        Keep these names:
          "faces/ann.png" (1 edit, against 1 to rename it "Ann.png")

        Left for a person:
          more.txt:1: "faces\\\\bo.png" is locked, and should be "faces/bo.png"

        3 references: 1 working, 1 in the wrong case, 0 unclear, 0 missing, 1 with backslashes.
        Plan: 1 reference to edit, 0 renames, 1 left for a person.

        """,
    }
  })
}

test "a --locked before the asset folder takes one list, and locked lists keep their order"
    with scenarios {
  with_game(faces, () => {
    write_file("a.txt", "faces\\ann.png\n")
    write_file("b.txt", "faces\\bo.png\n")
    write_file("c.txt", "gone.png\n")
    write_file("cast.txt", "faces\\bo.png\n")
    command = "--locked a.txt assets cast.txt --locked b.txt - --locked c.txt"
    expect run_command(command, input: ".\\faces\\ann.png\n") == CommandResult {
      exit_code: 1,
      stdout: """
        Edit these references:
          cast.txt:1: "faces\\\\bo.png" -> "faces/bo.png" (backslashes)

        Left for a person:
          a.txt:1: "faces\\\\ann.png" is locked, and should be "faces/ann.png"
          b.txt:1: "faces\\\\bo.png" is locked, and should be "faces/bo.png"
          -:1: ".\\\\faces\\\\ann.png" is locked, and should be "./faces/ann.png"
          c.txt:1: "gone.png" wasn't found

        5 references: 0 working, 0 in the wrong case, 0 unclear, 1 missing, 4 with backslashes.
        Plan: 1 reference to edit, 0 renames, 4 left for a person.

        """,
    }
  })
}

// How a list is put on the command line.
table Lead  | text: Str            | locks: Bool {
  bare      | ""                   | false
  scripted  | "--script "          | false
  locked    | "--locked "          | true
  joined    | "--locked="          | true
  separated | "--locked --script " | true
}

// Every list has one line that needs an edit, so the report shows which are locked, and in what
// order. One of the later lists may be standard input, and those from some point on follow `--`.
test "any command line locks just the lists that it should, in their order" (
  early: List<Bool>,
  later: List<Lead>,
  dash: u8,
  operands: u8,
) with scenarios {
  var command = "", own = List<Text>(), locked = List<Text>()
  for at, is_joined in early {
    command.add("--locked{if is_joined { "=" } else { " " }}early{at} ")
    locked.push("early{at}")
  }

  command.add("assets")
  for at, lead in later {
    name = if at == Int(dash % 8) { "-" } else { "later{at}" }
    command.add(" {lead.text}{name}")
    if later[..=at].any(each_lead => each_lead.locks) { locked.push(name) } else { own.push(name) }
  }

  is_locking = each(false, true)
  command.add(if is_locking { " --locked --" } else { " --" })
  for at in 0..=Int(operands % 3) {
    command.add(" -last{at}")
    if is_locking or later.any(lead => lead.locks) {
      locked.push("-last{at}")
    } else {
      own.push("-last{at}")
    }
  }

  with_game(faces, () => {
    for name in own + locked { write_file("./{name}", `faces\bo.png`) }
    result = run_command(command, input: `faces\bo.png`)
    report = result.stdout + result.stderr
    if command.contains("--script") and own.has("-") {
      expect result.exit_code == 2 and report.contains("give it as a file")
    } else {
      expect lists_with(report, "(backslashes)") == own
        and lists_with(report, "is locked,") == locked
    }
  })
}

fn lists_with(report: Str, words: Str) -> List<Text> {
  report.lines().filter(line => line.contains(words)).map(line => "{line.trim().cut(':').0}")
}

test "a --locked with no list of its own is refused" with scenarios {
  with_game(faces, () => {
    write_file("cast", "faces/bo.png\n")
    command = each(
      "assets cast --locked",
      "assets cast --locked --script --",
      "assets --locked cast --locked",
      "--locked --script cast assets",
      "--locked -- cast assets",
    )
    expect run_command(command) == CommandResult {
      exit_code: 2,
      stderr: "casehunt: --locked needs a value after it: LIST (see --help)\n",
    }
  })
}

test "a locked list or a dash isn't taken for the asset folder" with scenarios {
  with_game(faces, () => {
    result = run_command(each("--locked assets", "--locked=assets", "- assets"))
    expect result.exit_code == 2 and result.stderr.contains("ASSETS")
  })
}

test "the help says how far --locked reaches" with scenarios {
  with_game(faces, () => {
    result = run_command(each("--help", "-h", "assets --locked cast --help"))
    expect result.exit_code == 0 and result.stdout.contains("locks every list after it")
  })
}
