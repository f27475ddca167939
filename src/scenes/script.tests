// When --script prints a script. test/script.py tests what one does when it's run.
import server/scenarios { CommandResult, run_command, write_file }
import ../main { ann_twice, faces, with_game }

test "with nothing to edit or rename, the script is empty" with scenarios {
  with_game(faces, () => {
    for name in ["map.png", "Map.png"] { write_file("assets/{name}", "") }
    (text, exit_code, total) = each(
      ("faces/ann.png\r\nfaces/bo.png", 0, "2 references: 2 working"),
      ("MAP.png\ngone.png\n", 1, "2 left for a person"),
      ("faces/ann.png\ngone.png\n", 1, "1 missing"),
    )
    write_file("cast.txt", text)
    result = run_command("--script assets {each("cast.txt", "")}", input: text)
    expect result.exit_code == exit_code and result.stdout == "" and result.stderr.contains(total)
  })
}

test "with a script, the same report goes to standard error" with scenarios {
  with_game(faces, () => {
    result = run_command("--script assets", input: ann_twice)
    expect result.exit_code == 1 and result.stdout.starts_with("#!/bin/sh\n")
    expect result.stderr == run_command("assets", input: ann_twice).stdout
  })
}

test "there's no script if the plan edits standard input, even as a knock-on" with scenarios {
  no_script = CommandResult {
    exit_code: 2,
    stderr: "casehunt: \"-\": a script can't edit this list, so give it as a file\n",
  }

  with_game(faces, () => {
    write_file("cast.txt", "Faces/ann.png\n".repeat(3))
    expect run_command("--script assets", input: "Faces/ann.png\n") == no_script
    expect run_command(
      "--script assets {each("cast.txt -", "- cast.txt")}",
      input: "faces/bo.png\n",
    ) == no_script
  })
}
