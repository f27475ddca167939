// The checker gives the same answers on a disk that ignores case.
import server/scenarios { main_host, run_command, write_file }
import ../main { art, make_link, with_game }

test "the answer is the same on a disk that ignores case" with scenarios {
  with_game(art, () => {
    strict = run_command("assets good bad")
    main_host().edit_disk(disk => disk.ignores_case = true)
    expect run_command("assets good bad") == strict
  })
}

test "no short path, in the tree or out of it, gets another answer on a disk that ignores case"
    with scenarios {
  names = "assets Assets art Art common Common fonts Fonts back Back ..".words().list()
  var paths: List<Text> = [".", "/here", "/Here"]
  for _ in 0..3 {
    paths += paths.flat_map(path => names.map(name => "{path}/{name}"))
  }

  with_game(art, () => {
    write_file("common/art", "")
    make_link("assets/fonts", each("../common", "../Common"))
    make_link("common/back", "../assets")
    strict = run_command("assets", input: paths.join("\n"))
    main_host().edit_disk(disk => disk.ignores_case = true)
    expect strict.exit_code == 1 and run_command("assets", input: paths.join("\n")) == strict
  })
}

test "a disk that ignores case doesn't hide a wrong name beyond a link" with scenarios {
  with_game(art, () => {
    write_file("common/serif.ttf", "")
    make_link("assets/fonts", "../common")
    main_host().edit_disk(disk => disk.ignores_case = true)
    expect run_command("assets", input: "fonts/Serif.ttf").exit_code == 1
  })
}
