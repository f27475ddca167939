#!/usr/bin/env python3
"""Runs the scripts that --script prints, in real shells and on real folders."""
import itertools
import os
import re
import shutil
import stat
import subprocess
import tempfile
from pathlib import Path

# Root may write anything, unless it gives that up.
UNPRIVILEGED = ["setpriv", "--bounding-set=-all"] if os.geteuid() == 0 else []

# Each of these has a letter, so that it can be in the wrong case.
HOSTILE = ["-n", "--help", "a b ", "it's", "'; touch ran; '", "$(touch ran)", "`touch ran`", '"a"',
           "a*", "[a]", "a\\", "a\\n", "%s", "a=b", "~a", "#a", "a&", "}a", "a\rb", "\x1b[2j", "é",
           "a" + os.fsdecode(bytes(range(128, 256))),
           "".join(chr(code) for code in range(1, 128) if chr(code) not in "/\n").lower()]


def write(path, text=""):
    Path(path).parent.mkdir(parents=True, exist_ok=True)
    Path(path).write_bytes(os.fsencode(text))


def read(path):
    return os.fsdecode(Path(path).read_bytes())


def snapshot():
    """The mode of all that's here, with each file's text and each link's target."""
    found = {}
    for folder, folders, files in os.walk("."):
        for path in (os.path.join(folder, name)[2:] for name in folders + files):
            mode = os.lstat(path).st_mode
            found[path] = mode, (os.readlink(path) if stat.S_ISLNK(mode)
                                 else read(path) if stat.S_ISREG(mode) else None)
    return found


def script_from(command, **options):
    """Runs a command that should print a script, and returns that."""
    result = subprocess.run(command, capture_output=True, **options)
    assert result.returncode == 1 and result.stdout, result
    return result.stdout


def script_for(*args, locked=(), **options):
    locks = [f"--locked={name}" for name in locked]
    return script_from([os.environ["PROGRAM"], "--script", *locks, "--", *args], **options)


class Shell:
    """A shell that runs scripts, and the ways that a test can expect one to end."""

    def __init__(self, *command):
        self.command = command

    def run(self, script, prefix=(), piped=True):
        """Its temporary files go in tmp, and the tools in ../tools come first."""
        Path("../fix.sh").write_bytes(script)
        env = {**os.environ, "TMPDIR": "tmp", "CDPATH": "..",
               "PATH": os.path.abspath("../tools") + ":" + os.environ["PATH"]}
        return subprocess.run([*prefix, *self.command, *([] if piped else ["../fix.sh"])], env=env,
                              timeout=100, input=script if piped else b"", capture_output=True)

    def finishes(self, script, counts, **options):
        result = self.run(script, **options)
        assert (result.returncode, result.stderr) == (0, b""), result
        assert result.stdout.decode() == f"Done: {counts}.\n" and not os.listdir("tmp"), result

    def stops(self, script, words, **options):
        result = self.run(script, **options)
        assert (result.returncode, result.stdout) == (1, b"") and words.encode() in result.stderr, result

    def refuses(self, script, words, **options):
        before = snapshot()
        self.stops(script, words + ", so nothing was changed", **options)
        assert snapshot() == before


def replace_tool(name, code):
    """Has scripts run this code in place of a tool, which it can call as $real."""
    write(f"../tools/{name}", f"#!/bin/sh\nreal={shutil.which(name)}\n{code}\n")
    os.chmod(f"../tools/{name}", 0o755)


TESTS = []


def test(*cases):
    """Runs a test in an empty folder, once for each shell and each case's arguments."""
    return lambda function: TESTS.extend((function, case) for case in cases or [()])


CAST = "Art/Faces/Ann.png\n" * 4 + "art/faces/ann.png\n"
EDITED_CAST = "Art/Faces/Ann.png\n" * 5
COUNTS = "2 references edited, 3 renames"


def game():
    """Makes a game that needs every kind of step, and returns its script."""
    write("assets/art/faces/ann.png", "Ann")
    os.mkdir("assets/links")
    os.symlink("../art/faces", "assets/links/cast")
    write("cast", CAST)
    write("extras", "links\n")
    os.chmod("cast", 0o660)
    os.chmod("extras", 0o444)
    return script_for("assets", "cast", "extras")


@test([True], [False])
def makes_just_the_plans_changes_and_only_once(shell, piped):
    script = game()
    expected = {path.replace("art", "Art").replace("faces", "Faces").replace("ann", "Ann"): entry
                for path, entry in snapshot().items()}
    for path, text in [("assets/links/cast", "../Art/Faces"), ("cast", EDITED_CAST)]:
        expected[path] = expected[path][0], text
    shell.finishes(script, COUNTS, piped=piped, prefix=UNPRIVILEGED)
    assert snapshot() == expected
    shell.refuses(script, "has changed", piped=piped)


@test(["echo >> cast", 'cast" has changed'],
      ["chmod u+w extras; echo Links > extras", 'extras" has changed'],
      ["rm -f extras", "extras\" can't be read"],
      ["rm cast; mkfifo cast", "cast\" can't be read"],
      ["chmod 444 cast", 'cast" may not be written'],
      ["rmdir tmp", "making a temporary folder failed"],
      ["ln -sfT ../art assets/links/cast", 'assets/links/cast" has changed'],
      ["ln -sfT '../art/faces\n' assets/links/cast", 'assets/links/cast" has changed'],
      ["rm assets/links/cast; touch assets/links/cast", 'assets/links/cast" has changed'],
      ["rm assets/art/faces/ann.png", 'assets/art/faces/ann.png" is gone'],
      ["rm -r assets/art", "assets/art/faces/ann.png\" can't be reached"],
      ["rm -r assets", "assets\" can't be reached"],
      ["touch assets/art/Faces", 'assets/art/Faces" is in the way of "./assets/art/faces"'],
      ["mkdir assets/Art", 'assets/Art" is in the way of "./assets/art"'],
      ["ln -s nowhere assets/Art", 'assets/Art" is in the way of "./assets/art"'],
      ["chmod 555 assets", 'assets/art" may not be written'],
      ["chmod 555 assets/links", 'assets/links/cast" may not be written'])
def refuses_after(shell, change, words):
    script = game()
    subprocess.run(change, shell=True, check=True)
    shell.refuses(script, words, prefix=UNPRIVILEGED)


@test()
def does_nothing_if_it_is_cut_short(shell):
    script = game()
    before = snapshot()
    line_ends = [at + 1 for at, byte in enumerate(script) if byte == ord("\n")]
    for size in {*line_ends, *range(0, len(script), 37), *range(len(script) - 20, len(script))}:
        assert not shell.run(script[:size]).stdout and snapshot() == before, size


@test([True], [False])
def fails_if_it_is_cut_short_between_its_parts(shell, piped):
    write("assets/a/b")
    write("cast", "a\\b\n" * 2500)
    script = script_for("assets", "cast")
    part_ends = [match.end() for match in re.finditer(rb"}(?=\n+{ [a-z])", script)]
    assert len(part_ends) == 5
    for size in part_ends:
        shell.refuses(script[:size], "the script was cut short", piped=piped)
    shell.finishes(script, "2,500 references edited, 0 renames", piped=piped)


@test()
def refuses_if_a_signal_comes_while_it_saves_its_edits(shell):
    script = game()
    replace_tool("mktemp", 'kill -TERM "$SCRIPT"; exec $real "$@"')
    shell.refuses(script, "a signal came", prefix=["sh", "-c", 'SCRIPT=$$ exec "$@"', "sh"])


@test()
def refuses_if_it_has_no_room_for_its_edits(shell):
    write("assets/a/b")
    write("cast", "a\\b\n" * 200)
    shell.refuses(script_for("assets", "cast"), 'preparing the edits to "./cast" failed',
                  prefix=["prlimit", "--fsize=1000", "--core=0"])


@test()
def names_a_failed_check_before_a_missing_temporary_folder(shell):
    script = game()
    os.rmdir("tmp")
    write("cast", "saved since")
    shell.refuses(script, 'cast" has changed')


@test(["dd", 'editing the list "./cast" failed'],
      ["ln", 'editing the link "./assets/links/cast" failed'],
      ["mv", 'renaming "./assets/art/faces/ann.png" to "Ann.png" failed'])
def stops_at_a_step_that_fails(shell, tool, words):
    script = game()
    replace_tool(tool, '[ -e "$0.failed" ] && exec $real "$@"; : > "$0.failed"; exit 1')
    shell.stops(script, words + ", so the script stopped there")
    assert read("assets/art/faces/ann.png") == "Ann"


@test(["echo new >"], ["mkdir"], ["ln -s nowhere"], ["ln -s .."])
def spares_a_name_that_is_taken_after_the_checks(shell, make):
    script = game()
    replace_tool("mv", f'{make} Ann.png; exec $real "$@"')
    shell.stops(script, 'to "Ann.png" failed')
    assert read("assets/art/faces/ann.png") == "Ann"


@test(*([name] for name in HOSTILE + ["a\n", "\n}\ntouch ran\n"]))
def takes_any_name_in_a_link_or_a_rename(shell, name):
    wrong = name.upper()
    write(f"{name}/{name}/{name}", "kept")
    for n in "12":
        os.symlink(f"{wrong}/{wrong}", f"{name}/{name}{n}")
    shell.finishes(script_for(name, input=b""), "0 references edited, 2 renames")
    os.symlink(f"{name}/{name}", f"{name}/{name}3")
    shell.finishes(script_for(name, input=b""), "1 reference edited, 0 renames")
    assert [read(f"{name}/{name}{n}") for n in "123"] == ["kept"] * 3 and len(snapshot()) == 7


@test(*([name] for name in HOSTILE))
def takes_any_name_in_a_list_or_as_one(shell, name):
    write(f"assets/{name}")
    write(name, f"{name.upper()}\n{name}x\n")
    shell.finishes(script_for("assets", name), "1 reference edited, 0 renames")
    assert read(name) == f"{name}\n{name}x\n" and len(snapshot()) == 4


# The Kelvin sign is a capital k of three bytes.
@test(*([old, new, end] for end in ["", "\n", "\r\n", "\n\r", "\n\n"]
        for old, new in [("a\\k", "a/k"), ("\u212a", "k"), ("k", "\u212a"), ("1E1", "1e1")]))
def changes_only_the_references_in_a_list(shell, old, new, end):
    text = "\ufeff\n\r\n \t\ngone\udce9\r\r\n\ufeff\ufeff{}" + end
    write(f"assets/{new}")
    write("cast", text.format(old))
    shell.finishes(script_for("assets", "cast"), "1 reference edited, 0 renames")
    assert read("cast") == text.format(new)


@test(["soft"], ["hard", "soft", "lists/cast", "hard"], ["-", "hard"], ["hard", "-"],
      ["/dev/stdin", "soft"])
def shows_the_edits_under_every_name(shell, *names):
    write("assets/ann")
    write("lists/cast", "Ann\n")
    os.link("lists/cast", "hard")
    os.symlink("lists/cast", "soft")
    for folder in [".", "assets", "lists"]:
        os.chmod(folder, 0o555)
    script = script_for("assets", *names, stdin=open("hard"))
    shell.finishes(script, "1 reference edited, 0 renames", prefix=UNPRIVILEGED)
    assert read("hard") == read("soft") == read("lists/cast") == "ann\n" and os.path.islink("soft")


@test(*([name, "<"] for name in ["-", "/dev/stdin", "/dev/fd/0", "/proc/self/fd/0", "input"]),
      ["/dev/fd/3", "3<"], ["-", "|"], ["/dev/stdin", "|"], ["fifo", "&"])
def neither_edits_nor_checks_a_stream(shell, name, way):
    def run(text):
        write("stream", text)
        command = f'"$PROGRAM" --script assets cast {name}'
        lines = {"|": f"cat stream | {command}", "&": f"timeout 60 cp stream fifo & {command}"}
        return subprocess.run(lines.get(way, f"{command} {way} stream"), shell=True, capture_output=True)

    game()
    os.symlink("/dev/stdin", "input")
    os.mkfifo("fifo")
    result = run("Art\nart\n")
    assert (result.returncode, result.stdout) == (2, b""), result
    assert f'"{name}"'.encode() in result.stderr and b"give it as a file" in result.stderr, result
    script = run("Art\n").stdout
    os.remove("stream")
    shell.finishes(script, COUNTS)


@test()
def works_on_a_copy_whose_hard_links_came_apart(shell):
    game()
    os.link("cast", "hard")
    script = script_for("assets", "cast", "hard")
    before = snapshot()
    shutil.copytree(".", "../copy", symlinks=True)
    os.chdir("../copy")
    write("hard", "saved since")
    shell.refuses(script, 'hard" has changed')
    write("hard", CAST)
    shell.finishes(script, COUNTS)
    assert read("cast") == read("hard") == EDITED_CAST
    os.chdir("../game")
    assert snapshot() == before


@test()
def edits_a_list_that_is_then_renamed(shell):
    write("assets/lists/cast", "Lists/Cast\n" * 4 + "lists/cast\n")
    os.symlink("lists", "assets/door")
    shell.finishes(script_for("assets", "assets/door/cast"), "2 references edited, 2 renames")
    assert read("assets/door/Cast") == "Lists/Cast\n" * 5


@test([0o600], [0o2775], [0o4755])
def keeps_a_lists_permissions(shell, mode):
    script = game()
    os.chmod("cast", mode)
    shell.finishes(script, COUNTS, prefix=UNPRIVILEGED)
    assert stat.S_IMODE(os.stat("cast").st_mode) == mode


@test()
def leaves_a_list_with_no_edits_unwritten(shell):
    script = game()
    os.utime("extras", (0, 0))
    shell.finishes(script, COUNTS)
    assert os.stat("extras").st_mtime == 0


def vendors_game():
    """Makes a list and a vendor's, which have the same wrong line."""
    write("assets/ann")
    write("cast", "Ann\nann\n")
    write("pack", "Ann\nann\n")


@test([[], ["pack"]], [["pack"], ["hard"]], [["hard", "soft"], ["pack"]], [["soft"], ["-"]],
      [["-"], ["soft"]], [[], ["/dev/stdin"]])
def never_writes_a_locked_list(shell, names, locked):
    vendors_game()
    os.link("pack", "hard")
    os.symlink("pack", "soft")
    os.utime("pack", (0, 0))
    os.chmod("pack", 0o444)
    script = script_for("assets", "cast", *names, locked=locked, stdin=open("pack"))
    shell.finishes(script, "1 reference edited, 0 renames", prefix=UNPRIVILEGED)
    assert read("cast") == "ann\nann\n" and read("pack") == "Ann\nann\n"
    assert os.stat("pack").st_mtime == 0


@test(["echo >> pack", 'pack" has changed'], ["rm pack", "pack\" can't be read"])
def refuses_for_a_locked_list_after(shell, change, words):
    vendors_game()
    script = script_for("assets", "cast", locked=["pack"])
    subprocess.run(change, shell=True, check=True)
    shell.refuses(script, words)


@test(["pack", "looking up the locked lists failed"], ["cast", "cast\" can't be read"])
def refuses_if_it_cannot_tell_a_list_from_a_locked_one(shell, name, words):
    vendors_game()
    script = script_for("assets", "cast", locked=["pack"])
    replace_tool("stat", f'case $* in *{name}) exit 1 ;; esac; exec $real "$@"')
    shell.refuses(script, words)


def vendors_script(command):
    """Makes the vendor's game, and runs a shell line in which `hunt` prints a script for cast."""
    vendors_game()
    os.symlink("/dev/stdin", "input")
    return script_from('hunt() { "$PROGRAM" --script assets cast "$@"; }; ' + command, shell=True)


WAYS_TO_LOCK = [
    "hunt --locked pack",
    *(f"hunt --locked {name} < pack"
      for name in ["-", "/dev/stdin", "/dev/fd/0", "/proc/self/fd/0", "input"]),
    "hunt --locked /dev/fd/3 3< pack",
    "hunt --locked /dev/null - < pack",
    "hunt - --locked - < pack",
    "hunt --locked - <> pack",
    "hunt - --locked pack <> pack",
    "{ read -r first; hunt --locked /dev/stdin; } < pack",
]

WAYS_TO_JOIN = ["ln -sf pack cast", "ln -f pack cast", "ln -sf cast pack", "ln -f cast pack",
                "cp pack new; mv new pack; ln -sf pack cast",
                "cp -a . ../copy; cd ../copy; ln -sf pack cast"]


@test(*itertools.product(WAYS_TO_LOCK, WAYS_TO_JOIN))
def never_writes_a_locked_list_however_it_was_given(shell, command, change):
    script = vendors_script(command)
    os.chdir(subprocess.check_output(change + '; printf %s "$PWD"', shell=True))
    shell.refuses(script, '"./cast" is now the locked list "./pack"')


@test(*itertools.product(WAYS_TO_LOCK, ["mv pack old; ln -sf old cast", "mv pack cast"]))
def never_writes_a_locked_list_that_has_moved(shell, command, change):
    script = vendors_script(command)
    subprocess.run(change, shell=True, check=True)
    is_named = command == WAYS_TO_LOCK[0]
    shell.refuses(script, "pack\" can't be read" if is_named else '"./cast" is now a locked list')


@test(*itertools.product(WAYS_TO_LOCK, ["true"]),
      *itertools.product(["hunt --locked - < pack"], ["rm pack", "echo >> pack"]),
      *itertools.product(["cat pack | hunt --locked -"], ["ln -sf pack cast"]))
def edits_a_list_that_is_not_the_locked_one(shell, command, change):
    script = vendors_script(command)
    subprocess.run(change, shell=True, check=True)
    shell.finishes(script, "1 reference edited, 0 renames")
    assert read("cast") == "ann\nann\n"


@test(*([name] for name in HOSTILE))
def takes_any_name_as_a_locked_list(shell, name):
    vendors_game()
    os.rename("pack", name)
    shell.finishes(script_for("assets", "cast", locked=[name]), "1 reference edited, 0 renames")
    assert read(name) == "Ann\nann\n" and len(snapshot()) == 5


@test(["awk"], ["cat"], ["head"])
def refuses_if_a_tool_garbles_the_text(shell, tool):
    script = game()
    replace_tool(tool, '$real "$@" | tr p q')
    shell.refuses(script, 'preparing the edits to "./cast" failed')


TEAR = 'echo torn > cast; : > "$0.failed"; '


@test([TEAR + "exit 1", 'editing the list "./cast" failed'],
      [TEAR + "exit 0", 'editing the list "./cast" failed'],
      [TEAR + "kill -TERM $PPID", "a signal came"])
def restores_a_list_that_is_partly_written(shell, fault, words):
    script = game()
    before = snapshot()
    replace_tool("dd", '[ -e "$0.failed" ] && exec $real "$@"; ' + fault)
    shell.stops(script, words)
    assert snapshot() == before
    shell.finishes(script, COUNTS)


@test()
def keeps_a_copy_of_a_list_that_it_cannot_restore(shell):
    script = game()
    replace_tool("dd", TEAR + "exit 1")
    result = shell.run(script)
    assert result.returncode == 1 and read(result.stderr.decode().split('"')[-2]) == CAST, result


@test(*([tool] for tool in "awk cat cut dd head ln mktemp mv readlink rm sha256sum truncate wc".split()))
def loses_no_text_whichever_call_fails(shell, tool):
    for call in itertools.count(1):
        os.makedirs(f"../{call}/tmp")
        os.chdir(f"../{call}")
        script = game()
        write("../tools/calls")
        replace_tool(tool, f"""calls=${{0%/*}}/calls; printf x >> "$calls"; read -r made < "$calls"
                               [ ${{#made}} != {call} ] && exec $real "$@" """)
        result = shell.run(script)
        if len(read("../tools/calls")) < call:
            assert result.returncode == 0 and call > 1, result
            return
        assert (result.returncode, result.stdout) == (1, b"") and result.stderr, (call, result)
        assert read("cast") in (CAST, EDITED_CAST) and (tool == "rm" or not os.listdir("tmp")), call


@test()
def spares_a_list_that_is_saved_after_the_checks(shell):
    script = game()
    replace_tool("awk", 'echo more >> cast; exec $real "$@"')
    shell.stops(script, '"./cast" changed just before its edit')
    assert read("cast") == CAST + "more\n"


@test()
def keeps_control_characters_out_of_its_messages(shell):
    write("assets/\x1b[2j")
    script = script_for("assets", input=b"\x1b[2J\n" * 2)
    os.remove("assets/\x1b[2j")
    shell.refuses(script, 'assets/?[2j" is gone')


@test()
def renames_a_folder_on_the_way_to_the_assets(shell):
    for name in "abc":
        write(f"assets/{name}/file")
    shell.finishes(script_for("assets/b/..", input=b"A\nB\nC\n" * 2), "0 references edited, 3 renames")
    assert sorted(os.listdir("assets")) == ["A", "B", "C"]


@test()
def renames_deeper_than_one_path_can_name(shell):
    half = "/".join(["x" * 250] * 10)
    os.makedirs(f"assets/{half}")
    os.symlink(half, "assets/down")
    write(f"assets/down/{half}/ann")
    script = script_for("assets", input=f"down/{half}/Ann\n".encode() * 2)
    shell.finishes(script, "0 references edited, 1 rename")
    assert os.listdir(f"assets/down/{half}") == ["Ann"]


def run_test(function, shell, case):
    home = os.getcwd()
    folder = tempfile.mkdtemp(dir=home)
    os.makedirs(folder + "/game/tmp")
    os.mkdir(folder + "/assets")  # where CDPATH would lead
    os.chdir(folder + "/game")
    try:
        function(shell, *case)
    except Exception:
        print("failed:", shell.command, function.__name__, ascii(case))
        raise
    os.chdir(home)
    subprocess.run(["chmod", "-R", "u+rwX", folder], check=True)
    subprocess.run(["rm", "-r", folder], check=True)


def main():
    for shell in [Shell("sh")] + ([Shell("bash", "--posix")] if shutil.which("bash") else []):
        for function, case in TESTS:
            run_test(function, shell, case)


main()
