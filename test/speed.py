#!/usr/bin/env python3
"""Expects a script to take about as long as its parts do apart, in sh and bash.

It tries every kind of part in one plan. With --large, it tries each pair, at sizes that take minutes.
"""
import functools
import itertools
import os
import resource
import shutil
import subprocess
import sys
from pathlib import Path

SHELLS = ["sh"] + (["bash"] if shutil.which("bash") else [])


def make_game(edits=0, lists=1, locked=0, links=0, renames=0):
    """Returns its lists, and the edits and renames to expect. Each of `lists` has at least one edit."""
    os.makedirs("assets/art/faces")
    Path("assets/art/faces/ann.png").touch()
    per_list = max(edits // lists, 1)
    for n in range(lists):
        Path(f"list{n}").write_text("art\\faces\\ann.png\n" * per_list)
    for n in range(locked):
        Path(f"pack{n}").write_text("art\n")
    for n in range(links):
        Path(f"assets/map{n}").touch()
        os.symlink(f"Map{n}", f"assets/door{n}")
    for n in range(renames):
        Path(f"assets/art/npc{n}").touch()
    Path("cast").write_text("".join(f"art/NPC{n}\n" * 2 for n in range(renames)))
    names = ["cast", *(f"list{n}" for n in range(lists)), *(f"--locked=pack{n}" for n in range(locked))]
    return names, [per_list * lists + links, renames]


def processor_time():
    """That of all the programs that have ended. Other work on the machine hardly changes it."""
    usage = resource.getrusage(resource.RUSAGE_CHILDREN)
    return usage.ru_utime + usage.ru_stime


@functools.cache
def seconds(shell, **sizes):
    os.mkdir("game")
    os.chdir("game")
    lists, counts = make_game(**sizes)
    hunt = [os.environ["PROGRAM"], "assets", *lists]
    Path("fix.sh").write_bytes(subprocess.run([*hunt, "--script"], capture_output=True).stdout)
    start = processor_time()
    words = subprocess.check_output([shell, "fix.sh"], text=True).replace(",", "").split()
    spent = processor_time() - start
    assert [int(word) for word in words if word.isdigit()] == counts, words
    subprocess.run(hunt, capture_output=True, check=True)
    os.chdir("..")
    shutil.rmtree("game")
    return spent


def compare(shell, sizes):
    apart = sum(seconds(shell, **{part: size}) for part, size in sizes.items())
    together = seconds(shell, **sizes)
    print(f"{shell} {sizes}: {together:.1f} s together, {apart:.1f} s apart", flush=True)
    assert together < 1.75 * apart


for shell in SHELLS:
    if "--large" in sys.argv:
        large = {"edits": 500_000, "lists": 1500, "locked": 3000, "links": 2500, "renames": 2500}
        for pair in itertools.combinations(large.items(), 2):
            compare(shell, dict(pair))
    else:
        compare(shell, {"edits": 300_000, "lists": 100, "locked": 300, "links": 200, "renames": 300})
