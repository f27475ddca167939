#!/usr/bin/env python3
"""Expects a script to take about as long as its parts do apart, in sh and bash."""
import os
import resource
import shutil
import subprocess
from pathlib import Path

SHELLS = ["sh"] + (["bash"] if shutil.which("bash") else [])


def make_game(edits=0, lists=1):
    """Returns its lists, and what its script should say. Every list has at least one edit."""
    os.makedirs("assets/art/faces")
    Path("assets/art/faces/ann.png").touch()
    per_list = max(edits // lists, 1)
    for n in range(lists):
        Path(f"list{n}").write_text("art\\faces\\ann.png\n" * per_list)
    return [f"list{n}" for n in range(lists)], [per_list * lists, 0]


def processor_time():
    """That of all the programs that have ended. Other work on the machine hardly changes it."""
    usage = resource.getrusage(resource.RUSAGE_CHILDREN)
    return usage.ru_utime + usage.ru_stime


def seconds(shell, sizes):
    os.mkdir("game")
    os.chdir("game")
    lists, counts = make_game(**sizes)
    hunt = [os.environ["PROGRAM"], "assets", *lists]
    Path("fix.sh").write_bytes(subprocess.run([*hunt, "--script"], capture_output=True).stdout)
    start = processor_time()
    words = subprocess.check_output([shell, "fix.sh"], text=True).replace(",", "").split()
    spent = processor_time() - start
    assert [int(word) for word in words if word.isdigit()] == counts, words
    subprocess.run(hunt, capture_output=True, check=True)
    os.chdir("..")
    shutil.rmtree("game")
    return spent


def compare(shell, sizes):
    apart = sum(seconds(shell, {part: size}) for part, size in sizes.items())
    together = seconds(shell, sizes)
    print(f"{shell} {sizes}: {together:.1f} s together, {apart:.1f} s apart", flush=True)
    assert together < 1.75 * apart


for shell in SHELLS:
    compare(shell, {"edits": 300_000, "lists": 100})
