#!/usr/bin/env python3
"""Carries out the printed plan on random real trees, and asks Linux where each path leads.

The trees have twins, links, loops of links, and paths that leave the asset folder and come back.
An argument sets how many trees to try.
"""
import collections
import functools
import os
import random
import re
import shutil
import subprocess
import sys

WORLD = os.path.realpath("world")
ASSETS = WORLD + "/assets"
NAMES = ["ab", "Ab", "AB", "cd", "CD", "é", "É", "x"]
EDIT = re.compile(r'(?:-:(\d+)|link "(.*?)"): "(.*?)" -> "(.*?)"( \(knock-on\))?')
RENAME = re.compile(r'"(.*?)" -> "(.*?)" \(.*\)')


def random_path(rng, entries, start):
    """A path from start to some entry, sometimes through another, and often in the wrong case."""
    end = rng.choice(entries)
    path = end if rng.random() < 0.1 else os.path.relpath(end, start)
    if rng.random() < 0.3:
        path += "/" + rng.choice(NAMES + ["..", ".", "", "../" + rng.choice(NAMES)])
    respell = rng.choice([str, str, str.lower, str.upper, str.upper, str.title])
    prefix = WORLD if path.startswith(WORLD + "/") else ""
    parts = path[len(prefix):].split("/")
    return prefix + "/".join(respell(p) if p in NAMES and rng.random() < 0.8 else p for p in parts)


def make_world(rng):
    """Returns some references, and the links in the asset folder."""
    shutil.rmtree(WORLD, ignore_errors=True)
    folders = [ASSETS, WORLD + "/outside"]
    for folder in folders:
        os.makedirs(folder)
    entries, links = list(folders), []
    for _ in range(rng.randint(3, 20)):
        folder = rng.choice(folders + [ASSETS])
        path = folder + "/" + rng.choice(NAMES)
        if path not in entries:
            entries.append(path)
            kind = rng.choice(["folder", "folder", "file", "file", "link"])
            if kind == "folder":
                os.mkdir(path)
                folders.append(path)
            elif kind == "file":
                open(path, "w").close()
            else:
                links.append(path)
    for link in links:
        os.symlink(random_path(rng, entries, os.path.dirname(link)), link)
    references = [random_path(rng, entries, ASSETS) for _ in range(rng.randint(1, 15))]
    references += rng.choices(references, k=15)
    return references, [link for link in links if link.startswith(ASSETS)]


@functools.cache
def meanings(start, path, links_left=40):
    """The real paths of all that path could mean, with case ignored in the asset folder."""
    places = {"/" if path.startswith("/") else start}
    for part in path.split("/"):
        folders, places = filter(os.path.isdir, places), set()
        for folder in folders:
            if part in ("", ".", ".."):
                places.add(os.path.normpath(os.path.join(folder, part)))
                continue
            fold = str.lower if folder.startswith(ASSETS) else str
            for name in os.listdir(folder) if fold is str.lower else [part]:
                entry = os.path.join(folder, name)
                if fold(name) != fold(part) or not os.path.lexists(entry):
                    continue
                if not os.path.islink(entry):
                    places.add(entry)
                elif links_left > 0:
                    places |= meanings(folder, os.readlink(entry), links_left - 1)
    return places


def inode(path):
    path = os.path.join(ASSETS, path)
    return os.stat(path).st_ino if os.path.exists(path) else None


def run(references):
    """Returns the lines of each section of the report."""
    result = subprocess.run([os.environ["PROGRAM"], ASSETS], input="\n".join(references),
                            capture_output=True, encoding="utf-8")
    assert result.returncode in (0, 1) and not result.stderr, result
    sections = collections.defaultdict(list)
    for block in result.stdout.split("\n\n")[:-1]:
        title, *lines = block.split("\n  ")
        sections[title.rstrip(":")] = lines
    assert (result.returncode == 0) == (not sections), result
    return sections


def carry_out(report, references, seen):
    """Returns the edited references, and where the renames moved each path."""
    edited, moves = list(references), []
    for line in report["Edit these references"]:
        number, link, old, new, knock_on = EDIT.fullmatch(line).groups()
        assert old.lower() == new.lower(), line
        if link:
            assert os.readlink(f"{ASSETS}/{link}") == old, line
            os.remove(f"{ASSETS}/{link}")
            os.symlink(new, f"{ASSETS}/{link}")
        else:
            assert edited[int(number) - 1] == old, line
            edited[int(number) - 1] = new
        seen[("link" if link else "line") + (knock_on or "")] += 1
    for line in report["Then rename, in this order"]:
        old, new = (f"{ASSETS}/{path}" for path in RENAME.fullmatch(line).groups())
        assert not os.path.lexists(new), line
        os.rename(old, new)
        moves.append((old, new))
    return edited, moves


def moved(path, moves):
    for old, new in moves:
        if path == old or path.startswith(old + "/"):
            path = new + path[len(old):]
    return path


def check(seed, seen):
    references, links = make_world(random.Random(seed))
    meanings.cache_clear()
    paths = references + links
    worked = [inode(path) for path in paths]
    could_mean = [{inode(place) for place in meanings(ASSETS, path)} for path in references]
    could_mean += [{inode(place) for place in meanings(os.path.dirname(link), os.readlink(link))}
                   for link in links]
    labels = [f"-:{n + 1}: " for n in range(len(references))]
    labels += [f'link "{os.path.relpath(link, ASSETS)}": ' for link in links]

    report = run(references)
    edited, moves = carry_out(report, references, seen)
    edited += [moved(link, moves) for link in links]
    for label, path, before, files in zip(labels, edited, worked, could_mean):
        left = [line for line in report["Left for a person"] if line.startswith(label)]
        if before is not None:
            assert inode(path) == before, (label, "no longer reaches its file")
            assert bool(left) == (len(files) > 1), label
        elif len(files) == 1 and not left:
            assert {inode(path)} == files, (label, "wasn't mended")
        else:
            edits = report["Edit these references"]
            assert not any(line.startswith(label) for line in edits), label
            kind = ["wasn't found", "the plan can't mend", "could mean"][min(len(files), 2)]
            is_dangling_link = label.startswith("link") and not files
            assert (not left) if is_dangling_link else (kind in left[0]), (label, left)
            seen[kind] += 1

    # With nothing left for a person, the plan is the whole job.
    if not report["Left for a person"]:
        assert not any(run(edited[:len(references)]).values())
        seen["finished"] += 1


def main():
    seen = collections.Counter()
    for seed in range(int(sys.argv[1]) if len(sys.argv) > 1 else 600):
        try:
            check(seed, seen)
        except Exception:
            print("failed with seed", seed)
            raise
    print(dict(seen))
    assert len(seen) == 8, "some kind of case never came up"


main()
