#!/usr/bin/env python3
"""Carries out the printed plan on random real trees, and asks Linux where each path leads.

The trees have twins, links, loops of links, and paths that leave the asset folder and come back.
Half of them have backslashes too, in lines, in links' targets and in names.
A fifth have a locked list, whose lines are then edited as the report tells a person to.
Each name's spelling and each printed count is then worked out again, from what Linux said.
For some, the script then has to make the same changes to the same tree.
An argument sets how many trees to try.
"""
import collections
import functools
import os
import random
import re
import shutil
import subprocess
import sys

WORLD = os.path.realpath("world")
ASSETS = WORLD + "/assets"
NAMES = ["ab", "Ab", "AB", "cd", "CD", "é", "É", "x"]
EDIT = re.compile(r'(?:-:(\d+)|link "(.*?)"): "(.*?)" -> "(.*?)"( \(knock-on\)| \(backslashes\))?')
RENAME = re.compile(r'"(.*?)" -> "(.*?)" \((\d+) edits?, against (\d+) to keep it\)')
LOCKED = re.compile(r'pack:(\d+): "(.*?)" is locked, and should be "(.*?)"')
KEEP = re.compile(r'"(.*?)" \((\d+) edits?, against (\d+) to rename it "(.*?)"(.*)\)')


def random_path(rng, entries, start):
    """A path from start to some entry, sometimes through another, and often in the wrong case."""
    end = rng.choice(entries)
    path = end if rng.random() < 0.1 else os.path.relpath(end, start)
    if rng.random() < 0.3:
        path += "/" + rng.choice(NAMES + ["..", ".", "", "../" + rng.choice(NAMES)])
    respell = rng.choice([str, str, str.lower, str.upper, str.upper, str.title])
    prefix = WORLD if path.startswith(WORLD + "/") else ""
    parts = path[len(prefix):].split("/")
    return prefix + "/".join(
        respell(p) if (p in NAMES or "\\" in p) and rng.random() < 0.8 else p for p in parts)


def with_backslashes(rng, path, share):
    """In this share of cases, path with most or all of its slashes turned around."""
    if rng.random() >= share:
        return path
    return "".join("\\" if char == "/" and rng.random() < 0.9 else char for char in path)


def make_world(rng, backslashes):
    """Returns some references, the links in the asset folder, and all that's in that folder."""
    shutil.rmtree(WORLD, ignore_errors=True)
    folders = [ASSETS, WORLD + "/outside"]
    for folder in folders:
        os.makedirs(folder)
    entries, links = list(folders), []
    for _ in range(rng.randint(3, 20)):
        folder = rng.choice(folders + [ASSETS])
        path = folder + "/" + rng.choice(NAMES)
        if path not in entries:
            entries.append(path)
            kind = rng.choice(["folder", "folder", "file", "file", "link"])
            if kind == "folder":
                os.mkdir(path)
                folders.append(path)
            elif kind == "file":
                open(path, "w").close()
            else:
                links.append(path)
    # These files' names read like paths to other entries.
    for entry in rng.choices(entries, k=2 if backslashes else 0):
        folder = rng.choice(folders[:2])
        path = folder + "/" + os.path.relpath(entry, folder).replace("/", "\\")
        if "\\" in path and path not in entries:
            entries.append(path)
            open(path, "w").close()
    for link in links:
        path = random_path(rng, entries, os.path.dirname(link))
        os.symlink(with_backslashes(rng, path, backslashes / 3), link)
    references = [with_backslashes(rng, random_path(rng, entries, ASSETS), backslashes)
                  for _ in range(rng.randint(1, 15))]
    references += rng.choices(references, k=15)
    assets = [entry for entry in entries if entry.startswith(ASSETS + "/")]
    return references, [link for link in links if link in assets], assets


def namesakes(folder, name):
    """The entries of folder that have this name in any case."""
    return {os.path.join(folder, each) for each in os.listdir(folder) if each.lower() == name.lower()}


@functools.cache
def meanings(start, path, links_left=40):
    """The real paths of all that path could mean, with case ignored."""
    places = {"/" if path.startswith("/") else start}
    for part in path.split("/"):
        folders, places = filter(os.path.isdir, places), set()
        for folder in folders:
            if part in ("", ".", ".."):
                places.add(os.path.normpath(os.path.join(folder, part)))
                continue
            for entry in namesakes(folder, part):
                if not os.path.islink(entry):
                    places.add(entry)
                elif links_left > 0:
                    places |= meanings(folder, os.readlink(entry), links_left - 1)
    return places


def as_meant(line):
    return line if meanings(ASSETS, line) else line.replace("\\", "/")


def names_in(path):
    """Each name in path, with the path to the folder that it's looked for in."""
    parts = path.split("/")
    return [("/".join(parts[:at] + ["."]), part)
            for at, part in enumerate(parts) if part not in ("", ".", "..")]


def named(start, path):
    """The entry that Linux finds for each name in a path that works."""
    return [os.path.join(os.path.realpath(os.path.join(start, folder)), name)
            for folder, name in names_in(path)]


def could_name(start, path):
    """The entries that any name in path could stand for."""
    return {entry for folder, name in names_in(path)
            for place in meanings(start, folder) for entry in namesakes(place, name)}


def twins(entry, assets):
    """The other assets in entry's folder that have its name in another case."""
    return [other for other in assets if other != entry and other.lower() == entry.lower()
            and os.path.dirname(other) == os.path.dirname(entry)]


def forks(start, path, assets):
    return {entry for entry in could_name(start, path) if twins(entry, assets)}


def target(link):
    return os.path.dirname(link), os.readlink(link)


def linked_from_outside(written, assets):
    """The entries that are relied on by the outside links that these paths could go through."""
    held, unread, met = set(), list(written), set(assets)
    while unread:
        for link in filter(os.path.islink, could_name(*unread.pop()) - met):
            met.add(link)
            unread.append(target(link))
            works = os.path.exists(link)
            held.update(named(*target(link)) if works else forks(*target(link), assets))
    return held


def inode(path):
    path = os.path.join(ASSETS, path)
    return os.stat(path).st_ino if os.path.exists(path) else None


def write_pack(locked):
    with open("pack", "w", encoding="utf-8") as file:
        file.write("\n".join(locked))


def run(references, locked=()):
    """Returns the lines of each section of the report, and the numbers in its last two lines."""
    write_pack(locked)
    lists = ["-", "--locked", "pack"] if locked else []
    result = subprocess.run([os.environ["PROGRAM"], ASSETS, *lists], input="\n".join(references),
                            capture_output=True, encoding="utf-8")
    assert result.returncode in (0, 1) and not result.stderr, result
    sections = collections.defaultdict(list)
    for block in result.stdout.replace("\\\\", "\\").split("\n\n")[:-1]:
        title, *lines = block.split("\n  ")
        sections[title.rstrip(":")] = lines
    assert (result.returncode == 0) == (not sections), result
    return sections, [int(n) for n in re.findall(r"\d+", result.stdout.split("\n\n")[-1])]


def renames_in(report):
    return report[("Then rename" if report["Edit these references"] else "Rename") + ", in this order"]


def carry_out(report, references, meant, seen):
    """Returns the edited references, and where the renames moved each path."""
    edited, moves = list(references), []
    for line in report["Edit these references"]:
        number, link, old, new, note = EDIT.fullmatch(line).groups()
        path = old if link else meant[int(number) - 1]
        assert path.lower() == new.lower(), line
        assert (note == " (backslashes)") == (path != old), line
        if link:
            assert os.readlink(f"{ASSETS}/{link}") == old, line
            os.remove(f"{ASSETS}/{link}")
            os.symlink(new, f"{ASSETS}/{link}")
        else:
            assert edited[int(number) - 1] == old, line
            edited[int(number) - 1] = new
        seen[("link" if link else "line") + (note or "")] += 1
    for line in renames_in(report):
        old, new = (f"{ASSETS}/{path}" for path in RENAME.fullmatch(line).groups()[:2])
        assert not os.path.lexists(new), line
        os.rename(old, new)
        moves.append((old, new))
    return edited, moves


def ask_the_vendor(report, locked, seen):
    """Returns the locked lines as the report says that they should be."""
    edited = list(locked)
    for number, old, new in (match.groups() for match in map(LOCKED.fullmatch, report["Left for a person"])
                             if match):
        assert edited[int(number) - 1] == old != new and as_meant(old).lower() == new.lower(), old
        assert inode(old) is None, (old, "works, and needs no edit")
        edited[int(number) - 1] = new
        seen["locked" + ("" if as_meant(old) == old else " (backslashes)")] += 1
    return edited


def moved(path, moves):
    for old, new in moves:
        if path == old or path.startswith(old + "/"):
            path = new + path[len(old):]
    return path


def check_spellings(report, assets, moves, mentions, held, in_locked, unclear, seen):
    """Checks the spelling that each entry ended up with, and the costs that were printed for it."""
    was = {entry: os.path.basename(entry) for entry in assets}
    now = {entry: os.path.basename(moved(entry, moves)) for entry in assets}
    printed = {}
    for line in renames_in(report):
        path, new, to_rename, to_keep = RENAME.fullmatch(line).groups()
        printed[f"{ASSETS}/{path}"] = os.path.basename(new), int(to_keep), int(to_rename), ""
    for line in report["Keep these names"]:
        path, to_keep, to_rename, rival, obstacle = KEEP.fullmatch(line).groups()
        assert f"{ASSETS}/{path}" not in printed, line
        printed[f"{ASSETS}/{path}"] = rival, int(to_keep), int(to_rename), obstacle

    def cost(entry, spelling):
        return sum(written != spelling for written in mentions[entry] + [was[entry]])

    def saving(entry, spelling):
        return cost(entry, was[entry]) - cost(entry, spelling)

    for entry in assets:
        to_keep, spent = cost(entry, was[entry]), cost(entry, now[entry])
        assert now[entry] == was[entry] or spent < to_keep, (entry, "was renamed for nothing")
        is_pinned = entry in held or entry in in_locked or entry in unclear
        assert now[entry] == was[entry] or not is_pinned, (entry, "had to keep its name")
        for cheaper in (other for other in NAMES + mentions[entry] if cost(entry, other) < spent):
            owners = [twin for twin in twins(entry, assets) if cheaper == was[twin]
                      or (cheaper == now[twin] and saving(twin, cheaper) >= saving(entry, cheaper))]
            assert is_pinned or owners, (entry, "would be cheaper as", cheaper)
            seen["twin's" if owners else "held" if entry in held
                 else "held by a lock" if entry in in_locked else "unclear"] += 1

        rivals = set(mentions[entry]) - {was[entry]}
        assert (entry in printed) == bool(rivals), entry
        if rivals:
            rival, *costs, obstacle = printed[entry]
            assert costs == [to_keep, cost(entry, rival)], (entry, "has the wrong costs")
            if now[entry] == was[entry]:
                assert costs[1] == min(cost(entry, other) for other in rivals), entry
                reason = ("a link outside the asset folder" if entry in held
                          else "a locked list" if entry in in_locked else "its twin")
                assert obstacle == (f", which {reason} rules out" if costs[1] < to_keep else "")


def world_for(seed):
    return make_world(random.Random(seed), backslashes=0.4 * (seed % 2))


def snapshot():
    paths = [os.path.join(folder, name)
             for folder, folders, files in os.walk(WORLD) for name in folders + files]
    return {path: os.readlink(path) if os.path.islink(path) else os.stat(path).st_mode for path in paths}


def check_script(seed, edited, locked, totals):
    """Makes the tree again, and expects the script to leave it as carrying out the report did."""
    by_hand = snapshot()
    with open("list", "w", encoding="utf-8") as file:
        file.write("\n".join(world_for(seed)[0][:len(edited)]))
    write_pack(locked)
    lists = "list --locked pack" if locked else "list"
    result = subprocess.run(f'"$PROGRAM" --script world/assets {lists} | sh', shell=True,
                            capture_output=True, encoding="utf-8")
    counts = totals[-3:-1] if any(totals[-3:-1]) else []
    assert result.returncode == 0 and [int(n) for n in re.findall(r"\d+", result.stdout)] == counts, result
    assert snapshot() == by_hand and open("list", encoding="utf-8").read() == "\n".join(edited)
    assert open("pack", encoding="utf-8").read() == "\n".join(locked)


def check(seed, locked_count, seen):
    references, links, assets = world_for(seed)
    own_count = len(references) - locked_count
    own, locked = references[:own_count], references[own_count:]
    meanings.cache_clear()
    paths = references + links
    worked = [inode(path) for path in paths]
    written = [(ASSETS, path) for path in references] + [target(link) for link in links]
    meant = [(ASSETS, as_meant(path)) for path in references] + written[len(references):]
    could_mean = [{inode(place) for place in meanings(*each)} for each in meant]
    could_fork = [forks(*each, assets) for each in meant]
    # A link is in a reference's way if it's broken, or if it works but has a second meaning.
    obstacles = [{link for link in filter(os.path.islink, could_name(*each))
                  if not os.path.exists(link) or len(meanings(*target(link))) > 1}
                 for each in meant]
    held = linked_from_outside(written + meant, assets)
    in_locked = {entry for path in locked if inode(path) for entry in named(ASSETS, path)}
    labels = [f"-:{n + 1}: " for n in range(own_count)] + [f"pack:{n + 1}: " for n in range(locked_count)]
    labels += [f'link "{os.path.relpath(link, ASSETS)}": ' for link in links]

    report, totals = run(own, locked)
    by_vendor = ask_the_vendor(report, locked, seen)
    edited, moves = carry_out(report, own, [path for _, path in meant], seen)
    edited += by_vendor + [moved(link, moves) for link in links]
    rewritten = [(ASSETS, path) for path in edited[:len(references)]]
    rewritten += [target(link) for link in edited[len(references):]]
    origin = {moved(entry, moves): entry for entry in assets}
    mended_links = {link for link, label in zip(links, labels[len(references):])
                    if os.path.exists(moved(link, moves))
                    and not any(line.startswith(label) for line in report["Left for a person"])}
    mentions, unclear, census = collections.defaultdict(list), set(), collections.Counter()
    for at, (label, path, before, files) in enumerate(zip(labels, edited, worked, could_mean)):
        left = [line for line in report["Left for a person"] if line.startswith(label)
                and not LOCKED.fullmatch(line)]
        if before is not None:
            assert inode(path) == before, (label, "no longer reaches its file")
            assert bool(left) == (len(files) > 1), label
            census["working"] += 1
        elif len(files) == 1 and not left:
            assert {inode(path)} == files, (label, "wasn't mended")
            census["wrong case" if meant[at] == written[at] else "backslashes"] += 1
        else:
            edits = report["Edit these references"]
            assert not any(line.startswith(label) for line in edits), label
            assert written[at][1] == rewritten[at][1], label
            kind = ["wasn't found", "the plan can't mend", "could mean"][min(len(files), 2)]
            is_dangling_link = label.startswith("link") and not files
            assert (not left) if is_dangling_link else (kind in left[0]), (label, left)
            assert len(files) != 1 or obstacles[at] - mended_links, (label, "could be mended")
            seen[kind + ("" if meant[at] == written[at] else " (backslashes)")] += 1
            census["unclear" if files else "dangling" if is_dangling_link else "missing"] += 1
            unclear.update(could_fork[at] if files else [])
            continue

        for entry, (_, name) in zip(named(*rewritten[at]), names_in(meant[at][1]), strict=True):
            mentions[origin.get(entry)].append(name)

    check_spellings(report, assets, moves, mentions, held, in_locked, unclear, seen)
    listed_links = len(links) - census["dangling"]
    assert totals == [
        len(references) + listed_links,
        *([listed_links] if listed_links else []),
        *(census[kind] for kind in ["working", "wrong case", "unclear", "missing"]),
        *([census["backslashes"]] if census["backslashes"] else []),
        sum(old[1] != new[1] for old, new in zip(written, rewritten))
        - sum(old != new for old, new in zip(locked, by_vendor)),
        len(moves),
        len(report["Left for a person"]),
    ], totals

    # With nothing else left for a person, the plan and the vendor's edits are the whole job.
    if all(map(LOCKED.fullmatch, report["Left for a person"])):
        assert not any(run(edited[:own_count], by_vendor)[0].values())
        seen["finished"] += 1

    if seed % 5 == 0:
        check_script(seed, edited[:own_count], locked, totals)


def main():
    seen = collections.Counter()
    count = int(sys.argv[1]) if len(sys.argv) > 1 else 2500
    for seed in range(count):
        try:
            check(seed, 1 + seed % 13 if seed >= count * 4 // 5 else 0, seen)
        except Exception:
            print("failed with seed", seed)
            raise
    print(dict(seen))
    assert len(seen) == 18, "some kind of case never came up"


main()
