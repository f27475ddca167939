#!/usr/bin/env python3
"""Carries out the printed plan on random real trees, and asks Linux where each path leads.

The trees have twins, links, loops of links, and paths that leave the asset folder and come back.
Half of them have backslashes too, in lines, in links' targets and in names.
A fifth have a locked list, whose lines are then edited as the report tells a person to.
Each name's spelling and each printed count is then worked out again, from what Linux said.
For some, the script then has to make the same changes to the same tree.
An argument sets how many trees to try.
"""
import collections
import functools
import os
import random
import re
import shutil
import subprocess
import sys

WORLD = os.path.realpath("world")
ASSETS = WORLD + "/assets"
NAMES = ["ab", "Ab", "AB", "cd", "CD", "é", "É", "x"]
EDIT = re.compile(r'(?:-:(\d+)|link "(.*?)"): "(.*?)" -> "(.*?)"( \(knock-on\)| \(backslashes\))?')
RENAME = re.compile(r'"(.*?)" -> "(.*?)" \((\d+) edits?, against (\d+) to keep it\)')
LOCKED = re.compile(r'pack:(\d+): "(.*?)" is locked, and should be "(.*?)"')
KEEP = re.compile(r'"(.*?)" \((\d+) edits?, against (\d+) to rename it "(.*?)"(.*)\)')

# The random trees have to bring up each of these, or a check of it would pass without being tried.
KINDS_OF_CASE = {
    # edits
    "line", "line (knock-on)", "line (backslashes)", "link", "link (knock-on)",
    # references that are left for a person
    *(problem + note for problem in ["wasn't found", "could mean", "the plan can't mend", "locked"]
      for note in ["", " (backslashes)"]),
    # reasons that a name passes over a cheaper spelling
    "twin's", "held by a link", "held by a lock", "unclear",
    # a plan after which a second run finds nothing to do
    "finished",
}


def random_path(rng, entries, start):
    """A path from start to some entry, sometimes through another, and often in the wrong case."""
    end = rng.choice(entries)
    path = end if rng.random() < 0.1 else os.path.relpath(end, start)
    if rng.random() < 0.3:
        path += "/" + rng.choice(NAMES + ["..", ".", "", "../" + rng.choice(NAMES)])
    respell = rng.choice([str, str, str.lower, str.upper, str.upper, str.title])
    prefix = WORLD if path.startswith(WORLD + "/") else ""
    parts = path[len(prefix):].split("/")
    return prefix + "/".join(
        respell(p) if (p in NAMES or "\\" in p) and rng.random() < 0.8 else p for p in parts)


def with_backslashes(rng, path, share):
    """In this share of cases, path with most or all of its slashes turned around."""
    if rng.random() >= share:
        return path
    return "".join("\\" if char == "/" and rng.random() < 0.9 else char for char in path)


def make_world(rng, backslashes):
    """Returns some references, the links in the asset folder, and all that's in that folder."""
    shutil.rmtree(WORLD, ignore_errors=True)
    folders = [ASSETS, WORLD + "/outside"]
    for folder in folders:
        os.makedirs(folder)
    entries, links = list(folders), []
    for _ in range(rng.randint(3, 20)):
        folder = rng.choice(folders + [ASSETS])
        path = folder + "/" + rng.choice(NAMES)
        if path not in entries:
            entries.append(path)
            kind = rng.choice(["folder", "folder", "file", "file", "link"])
            if kind == "folder":
                os.mkdir(path)
                folders.append(path)
            elif kind == "file":
                open(path, "w").close()
            else:
                links.append(path)
    # These files' names read like paths to other entries.
    for entry in rng.choices(entries, k=2 if backslashes else 0):
        folder = rng.choice(folders[:2])
        path = folder + "/" + os.path.relpath(entry, folder).replace("/", "\\")
        if "\\" in path and path not in entries:
            entries.append(path)
            open(path, "w").close()
    for link in links:
        path = random_path(rng, entries, os.path.dirname(link))
        os.symlink(with_backslashes(rng, path, backslashes / 3), link)
    references = [with_backslashes(rng, random_path(rng, entries, ASSETS), backslashes)
                  for _ in range(rng.randint(1, 15))]
    references += rng.choices(references, k=15)
    assets = [entry for entry in entries if entry.startswith(ASSETS + "/")]
    return references, [link for link in links if link in assets], assets


def namesakes(folder, name):
    """The entries of folder that have this name in any case."""
    return {os.path.join(folder, each) for each in os.listdir(folder) if each.lower() == name.lower()}


@functools.cache
def meanings(start, path, links_left=40):
    """The real paths of all that path could mean, with case ignored."""
    places = {"/" if path.startswith("/") else start}
    for part in path.split("/"):
        folders, places = filter(os.path.isdir, places), set()
        for folder in folders:
            if part in ("", ".", ".."):
                places.add(os.path.normpath(os.path.join(folder, part)))
                continue
            for entry in namesakes(folder, part):
                if not os.path.islink(entry):
                    places.add(entry)
                elif links_left > 0:
                    places |= meanings(folder, os.readlink(entry), links_left - 1)
    return places


def as_meant(line):
    return line if meanings(ASSETS, line) else line.replace("\\", "/")


def names_in(path):
    """Each name in path, with the path to the folder that it's looked for in."""
    parts = path.split("/")
    return [("/".join(parts[:at] + ["."]), part)
            for at, part in enumerate(parts) if part not in ("", ".", "..")]


def named(start, path):
    """The entry that Linux finds for each name in a path that works."""
    return [os.path.join(os.path.realpath(os.path.join(start, folder)), name)
            for folder, name in names_in(path)]


def could_name(start, path):
    """The entries that any name in path could stand for."""
    return {entry for folder, name in names_in(path)
            for place in meanings(start, folder) for entry in namesakes(place, name)}


def twins(entry, assets):
    """The other assets in entry's folder that have its name in another case."""
    return [other for other in assets if other != entry and other.lower() == entry.lower()
            and os.path.dirname(other) == os.path.dirname(entry)]


def forks(start, path, assets):
    return {entry for entry in could_name(start, path) if twins(entry, assets)}


def target(link):
    return os.path.dirname(link), os.readlink(link)


def linked_from_outside(written, assets):
    """The entries that are relied on by the outside links that these paths could go through."""
    held, unread, met = set(), list(written), set(assets)
    while unread:
        for link in filter(os.path.islink, could_name(*unread.pop()) - met):
            met.add(link)
            unread.append(target(link))
            works = os.path.exists(link)
            held.update(named(*target(link)) if works else forks(*target(link), assets))
    return held


def inode(path):
    path = os.path.join(ASSETS, path)
    return os.stat(path).st_ino if os.path.exists(path) else None


class Reference:
    """A line or a link, and what Linux says about it before the plan is carried out.

    `written` and `meant` are each the folder that it starts from, and a path.
    """

    def __init__(self, label, path, written, meant, assets):
        self.label, self.written, self.meant = label, written, meant
        self.path = path  # what to open to use it, which follows the plan as that's carried out
        self.reached = inode(path)
        self.could_mean = {inode(place) for place in meanings(*meant)}
        self.could_fork = forks(*meant, assets)
        # A link is in its way if that's broken, or if it works but has a second meaning.
        self.obstacles = {link for link in filter(os.path.islink, could_name(*meant))
                          if not os.path.exists(link) or len(meanings(*target(link))) > 1}
        self.needs_slashes = meant != written

    def is_edited(self):
        return self.rewritten()[1] != self.written[1]

    def among(self, lines):
        """Those of the report's lines that are about it."""
        return [line for line in lines if line.startswith(self.label)]


class Line(Reference):
    def __init__(self, list_name, number, text, assets):
        label = f"{list_name}:{number}: "
        super().__init__(label, text, (ASSETS, text), (ASSETS, as_meant(text)), assets)

    def rewritten(self):
        return ASSETS, self.path


class Link(Reference):
    def __init__(self, path, assets):
        label = f'link "{os.path.relpath(path, ASSETS)}": '
        super().__init__(label, path, target(path), target(path), assets)
        self.old_path = path

    def rewritten(self):
        return target(self.path)


def texts(lines):
    return [line.path for line in lines]


def write_pack(locked):
    with open("pack", "w", encoding="utf-8") as file:
        file.write("\n".join(locked))


def run(references, locked=()):
    """Returns the lines of each section of the report, and the numbers in its last two lines."""
    write_pack(locked)
    lists = ["-", "--locked", "pack"] if locked else []
    result = subprocess.run([os.environ["PROGRAM"], ASSETS, *lists], input="\n".join(references),
                            capture_output=True, encoding="utf-8")
    assert result.returncode in (0, 1) and not result.stderr, result
    sections = collections.defaultdict(list)
    for block in result.stdout.replace("\\\\", "\\").split("\n\n")[:-1]:
        title, *lines = block.split("\n  ")
        sections[title.rstrip(":")] = lines
    assert (result.returncode == 0) == (not sections), result
    return sections, [int(n) for n in re.findall(r"\d+", result.stdout.split("\n\n")[-1])]


def renames_in(report):
    return report[("Then rename" if report["Edit these references"] else "Rename") + ", in this order"]


def carry_out(report, own, seen):
    """Edits the lines and the links, and renames. Returns where the renames moved each path."""
    moves = []
    for line in report["Edit these references"]:
        number, link, old, new, note = EDIT.fullmatch(line).groups()
        path = old if link else own[int(number) - 1].meant[1]
        assert path.lower() == new.lower(), line
        assert (note == " (backslashes)") == (path != old), line
        if link:
            assert os.readlink(f"{ASSETS}/{link}") == old, line
            os.remove(f"{ASSETS}/{link}")
            os.symlink(new, f"{ASSETS}/{link}")
        else:
            assert own[int(number) - 1].path == old, line
            own[int(number) - 1].path = new
        seen[("link" if link else "line") + (note or "")] += 1
    for line in renames_in(report):
        old, new = (f"{ASSETS}/{path}" for path in RENAME.fullmatch(line).groups()[:2])
        assert not os.path.lexists(new), line
        os.rename(old, new)
        moves.append((old, new))
    return moves


def ask_the_vendor(report, locked, seen):
    """Edits the locked lines to be as the report says that they should."""
    for match in filter(None, map(LOCKED.fullmatch, report["Left for a person"])):
        number, old, new = match.groups()
        line = locked[int(number) - 1]
        assert line.path == old != new and line.meant[1].lower() == new.lower(), old
        assert inode(old) is None, (old, "works, and needs no edit")
        line.path = new
        seen["locked" + (" (backslashes)" if line.needs_slashes else "")] += 1


def moved(path, moves):
    for old, new in moves:
        if path == old or path.startswith(old + "/"):
            path = new + path[len(old):]
    return path


def check_spellings(report, assets, moves, mentions, from_outside, in_locked, unclear, seen):
    """Checks the spelling that each entry ended up with, and the costs that were printed for it."""
    was = {entry: os.path.basename(entry) for entry in assets}
    now = {entry: os.path.basename(moved(entry, moves)) for entry in assets}
    printed = {}
    for line in renames_in(report):
        path, new, to_rename, to_keep = RENAME.fullmatch(line).groups()
        printed[f"{ASSETS}/{path}"] = os.path.basename(new), int(to_keep), int(to_rename), ""
    for line in report["Keep these names"]:
        path, to_keep, to_rename, rival, obstacle = KEEP.fullmatch(line).groups()
        assert f"{ASSETS}/{path}" not in printed, line
        printed[f"{ASSETS}/{path}"] = rival, int(to_keep), int(to_rename), obstacle

    def cost(entry, spelling):
        return sum(written != spelling for written in mentions[entry] + [was[entry]])

    def saving(entry, spelling):
        return cost(entry, was[entry]) - cost(entry, spelling)

    for entry in assets:
        to_keep, spent = cost(entry, was[entry]), cost(entry, now[entry])
        assert now[entry] == was[entry] or spent < to_keep, (entry, "was renamed for nothing")
        is_pinned = entry in from_outside or entry in in_locked or entry in unclear
        assert now[entry] == was[entry] or not is_pinned, (entry, "had to keep its name")
        for cheaper in (other for other in NAMES + mentions[entry] if cost(entry, other) < spent):
            owners = [twin for twin in twins(entry, assets) if cheaper == was[twin]
                      or (cheaper == now[twin] and saving(twin, cheaper) >= saving(entry, cheaper))]
            assert is_pinned or owners, (entry, "would be cheaper as", cheaper)
            seen["twin's" if owners else "held by a link" if entry in from_outside
                 else "held by a lock" if entry in in_locked else "unclear"] += 1

        rivals = set(mentions[entry]) - {was[entry]}
        assert (entry in printed) == bool(rivals), entry
        if rivals:
            rival, *costs, obstacle = printed[entry]
            assert costs == [to_keep, cost(entry, rival)], (entry, "has the wrong costs")
            if now[entry] == was[entry]:
                assert costs[1] == min(cost(entry, other) for other in rivals), entry
                reason = ("a link outside the asset folder" if entry in from_outside
                          else "a locked list" if entry in in_locked else "its twin")
                assert obstacle == (f", which {reason} rules out" if costs[1] < to_keep else "")


def world_for(seed):
    return make_world(random.Random(seed), backslashes=0.4 * (seed % 2))


def snapshot():
    paths = [os.path.join(folder, name)
             for folder, folders, files in os.walk(WORLD) for name in folders + files]
    return {path: os.readlink(path) if os.path.islink(path) else os.stat(path).st_mode for path in paths}


def check_script(seed, edited, locked, totals):
    """Makes the tree again, and expects the script to leave it as carrying out the report did."""
    by_hand = snapshot()
    with open("list", "w", encoding="utf-8") as file:
        file.write("\n".join(world_for(seed)[0][:len(edited)]))
    write_pack(locked)
    lists = "list --locked pack" if locked else "list"
    result = subprocess.run(f'"$PROGRAM" --script world/assets {lists} | sh', shell=True,
                            capture_output=True, encoding="utf-8")
    counts = totals[-3:-1] if any(totals[-3:-1]) else []
    assert result.returncode == 0 and [int(n) for n in re.findall(r"\d+", result.stdout)] == counts, result
    assert snapshot() == by_hand and open("list", encoding="utf-8").read() == "\n".join(edited)
    assert open("pack", encoding="utf-8").read() == "\n".join(locked)


def check_outcome(reference, report, mended_links, seen):
    """Checks where a reference leads after the plan, and returns the kind that it counts as."""
    label, files = reference.label, reference.could_mean
    left = [line for line in reference.among(report["Left for a person"]) if not LOCKED.fullmatch(line)]
    if reference.reached is not None:
        assert inode(reference.path) == reference.reached, (label, "no longer reaches its file")
        assert bool(left) == (len(files) > 1), label
        return "working"

    if len(files) == 1 and not left:
        assert {inode(reference.path)} == files, (label, "wasn't mended")
        return "backslashes" if reference.needs_slashes else "wrong case"

    assert not reference.among(report["Edit these references"]) and not reference.is_edited(), label
    problem = ["wasn't found", "the plan can't mend", "could mean"][min(len(files), 2)]
    is_dangling_link = isinstance(reference, Link) and not files
    assert (not left) if is_dangling_link else (problem in left[0]), (label, left)
    assert len(files) != 1 or reference.obstacles - mended_links, (label, "could be mended")
    seen[problem + (" (backslashes)" if reference.needs_slashes else "")] += 1
    return "unclear" if files else "dangling" if is_dangling_link else "missing"


def mentions_in(references, assets, moves):
    """How these references, which work after the plan, used to spell each entry."""
    origin = {moved(entry, moves): entry for entry in assets}
    mentions = collections.defaultdict(list)
    for reference in references:
        entries, names = named(*reference.rewritten()), names_in(reference.meant[1])
        for entry, (_, name) in zip(entries, names, strict=True):
            mentions[origin.get(entry)].append(name)
    return mentions


def census(by_kind, lines, links):
    """The numbers that the report should give for its references."""
    listed_links = len(links) - len(by_kind["dangling"])
    return [
        len(lines) + listed_links,
        *([listed_links] if listed_links else []),
        *(len(by_kind[kind]) for kind in ["working", "wrong case", "unclear", "missing"]),
        *([len(by_kind["backslashes"])] if by_kind["backslashes"] else []),
    ]


def check(seed, locked_count, seen):
    all_texts, link_paths, assets = world_for(seed)
    meanings.cache_clear()
    own_count = len(all_texts) - locked_count
    own_texts, locked_texts = all_texts[:own_count], all_texts[own_count:]
    own = [Line("-", number, text, assets) for number, text in enumerate(own_texts, 1)]
    locked = [Line("pack", number, text, assets) for number, text in enumerate(locked_texts, 1)]
    links = [Link(path, assets) for path in link_paths]
    references = own + locked + links
    from_outside = linked_from_outside(
        [each.written for each in references] + [each.meant for each in references], assets)
    in_locked = {entry for line in locked if line.reached for entry in named(*line.written)}

    report, totals = run(own_texts, locked_texts)
    ask_the_vendor(report, locked, seen)
    moves = carry_out(report, own, seen)
    for link in links:
        link.path = moved(link.old_path, moves)

    mended_links = {link.old_path for link in links
                    if os.path.exists(link.path) and not link.among(report["Left for a person"])}
    by_kind = collections.defaultdict(list)
    for reference in references:
        by_kind[check_outcome(reference, report, mended_links, seen)].append(reference)

    with_a_say = by_kind["working"] + by_kind["wrong case"] + by_kind["backslashes"]
    mentions = mentions_in(with_a_say, assets, moves)
    unclear = {entry for reference in by_kind["unclear"] for entry in reference.could_fork}
    check_spellings(report, assets, moves, mentions, from_outside, in_locked, unclear, seen)
    edit_count = sum(reference.is_edited() for reference in own + links)
    plan_totals = [edit_count, len(moves), len(report["Left for a person"])]
    assert totals == census(by_kind, own + locked, links) + plan_totals, totals

    # With nothing else left for a person, the plan and the vendor's edits are the whole job.
    if all(map(LOCKED.fullmatch, report["Left for a person"])):
        assert not any(run(texts(own), texts(locked))[0].values())
        seen["finished"] += 1

    if seed % 5 == 0:
        check_script(seed, texts(own), locked_texts, totals)


def main():
    seen = collections.Counter()
    count = int(sys.argv[1]) if len(sys.argv) > 1 else 2500
    for seed in range(count):
        try:
            check(seed, 1 + seed % 13 if seed >= count * 4 // 5 else 0, seen)
        except Exception:
            print("failed with seed", seed)
            raise
    print(dict(seen))
    assert set(seen) == KINDS_OF_CASE, ("never came up, or wasn't expected:", set(seen) ^ KINDS_OF_CASE)


main()
