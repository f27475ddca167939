# casehunt

Finds game asset references that only work where letter case is ignored, and prints a repair plan.
For each mismatched folder or file, it weighs renaming it against editing the references to it. It
changes nothing itself.

## Running it
Build it with `stet build -o tmp/casehunt`, and run `casehunt ASSETS [LIST...]`. A list has one path
on each line, starting from the folder ASSETS. With no list, or `-`, it reads standard input.

```sh
mkdir -p tmp/demo/portraits
touch tmp/demo/portraits/ann.png tmp/demo/portraits/bo.png tmp/demo/map.png tmp/demo/Map.png
printf '%s\n' Portraits/ann.png Portraits/ann.png Portraits/Bo.png portraits/bo.png MAP.png > tmp/cast
tmp/casehunt tmp/demo tmp/cast
```
```text
Edit these references:
  tmp/cast:3: "Portraits/Bo.png" -> "Portraits/bo.png"
  tmp/cast:4: "portraits/bo.png" -> "Portraits/bo.png" (knock-on)

Then rename, in this order:
  "portraits" -> "Portraits" (2 edits, against 3 to keep it)

Keep these names:
  "portraits/bo.png" (1 edit, against 2 to rename it "Bo.png")

Mended with no edit of their own:
  tmp/cast:1: "Portraits/ann.png"
  tmp/cast:2: "Portraits/ann.png"

Left for a person:
  tmp/cast:5: "MAP.png" could mean "Map.png" or "map.png"

5 references: 1 working, 3 in the wrong case, 1 unclear, 0 missing.
Plan: 2 references to edit, 1 rename, 1 left for a person.
```

Every path in the plan is as it is today, so make the edits first and then the renames, from the
top. Then run it again to see what's left. A *knock-on* edit is to a reference that works now, and
that a rename would break. The targets of symbolic links are checked and edited like any other
reference. Between quotes, `\"`, `\\` and `\xNN` stand for a quote, a backslash and a byte that
isn't safe to print.

Give it all of the game's lists in one run, since a rename can break a reference that it wasn't
shown. It exits with 0 if all is well, 1 if there's something to do, and 2 if it couldn't read its
input or print the plan. Two million references take about 4 seconds and 1 GB.

NOTES.md has the finer rules, and the questions that the spec leaves open.

## How sure it is
**Proved**
- It changes no file, and starts no program.
- Given how the references spell a name, the spelling that's chosen needs the fewest edits, and a
  tie keeps the name. That's among the spellings that no twin has or gets, for a name that's free
  to change. (Twins are names in one folder that differ only in case.) A new spelling is never a
  twin's. Collecting the spellings and the twins, and deciding which names are free, is only tested.
- A broken reference is only marked for repair if one file was found for it, and one for which two
  were found is marked for a person. Finding the files is only tested.

**Checked on every run.** The plan is rehearsed on a copy of the tree in memory, and isn't printed
unless all of these hold there:
- Every reference that worked reaches the same file.
- Every repaired reference reaches the file that it meant, in exact case.
- No unclear or missing reference is edited, and no two entries end up with one name.

**Only tested:** reading the tree and the lists, following paths and links as Linux does, and the
printed text. test/kernel.py carries out the printed plan on 2,000 random real trees, and asks
Linux which file each reference reaches before and after.
