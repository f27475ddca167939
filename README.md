# casehunt

A game can run on its writers' computers and lose its pictures on Linux, where `Portraits/ann.png`
and `portraits/ann.png` are different paths. casehunt finds the asset references that only work
where letter case is ignored. For each mismatched folder or file, it weighs renaming it against
editing the references to it, and prints a repair plan. It changes nothing itself, but it can print
a shell script that carries out the plan.

Some references are left for a person to settle. Three words help to say which ones.
- *Twins* are names in one folder that differ only in case, such as `map.png` and `Map.png`.
- A broken reference is *unclear* if it could mean two files, as `MAP.png` could there.
- A broken reference is *blocked* if it means one file, but goes through a symbolic link that the
  plan can't mend. The report's totals count it with the unclear ones.

## Repairing a game
**1. List the references.** A list has one path on each line, starting from the asset folder. These
commands build the program, and make a small game with one list.

```sh
stet build -o tmp/casehunt
mkdir -p tmp/demo/portraits
touch tmp/demo/portraits/ann.png tmp/demo/portraits/bo.png tmp/demo/map.png tmp/demo/Map.png
printf '%s\n' Portraits/ann.png Portraits/ann.png Portraits/Bo.png portraits/bo.png MAP.png > tmp/cast
```

**2. Read the plan.** Run `casehunt ASSETS [LIST...]` with all of the game's lists, since a rename
can break a reference that it wasn't shown. With no list, or `-`, it reads standard input.

```sh
tmp/casehunt tmp/demo tmp/cast
```
```text
Edit these references:
  tmp/cast:3: "Portraits/Bo.png" -> "Portraits/bo.png"
  tmp/cast:4: "portraits/bo.png" -> "Portraits/bo.png" (knock-on)

Then rename, in this order:
  "portraits" -> "Portraits" (2 edits, against 3 to keep it)

Keep these names:
  "portraits/bo.png" (1 edit, against 2 to rename it "Bo.png")

Mended with no edit of their own:
  tmp/cast:1: "Portraits/ann.png"
  tmp/cast:2: "Portraits/ann.png"

Left for a person:
  tmp/cast:5: "MAP.png" could mean "Map.png" or "map.png"

5 references: 1 working, 3 in the wrong case, 1 unclear, 0 missing.
Plan: 2 references to edit, 1 rename, 1 left for a person.
```

Every path is as it is today, so the edits come before the renames. A *knock-on* edit is to a
reference that works now, and that a rename would break. An edit that's marked *backslashes* is to a
line such as `faces\bo.png`, which only finds its file with them read as slashes. The targets of
links are references too. Between quotes, `\"`, `\\` and `\xNN` stand for a quote, a backslash and a
byte that isn't safe to print.

**3. Carry it out.** With `--script`, it prints a script for the same plan, and the report goes to
standard error. The script is empty if there's nothing to edit or rename. It needs only `sh` and
Linux's usual tools, and can be piped into `sh`. It uses the paths as you typed them, so run it from
the same folder, or from a copy of it if they're relative.

```sh
tmp/casehunt --script tmp/demo tmp/cast > tmp/fix.sh 2> tmp/report
sh tmp/fix.sh
```
```text
Done: 2 references edited, 1 rename.
```

The script first checks that the lists, links and names are as the plan found them, and that it may
write them. If not, it changes nothing, names the path and exits with 1, and you need a new script.
If a later step fails, the steps before it stay done. A script can't edit standard input or a pipe,
so give any list that needs edits as a file.

**4. Settle what was left for a person, and check again.** Here, one of the two maps has to go.

```sh
rm tmp/demo/Map.png
sed -i 's/MAP/map/' tmp/cast
tmp/casehunt tmp/demo tmp/cast
```
```text
5 references: 5 working, 0 in the wrong case, 0 unclear, 0 missing.
Plan: 0 references to edit, 0 renames, 0 left for a person.
```

casehunt exits with 0 if all is well, 1 if there's something to do, and 2 if it couldn't read its
input or print the plan or the script. A closed pipe, as after `| head`, gives 141.

### Lists that you may not edit
`--locked` marks lists that are checked but never edited, such as a vendor's. After ASSETS, it locks
every list to the end of the command line, as in `casehunt assets cast.txt --locked vendor/*.txt`.
Before ASSETS, it takes one list. With a locked list, standard input is only read if you name it.

Locked lines count like any others. One that needs an edit is left for a person, with the path that
it should have. One that works today keeps the names in it, even if that costs more edits elsewhere.

## What is proved, and what is only tested
These things are **proved of any plan that it prints.** src/promises.stet states them in the terms
of src/model.stet, a plain model of how Linux follows a path that shares no code with the program.
- The checker changes no file, and starts no program.
- After the plan, every reference and link that worked reaches the same file, and every broken one
  that isn't left for a person reaches the one file that it meant.
- A reference that could mean two files is left for a person, with all the files that it could mean.
  It's only edited if it works today, and has to follow a rename to keep its file.
- A locked line is never edited. If it's left for a person just because it's locked, it's broken
  today, and the path that it "should be" reaches the file that it meant, after the plan.
- The only other references that are left for a person are missing or blocked, and aren't edited. A
  blocked one is broken and means one file, and none is blocked if there are no links.
- Each name in the asset folder gets the spelling that needs the fewest edits, and a tie keeps it.
  Missing, unclear and blocked references have no say. There are just five exceptions. A name stays
  if a link outside relies on it, if it's in a locked line that works, or if it's a twin that an
  unclear or blocked reference could go through. It may pass over a spelling that a twin has today,
  or gets and saves at least as many edits by. And it never takes one of more than 255 bytes.
- Renames and edits change only case, and the backslashes of a line that found nothing with them.
  They change no letter that comes straight after a byte that isn't valid UTF-8. No folder ends up
  with one name twice, and nothing outside the asset folder is renamed.
- The plan's costs are right, and a line of the report is made for each edit, each rename and each
  reference that's left for a person.

These things are **proved of `--script`.**
- The script and the report are made from one plan, and only the script goes to standard output.
  Nothing does if the plan edits a list that wasn't given as a file.
- In a list's new text, each edit puts the new path in the old one's place, and every other byte
  stays.
- In a small model of `sh`, a quoted name is read back as just that name, with nothing to run.

The proofs cover only the lines, files and links that the checker read, and don't rule out a panic.
The model has no permissions and no limit on a path's length, and it makes all the renames at once.
With case ignored, it follows links that nest up to 40 deep.

Two things are **checked on every run.** A plan isn't printed until it has passed a rehearsal in
memory, with the renames in their order. And the script compares each edited list with the SHA-256
of the text that was worked out for it, before and after it writes.

These things are **only tested.**
- The lists and the tree are read and decoded correctly, and a file is told from a stream. A disk
  that ignores case is only simulated.
- `--locked` locks the right lists under all their names, and no script writes one.
- The model is true to Linux, and a blocked reference really has a link in its way.
- The right choice is made among several routes to one file, and in a tie between new spellings or
  twins. These choices can change how many edits a plan needs.
- The report's words and totals are right, all of it is printed, and the exit code is right.
- The script has the plan's steps at the right lines, keeps every name quoted, and does its job.

test/kernel.py carries out plans on 2,500 random real trees, and asks Linux where each reference
leads. test/script.py runs scripts in `sh` and bash, with hostile names and tools that fail.

## Limits
**Lists**
- A list with a zero byte, as in UTF-16, is refused, so save it as UTF-8.
- A carriage return alone doesn't end a line, and a leading slash starts from the machine's root.
- A list that's also a partly read standard input is miscounted.
- A lock is on a file's text. A copy of the list, even one that's piped in, is another list. A file
  that a locked list refers to may still be renamed, unless one of its working lines names it.

**Names and links**
- A letter that comes straight after a byte that isn't valid UTF-8 has no case, so the Shift-JIS ア
  (`\x83A`) isn't taken for ヂ (`\x83a`). That can err both ways. The Latin-1 `caf\xe9S` doesn't find
  `caf\xe9s`, and where Shift-JIS bytes happen to be valid UTF-8, the next letter still has a case.
- A dangling link isn't a file, so a reference to the dangling link `Hero.png` is edited to the file
  `hero.png`. Check the tree after any build step that makes a link's target.
- A rename can break a path through a link that the checker doesn't follow: one in /proc, or one
  outside the asset folder that no reference goes through.
- In an outside folder that can't be listed, a line can be edited to a twin that another line
  spells.
- A path's length isn't checked, and nor are the permissions of a folder that it only enters and
  leaves by `..`. So a path of 4,096 bytes, or `locked/../a`, can pass though Linux refuses it.

**Plans**
- Each name is weighed by itself, and a rename is one edit. Edits count names, not lines, so the
  plan may not touch the fewest lines.
- Twins can cost extra edits. A name never takes a spelling that its twin has today, and an unclear
  reference holds up every twin that it could go through. A spelling that two want goes to the one
  that saves more by it, even where the other way round would need fewer edits in all.
- Twins don't hold up the folders above them. A reference that works and spells one twin exactly
  follows those renames, and an unclear one may load the twin that it spells after them. Both stay
  listed for a person.
- A name never takes a spelling of more than 255 bytes, even if that would save edits.

**Scripts**
- A script checks only what it will change, and the list files. It doesn't notice a new file, twin
  or link elsewhere, nor a change to a list from standard input or a pipe. A rename can break a link
  that was added since, so run the checker again afterward.
- Lists are written in place, and keep their permissions. So a list that's a link or a hard link is
  edited for every copy of the game that shares it, even in a trial run.
- `--script` can panic on a list that's saved just as it's read. No script is printed then.
- A list that's saved just as the script writes it can lose that save. If the script is killed
  outright or the power fails then, the list may be left partly written.
- In a sticky folder, another user's entry passes the script's checks, so the script stops after its
  edits.
- If a locked file that came by standard input is deleted, and Linux gives its inode to one of your
  lists, the script refuses. Print a new one.
- On a disk that ignores case, the script finds each new name in use, and refuses to rename.

**Speed**
- Checking two million references takes about 4 seconds and 1 GB.
- In dash, a script takes about 5 seconds for 500,000 edits, 9 for 500 lists with edits, and 6 for
  2,500 renames. Those times add up, and in bash they can double. Renames slow down in the tens of
  thousands, so 20,000 take a minute in dash.

NOTES.md has the finer rules.
