# casehunt

Finds game asset references that only work where letter case is ignored, and prints a repair plan.
For each mismatched folder or file, it weighs renaming it against editing the references to it. It
changes nothing itself, but it can print a shell script that carries out the plan.

## Running it
Build it with `stet build -o tmp/casehunt`, and run `casehunt ASSETS [LIST...]`. A list has one path
on each line, starting from the folder ASSETS. With no list, or `-`, it reads standard input.
Byte-order marks at the start of a line are skipped, so lists can be joined by `cat`, if each ends
with a newline. A list with a zero byte, as in UTF-16, is refused: save it as UTF-8.

```sh
mkdir -p tmp/demo/portraits
touch tmp/demo/portraits/ann.png tmp/demo/portraits/bo.png tmp/demo/map.png tmp/demo/Map.png
printf '%s\n' Portraits/ann.png Portraits/ann.png Portraits/Bo.png portraits/bo.png MAP.png > tmp/cast
tmp/casehunt tmp/demo tmp/cast
```
```text
Edit these references:
  tmp/cast:3: "Portraits/Bo.png" -> "Portraits/bo.png"
  tmp/cast:4: "portraits/bo.png" -> "Portraits/bo.png" (knock-on)

Then rename, in this order:
  "portraits" -> "Portraits" (2 edits, against 3 to keep it)

Keep these names:
  "portraits/bo.png" (1 edit, against 2 to rename it "Bo.png")

Mended with no edit of their own:
  tmp/cast:1: "Portraits/ann.png"
  tmp/cast:2: "Portraits/ann.png"

Left for a person:
  tmp/cast:5: "MAP.png" could mean "Map.png" or "map.png"

5 references: 1 working, 3 in the wrong case, 1 unclear, 0 missing.
Plan: 2 references to edit, 1 rename, 1 left for a person.
```

Every path in the plan is as it is today, so make the edits first and then the renames, from the
top. Then run it again to see what's left. A *knock-on* edit is to a reference that works now, and
that a rename would break. An edit that's marked *backslashes* is to a line such as `faces\bo.png`,
which only finds its file with them read as slashes. The targets of symbolic links are checked and
edited like any other reference, but a backslash in one is always part of a name. Between quotes,
`\"`, `\\` and `\xNN` stand for a quote, a backslash and a byte that isn't safe to print.

Give it all of the game's lists in one run, since a rename can break a reference that it wasn't
shown. It exits with 0 if all is well, 1 if there's something to do, and 2 if it couldn't read its
input or print the plan. A closed pipe, as after `| head`, gives 141. Two million references take
about 4 seconds and 1 GB.

## Names that aren't UTF-8
A name's encoding can't be known, so there's one rule, for lines, links' targets and names on disk:
a letter that comes straight after a byte that isn't valid UTF-8 has no case. In Shift-JIS, `\x83A`
is ア and `\x83a` is ヂ, and neither is taken for the other. Every other letter keeps its case, so
`\x83A.PNG` is edited to the file `\x83A.png`.

The rule can err both ways. In Latin-1, the `S` of `caf\xe9S` is a real capital, but that line
"wasn't found" if the file is `caf\xe9s`. And where Shift-JIS bytes happen to be valid UTF-8, as
`\xc3\x83` is in `\xc3\x83A` (ﾃア), the letter after them still has a case.

## Lists that you may not edit
`--locked` marks lists that are checked but never edited, such as a vendor's. After ASSETS, it locks
every list after it, to the end of the command line, so your own lists go first. That includes `-`,
and lists after another option or `--`. Before ASSETS, each `--locked` takes one list.

```text
casehunt assets cast.txt extras.txt --locked vendor/*.txt
```

Locked lists are read after the others, in the order given, and with one, standard input is only
read if you name it. A list that's given both ways, by any of its names, is read once, at its first
place, and is locked.

Locked lines count like any others, but the plan never edits one. If a line is in the wrong case and
the renames don't put it right, or if it needs its backslashes turned, it's left for a person, with
the path that works once the plan is carried out:

```text
Left for a person:
  pack.txt:1: "faces/ANN.png" is locked, and should be "faces/ann.png"
```

A locked line that works today couldn't follow a rename, so the names in it are kept, even if that
costs more edits elsewhere. The report says that a locked list rules the rename out.

## Carrying out the plan
With `--script`, it prints a shell script, and the report goes to standard error. The plan and the
exit code are the same. If there's nothing to edit or rename, the script is empty.

```sh
tmp/casehunt --script tmp/demo tmp/cast > tmp/fix.sh
sh tmp/fix.sh
```
```text
Done: 2 references edited, 1 rename.
```

The script needs only `sh` and Linux's usual tools, and can be piped into `sh`. It uses the paths as
you typed them, so run it from the same folder, or from a copy of it if they're relative. It edits
the lists and the links, and then renames. Each list is written in place, so it keeps its
permissions and its other names, and only the edited references change.

Before it changes anything, the script checks that every list file is as it was read, that each link
to be edited has its old target, that each entry to be renamed is there and its new name is free,
that no list to be edited has become the same file as a locked one, even one that came by standard
input, and that it may write what it has to. If not, it names the path and exits with 1, so a second
run refuses. Print a new script then. One that's cut short does nothing. If a step fails all the
same, the script names it and exits with 1. The steps before it stay done, and a list that was
partly written gets its old text back.

A script takes about as long as its parts do apart. In dash, that's about 5 seconds for 500,000
edits, 9 for 500 lists with edits, and 6 for 2,500 renames. In bash it's up to twice that. Each
rename gets slower once there are tens of thousands, so 20,000 take a minute in dash.

Standard input and pipes can't be edited. If the plan edits a line from one, there's no script, and
the exit code is 2: give that list as a file.

## Limits
- A dangling link isn't a file, so a reference to the dangling link `Hero.png` is edited to the file
  `hero.png`. Check the tree after any build step that makes a link's target.
- A path's length isn't checked, and nor are the permissions of a folder that it only enters and
  leaves by `..`. So a path of 4,096 bytes, or `locked/../a`, can pass though Linux refuses it.
- Each name is weighed by itself, and a rename is one edit. Edits count names, not lines, so the
  plan may not touch the fewest lines.
- Twins, which are names in one folder that differ only in case, can cost extra edits. A name never
  takes a spelling that its twin has today, and an unclear reference holds up every twin that it
  could go through. A spelling that two want goes to the one that saves more by it, even where the
  other way round would need fewer edits in all.
- Twins don't hold up the folders above them. A reference that works and spells one twin exactly
  follows those renames, and an unclear one may load the twin that it spells after them. Both stay
  listed for a person.
- A name never takes a spelling of more than 255 bytes, even if that would save edits.
- A lock is on a file's text. A copy of the list, even one that's piped in, is another list. A file
  that a locked list refers to may still be renamed, unless one of its working lines names it.
- The script notices no other change to the tree, such as a new file, twin or link, nor any change
  to a list from standard input or a pipe. A rename can break a link that was added since, so run
  the checker again afterward.
- A locked file that came by standard input is known by its inode as well as its path. If it's
  deleted and Linux gives that inode to one of your lists, the script refuses. Print a new one.
- The script takes no lock, so a list that's saved just as it's being written can lose that save. If
  the script is killed outright or the power fails then, the list may be left partly written.
- On a disk that ignores case, the script finds each new name in use, and refuses to rename.

NOTES.md has the finer rules.

## How sure it is
**Proved**, for any plan that it prints. The promises about plans are in src/promises.stet. They rest
on src/model.stet, a plain model of how Linux follows a path that shares no code with the program.
- The checker changes no file, and starts no program.
- Once the plan is carried out, every reference and link that worked reaches the same file.
- Every broken reference that isn't left for a person then reaches the one file that it meant. If a
  line finds nothing as it's written, even with case ignored, its backslashes are taken as slashes.
- A reference that could mean two files is left for a person, with all the files that it could mean.
  It isn't edited, unless it works today and has to follow a rename to keep its file.
- A locked line is never edited. If it's left for a person just because it's locked, it doesn't work
  today, and the path that it "should be" reaches the file that it meant, after the plan.
- The only other references that are left for a person are missing, or *blocked*: they mean one
  file, but go through a link that the plan can't mend. Neither kind is edited. It's proved that a
  blocked one is broken and means one file, and that none is blocked if there are no links. That a
  link is really in its way is only tested.
- Each name in the asset folder gets the spelling that needs the fewest edits, and a tie keeps it.
  Links count as references, but missing, unclear and blocked ones have no say. There are just five
  exceptions. A name stays if a link outside relies on it, if it's in a locked line that works, or
  if it's a twin that an unclear or blocked reference could go through. It may pass over a spelling
  that a twin has today, or that a twin gets and saves at least as many edits by. And it never takes
  one of more than 255 bytes.
- A rename changes nothing but case, and no folder ends up with one name twice. Nothing outside the
  asset folder is renamed. An edit changes nothing but case, and the backslashes of a line that
  found nothing with them.
- No edit or rename changes a letter that comes straight after a byte that isn't valid UTF-8. The
  proof is about names as they're decoded, and that the decoding marks just those bytes is only
  tested.
- The costs that the plan gives, to keep a name and to rename it, are right.
- One line of the report is made for each edit, each rename and each reference that's left for a
  person. What the lines say, and that they're all printed, is only tested.

**Proved** of `--script`, by the claims in src/main.stet, script.stet, lists.stet and shell.stet.
That the script has the plan's steps, and all that it does when it's run, is only tested.
- The script and the report are made from one plan, and only the script goes to standard output.
- If the plan edits a list that wasn't given as a file, there's no script, and nothing goes to
  standard output. Telling a file from a stream is only tested.
- In a list's new text, each edit puts the new path in the old one's place, and every other byte
  stays. Matching the plan's edits to their lines is only tested.
- A name that's quoted for the shell is read back as just that name, with nothing to run, in a small
  model of `sh`. That every name is quoted, and stays so inside the script, is only tested.

**Where the proofs stop**
- They cover only the lines, files and links that the checker read. It doesn't read a link outside
  the asset folder that no reference goes through, and it can't follow one in /proc, such as
  /proc/self/cwd. A rename can break a path through either.
- They don't say that a run ends with a plan, and not a panic.
- The model has no permissions, and no limit on the length of a path. It makes all the renames at
  once. With case ignored, it follows links that nest up to 40 deep.

**Checked on every run.** The plan is also rehearsed on a copy of the tree in memory, with the
renames in their order, and isn't printed if a reference goes astray or a rename lands on another
entry. The proofs above don't rest on this check. The script compares each edited list with the
SHA-256 of the text that was worked out for it, both before and after it writes.

**Only tested**
- Reading the lists, with their byte-order marks and zero bytes. Reading the tree, and finding the
  names and links outside it. A disk that ignores case is only simulated.
- That `--locked` locks the right lists, under all their names, and that no script writes one.
- That the model is true to Linux.
- Which broken links can be mended, and so which references are blocked.
- Which of several routes to one file is used, which of two new spellings wins a tie, and which twin
  gets a spelling that both save the same by. These can change how many edits a plan needs.
- The report's words, layout and totals, and the exit code.
- The script's checks, steps and messages.

test/kernel.py carries out the printed plan on 2,500 random real trees with twins, links and
backslashes, 500 of them with a locked list. It asks Linux which file each reference reaches before
and after, and works out every spelling, cost and total again from the answers. For one in five, the
script then has to make the same changes. test/script.py runs scripts in `sh` and bash, with hostile
names, with locked lists, with changes made since the plan, cut short, and with tools that fail.
test/large.sh has one make 50,000 edits in a list of a million lines. test/speed.py compares a
script's time with that of its parts, and slow/speed.sh, which the gate doesn't run, does so for
larger ones.
