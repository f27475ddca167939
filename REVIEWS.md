# Reviews

## 2027-01-07, of 3ceae3f
Three bugs, each on rare input. No panic, and no list lost its text.

**Tried,** on the built program: the 23 given cases; 40,000 new random trees through test/kernel.py's
checks, with many more links and twins, and most with a locked list; twins that compete for a
spelling; one list under two names; late named pipes, slow readers, and closed or full streams; the
report and the script piped back in; `..` after a link, links to `/` and into /proc, Shift-JIS names
and odd dates; scripts on a changed tree and in a sticky folder; and each gap below. Two million
references took 3 s, and so did 50,000 links that lead outside. Scripts took under 40 s for 20,000
renames, and for 2,000 edited lists with 2,000 locked ones. A disk that ignores case wasn't tried.

### Bugs, worst first
**1. A rename breaks a working link that goes through /proc, with no warning.**
```sh
mkdir -p assets/art; touch assets/art/x; ln -s /proc/self/cwd/assets/art assets/p
printf 'Art/x\nArt/x\n' > list
ls assets/p/x                       # works
casehunt --script assets list | sh
ls assets/p/x                       # No such file or directory
```
- Right: `p/x` still reaches its file, by SPEC.md and rule 1 of NOTES.md. A link's target is a
  reference, a path that leaves the asset folder is followed, and this user can reach this one.
- Seen: `art` is renamed, `p` isn't mentioned, and a second run exits with 0. If the list has `p/x`
  too, that working line "wasn't found", and the rename still breaks it. A line that names an asset
  by way of /proc/self/root "wasn't found" either.

**2. A spelling that two twins want can go to the one that saves less by it.**
```sh
mkdir -p assets/art assets/Art; touch assets/art/a assets/Art/b
{ yes Art/a | head -6; yes ART/a | head -2; yes ART/b | head -5; } | casehunt assets
```
- Right: rename `Art` to `ART` and make 8 edits, which is 9 in all. By NOTES.md, "the one that saves
  more edits by a rename gets it". `Art` saves 4, and `art` saves 1, since it may not become `Art`.
- Seen: `"art" -> "ART" (7 edits, against 8 to keep it)`, and `Art` is kept, "5 edits, against 1".
  That's 12 in all. test/kernel.py's check of this rule accepts that choice too.

**3. If a list is also standard input, and that's partly read, lines are skipped or counted twice.**
```sh
mkdir assets; touch assets/a; printf 'A\na\n' > pack
{ read -r first; casehunt assets - --locked pack; } < pack
{ read -r first; casehunt assets - pack; } < pack
```
- Right: `pack` is given by name, so its wrong line is reported, with exit 1. Both commands count
  the same lines, since a locked list's "count like any others".
- Seen: the first finds 1 reference, says that all is well, and exits with 0. The second finds 3,
  though by NOTES.md a list that's named twice is read once.

### For the owner to decide
Each was seen, and is deliberate or within the rules, but could hurt a user.

A vendor's list:
- **`--locked vendor/*.txt` locks only the first file.** The rest become ordinary lists, and the
  script edits them. Nothing warns of it. This is the likeliest of all these to happen.
- `cat pack | casehunt --script assets pack --locked -` edits `pack`, since a piped copy is another
  list.
- One working locked line, `faces/a`, made 1,000 edits of `Faces/a` in another list. That's the open
  question in NOTES.md.
- A vendor's folder can be renamed with the locked list in it. The same command then can't find
  that list.
- With `art/a`, `ART/b` and the link `ART/a -> ../art/a`, three lines `Art/b` rename `ART` to `Art`.
  That puts the locked line `Art/a` right, yet it "should be" `art/a`. The ticket calls it mended.

Reaching another file, or none:
- **In Shift-JIS, different letters can pass for one letter in two cases.** ア is the bytes `\x83A`,
  and ヂ is `\x83a`. A reference to a missing `ア.png` is edited to load `ヂ.png`, and with two such
  references that file is renamed `ア.png`. Should a name that isn't UTF-8 have a case at all?
- While the link `Hero.png` dangles, as before a build, a reference to it is edited to `hero.png`. A
  dangling link to `art/built.png` doesn't follow the rename of `art`, and isn't mentioned.
- A rename silently breaks a link from outside that no reference goes through, such as
  `web -> assets/art`, and a link that was added after the script was printed.
- An unclear line, `Art/map` with `art/map` and `art/Map`, starts to load one twin once `art` is
  renamed. It's still listed.
- Lists that are joined with no newline make two working lines into one that's missing. A rename
  then breaks both.
- A path of over 4,096 bytes passes with exit 0, though Linux refuses it.

The script:
- It edits a list in a `cp -al` backup too, where the folders keep their old names.
- In a sticky folder, another user's entry passes the check of what it may write. The lists are
  edited and then the rename fails, so lines that worked are broken until a new script is run.
