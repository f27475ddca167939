# Reviews

## 2027-01-07, of 3ceae3f
Three bugs, each on rare input. No panic, and no list lost its text.

**Tried,** on the built program: the 23 given cases; 40,000 new random trees through test/kernel.py's
checks, with many more links and twins, and most with a locked list; twins that compete for a
spelling; one list under two names; late named pipes, slow readers, and closed or full streams; the
report and the script piped back in; `..` after a link, links to `/` and into /proc, Shift-JIS names
and odd dates; scripts on a changed tree and in a sticky folder; and each gap below. Two million
references took 3 s, and so did 50,000 links that lead outside. Scripts took under 40 s for 20,000
renames, and for 2,000 edited lists with 2,000 locked ones. A disk that ignores case wasn't tried.

### Bugs, worst first
**1. A rename breaks a working link that goes through /proc, with no warning.**
```sh
mkdir -p assets/art; touch assets/art/x; ln -s /proc/self/cwd/assets/art assets/p
printf 'Art/x\nArt/x\n' > list
ls assets/p/x                       # works
casehunt --script assets list | sh
ls assets/p/x                       # No such file or directory
```
- Right: `p/x` still reaches its file, by SPEC.md and rule 1 of NOTES.md. A link's target is a
  reference, a path that leaves the asset folder is followed, and this user can reach this one.
- Seen: `art` is renamed, `p` isn't mentioned, and a second run exits with 0. If the list has `p/x`
  too, that working line "wasn't found", and the rename still breaks it. A line that names an asset
  by way of /proc/self/root "wasn't found" either.

**2. A spelling that two twins want can go to the one that saves less by it.**
```sh
mkdir -p assets/art assets/Art; touch assets/art/a assets/Art/b
{ yes Art/a | head -6; yes ART/a | head -2; yes ART/b | head -5; } | casehunt assets
```
- Right: rename `Art` to `ART` and make 8 edits, which is 9 in all. By NOTES.md, "the one that saves
  more edits by a rename gets it". `Art` saves 4, and `art` saves 1, since it may not become `Art`.
- Seen: `"art" -> "ART" (7 edits, against 8 to keep it)`, and `Art` is kept, "5 edits, against 1".
  That's 12 in all. test/kernel.py's check of this rule accepts that choice too.

**3. If a list is also standard input, and that's partly read, lines are skipped or counted twice.**
```sh
mkdir assets; touch assets/a; printf 'A\na\n' > pack
{ read -r first; casehunt assets - --locked pack; } < pack
{ read -r first; casehunt assets - pack; } < pack
```
- Right: `pack` is given by name, so its wrong line is reported, with exit 1. Both commands count
  the same lines, since a locked list's "count like any others".
- Seen: the first finds 1 reference, says that all is well, and exits with 0. The second finds 3,
  though by NOTES.md a list that's named twice is read once.

### For the owner to decide
Each was seen, and is deliberate or within the rules, but could hurt a user.

A vendor's list:
- **`--locked vendor/*.txt` locks only the first file.** The rest become ordinary lists, and the
  script edits them. Nothing warns of it. This is the likeliest of all these to happen.
- `cat pack | casehunt --script assets pack --locked -` edits `pack`, since a piped copy is another
  list.
- One working locked line, `faces/a`, made 1,000 edits of `Faces/a` in another list. That's the open
  question in NOTES.md.
- A vendor's folder can be renamed with the locked list in it. The same command then can't find
  that list.
- With `art/a`, `ART/b` and the link `ART/a -> ../art/a`, three lines `Art/b` rename `ART` to `Art`.
  That puts the locked line `Art/a` right, yet it "should be" `art/a`. The ticket calls it mended.

Reaching another file, or none:
- **In Shift-JIS, different letters can pass for one letter in two cases.** ア is the bytes `\x83A`,
  and ヂ is `\x83a`. A reference to a missing `ア.png` is edited to load `ヂ.png`, and with two such
  references that file is renamed `ア.png`. Should a name that isn't UTF-8 have a case at all?
- While the link `Hero.png` dangles, as before a build, a reference to it is edited to `hero.png`. A
  dangling link to `art/built.png` doesn't follow the rename of `art`, and isn't mentioned.
- A rename silently breaks a link from outside that no reference goes through, such as
  `web -> assets/art`, and a link that was added after the script was printed.
- An unclear line, `Art/map` with `art/map` and `art/Map`, starts to load one twin once `art` is
  renamed. It's still listed.
- Lists that are joined with no newline make two working lines into one that's missing. A rename
  then breaks both.
- A path of over 4,096 bytes passes with exit 0, though Linux refuses it.

The script:
- It edits a list in a `cp -al` backup too, where the folders keep their old names.
- In a sticky folder, another user's entry passes the check of what it may write. The lists are
  edited and then the rename fails, so lines that worked are broken until a new script is run.

## 2027-01-07, of 3802927
Four more bugs: a slow script for a large game, and three on rare input. The code is as it was for
the review above, so its three are still open, and the numbers go on from them.

**Tried,** on the built program, where the review above didn't look:
- Scripts, in dash and bash. 5,000 random trees had names made of odd bytes, some run in a UTF-8
  locale, with `sh -e` or with POSIXLY_CORRECT. 280 runs were sent signals at random moments, or ran
  twice at once, and no list was left torn. Others ran in a copy, or had large plans of mixed steps.
- Lists that grow, are rewritten or are replaced while they're read, and one from a socket.
- 2,500 random trees with chains of about 40 links, every pair of cases in Python's Unicode tables,
  ties among spellings, paths with `/./`, and an outside folder that can't be listed.
- Large inputs of other shapes, none of which took the checker over 9 s: 300,000 files in a folder,
  100,000 outside, 50,000 pairs of twins, 90,000 wrong links with 30,000 loops, 30,000 lists, and a
  line of 4 MB.

A disk that ignores case still wasn't tried, nor a full one.

### Bugs, worst first
**4. A script takes minutes if a large plan also has many lists or renames.**
```sh
mkdir -p assets/art/faces lists; touch assets/art/faces/ann.png
yes 'art\faces\ann.png' | head -1000000 | split -l 1000 -a 3 - lists/
casehunt --script assets lists/* > fix.sh 2> report    # 4 s
sh fix.sh                                              # 202 s
```
- Right: about 30 s. The same million edits in one list take 11 s, and 1,000 lists with one edit
  each take 17 s. Lists from Windows need an edit on every line, and README.md speaks of two million.
- Seen: the result is right, but it takes 202 s in dash, and prints nothing meanwhile. Half the
  input takes 56 s, so the time grows with its square. In bash, that half takes 223 s. Renames do it
  too: 5,000 take 13 s by themselves, and about 150 s beside a million edits in one list.

**5. A script can write a locked list that was given as standard input.**
```sh
mkdir assets; touch assets/a; printf 'A\na\n' > pack; cp pack cast
casehunt --script assets cast --locked - < pack > fix.sh
ln -sf pack cast; sh fix.sh; cat pack
```
- Right: it refuses, as it does with `--locked pack`. By NOTES.md, it "refuses if a list that it
  would edit has since become the same file as a locked one", and by rule 11 no script writes one.
  README.md's limits excuse a change to a list from standard input, but what changed here is `cast`.
- Seen: "Done: 1 reference edited", exit 0, and the first line of `pack` is now `a`.

**6. In an outside folder that can't be listed, the plan chooses between twins.**
```sh
mkdir assets out; touch out/map out/Map; chmod 111 out
printf '../out/MAP\n../out/map\n' | casehunt assets    # as root, under setpriv --bounding-set=-all
```
- Right: line 1 is left for a person. By NOTES.md, a name in such a folder "is only tried as it's
  written", and by rule 3 the plan never chooses between twins. Without line 2, it "wasn't found".
- Seen: `"../out/MAP" -> "../out/map"`, and nothing is left for a person. Once that edit is made, a
  second run exits with 0.

**7. `--script` can panic on a list that's saved just as it's read.**
```sh
mkdir assets; touch assets/a assets/linux list
timeout 20 sh -c 'while :; do echo A > list; done' &
for i in $(seq 10000); do casehunt --script assets list 2>&1 > /dev/null; done | grep Panic
casehunt --script assets /proc/sys/kernel/ostype       # the same panic, every time
```
- Right: a plan for the text that was read, or a message and exit 2, as on the other runs.
- Seen: `Panic at src/lists.stet:166 "a reference was read from its line"`, with exit 101 and no
  script. That was 2 runs in 30,000, and none in 10,000 without `--script`.

### For the owner to decide
Each was seen, and is deliberate or within the rules, but could hurt a user.
- **`cat ours/* | casehunt assets --locked pack` ignores the piped lists,** as the ticket asks, and
  doesn't say so. Two wrong lines in `pack` then renamed a folder that nine piped lines relied on.
- **A trial run in a copy of the game, which README.md allows, can break the real one.** If a list
  is a link to `../shared/list`, the script edits the shared list but renames only the copy's
  folders. And a working link to `/…/game/assets/art` is left dangling in the copy. Both say "Done".
- If a script stops after its edits, a new one may not finish the job. With `art/map` and `art/Map`,
  the working line `art/map` had been edited to `Art/map`, so the new plan calls it unclear.
- A list whose lines end in CR alone is one missing line, so its references have no say, and a
  rename breaks those that worked. The same goes for a last line that ends in CR alone.
- A line that starts with a slash or a backslash starts from this machine's `/`, and not from the
  asset folder. So `/art/x` is missing and has no say, and `/Media` is edited to the system's `/media`.
