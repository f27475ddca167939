# Notes

## Open questions about the spec
- **Is a rename an edit?** Here it counts as one. So a single wrong reference ties with a rename,
  and the name stays. If renames were free, one typo would be enough to rename a file.
- **Is an edit a line or a name?** A name. The spec weighs each name by itself, so a reference with
  two wrong names counts once for each.
- **What about a reference that spells one of two twin files exactly?** (Twins are names in one
  folder that differ only in case.) It works, so it keeps reaching that file, and follows the rename
  of a folder above it. But the writers' computers can hold only one of the twins, so it's also
  listed for a person, until one twin is gone. So a reference that could mean two files can get a
  knock-on edit. To forbid that, the folder would have to keep its name, even at more edits.
- **May an unclear reference hold up the rename of a folder above its twins?** Here it doesn't. If
  that folder was its only wrong name, it then loads the twin that it spells, and is still listed.
- **May a name take the spelling that its twin gives up?** Here it may not, even at more edits. With
  `art/a` and `Art/b`, and three references each to `Art/a` and `ART/b`, the plan takes four edits
  where two renames would do. But a reference that it wasn't shown could then load the wrong twin,
  where now it would just fail, and a swap would need a temporary name.
- **Should an unclear reference hold up every twin that it could go through?** Here it does, even
  one that holds none of the files that it could mean, and even if the rename would settle nothing.
  Holding up fewer would save edits.
- **Is a dangling link one of two twin files?** Here it isn't. So a reference to the dangling link
  `Hero.png` is edited to the file `hero.png`. If such links lead to files that the build makes
  later, it should go to a person.
- **What may a list look like?** Here it's one path on each line, with slashes. Backslashes, UTF-16,
  or a byte-order mark after the first line (as `cat` leaves) make a reference missing. If the game
  can load it, it then gets no knock-on edit. The checker could accept these, or give no plan.
- **Should a path that Linux refuses for its length or a permission count as working?** Here one of
  4,096 bytes or more does, since the true limit depends on how the game opens it. Nor is an edit
  checked against that limit. `locked/../a` works too, even if this user may not enter `locked`.

## Rules that must always hold
1. A reference that worked before the plan reaches the same file after it.
2. A reference that only worked with case ignored reaches that same file after the plan, exactly.
3. The plan never chooses between two files that differ only in case. A person does.
4. Each name gets the spelling that needs the fewest edits, and a tie keeps it unchanged.
5. No rename lands on another file or folder.
6. The checker changes nothing on disk.

## Other rules
- Only references that lead to a file count toward a spelling. Missing and unclear ones don't.
- If two new spellings tie, and both beat the current one, the first one met wins.
- A name never takes a spelling that its twin has today. If two twins want the same new spelling,
  the one that saves more edits by a rename gets it.
- A twin isn't renamed while an unclear reference could go through it.
- Case is ignored by Unicode's simple folding, so É matches é, but ß doesn't match ss. An accent
  that's encoded in another way, or a backslash for a slash, makes a reference missing.
- A reference may name a folder. Spaces around it are part of it.
- A list that's named twice is read once. A line that's repeated counts each time.
- The target of every link in the tree is a reference too, even if no list goes through it. A
  dangling link isn't reported, but a reference through one is.
- Two names that lead to one file, such as a link Hero.png to hero.png, aren't ambiguous. The path
  that's nearest to what's written is used, though a link may be sent around one that's part of a
  loop or can't itself take its nearest path. Two hard links count as two files.
- `..` and the limit of 40 links in a path work as they do on Linux. A path that would only reach
  its file through more links than that is left for a person.
- A path that leaves the asset folder is followed. Out there nothing is renamed and no link is
  edited, so a reference takes the spelling that it finds. What this user may not reach is missing,
  and in a folder that they may not list, a name is only tried as it's written.
- If a reference comes back in through a link outside, the names in that link's target are kept.
  Outside links that no reference goes through aren't seen, and nor is a second mount of the tree.
- If any folder in the tree can't be read, there's no plan.
