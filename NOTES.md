# Notes
README.md says what twin, unclear and blocked mean. Its limits have the known gaps in these rules.

## Rules that must always hold
1. A reference that worked before the plan reaches the same file after it, even if it's locked or
   that file has a backslash in its name.
2. A reference that only worked with case ignored, or with its backslashes read as slashes, reaches
   that same file after the plan, exactly. If it's locked and that would take an edit, a person is
   told the path that does.
3. The plan never chooses between two files that differ only in case. A person does.
4. Each name gets the spelling that needs the fewest edits, and a tie keeps it unchanged. The only
   exceptions are README.md's, for twins, links outside, locked lines that work and names of more
   than 255 bytes. No twin loses a spelling to one that saves fewer edits by it.
5. No rename lands on another entry, or moves one into another folder.
6. Renames and edits change only case, and the backslashes of a line that found nothing with them.
   Neither changes a letter that comes straight after a byte that isn't valid UTF-8.
7. No plan edits a line of a locked list, and no script writes one, however it was given.
8. The checker changes nothing on disk, and starts no program.
9. A script that finishes has made exactly the report's edits and renames, and no other change. One
   that refuses or is cut short changes nothing, and one that fails loses no list's text.
10. Nothing in a name, a link or a list is ever run as a command or taken as an option.

## Other rules
### Lists
- A reference may name a folder, and spaces around it are part of it.
- Byte-order marks at the start of a line are skipped, and the report leaves them out, so a name
  that begins with one needs `./` before it. A line with nothing else is blank, and keeps its
  number. A mark further along is part of a name, as when lists are joined without a newline.
- A list is read once, at its first place, though a line that's repeated counts each time. Its names
  include its hard links, the links to it, and `-` or /dev/stdin if it's standard input.
- A line that finds nothing as it's written, even with case ignored, is tried again with every
  backslash read as a slash, even the one in the Shift-JIS ソ. No other line is, and no link's
  target. If it then means one file or folder, its slashes cost nothing, and the totals count it
  only as "with backslashes". If it could mean two, it's unclear, even if it spells one exactly.

### Locks
- After ASSETS, a `--locked` needs a list somewhere after it, and `--locked=LIST` locks the rest
  too. Before ASSETS, its list has to come straight after it.
- Locked lists are read after the others, in the order given. One that's given both ways is locked.
- A link that a working locked line goes through may still be edited, to follow a rename further on.
  A locked list that's an asset too may be renamed, and so may its folder.
- A locked line counts as mended just where any other line would need no edit. Otherwise it's shown
  what any other would be edited to, even if a renamed twin happens to take it to its file too.

### Spellings
- Case is ignored by Unicode's simple folding, so É matches é, but ß doesn't match ss. An accent
  that's encoded in another way makes a reference missing.
- If two new spellings tie, and both beat the current one, the first one met wins.
- If two twins save the same by a spelling, the one whose name sorts first gets it. A twin that
  loses one gets the cheapest that's left. What it would save by one that it can't have is ignored.
- The renames' heading starts with "Then" only if there are edits above it.

### Links, and paths outside the asset folder
- A link in the tree counts as a reference even if no list goes through it. A dangling link isn't
  reported, but a reference through one is.
- Two names that lead to one file, such as a link Hero.png to hero.png, aren't ambiguous. The path
  that's nearest to what's written is used, though a link may be sent around one that's part of a
  loop or can't itself take its nearest path. Two hard links count as two files.
- `..` and the limit of 40 links in a path work as they do on Linux. A path that would only reach
  its file through more links than that is left for a person.
- A path that leaves the asset folder is followed. No link out there is edited, and a reference
  takes the spelling that it finds. What this user may not reach is missing, and in a folder that
  they may not list, a name is only tried as it's written. A second mount of the tree isn't seen.
- If any folder in the tree can't be read, there's no plan.

### Scripts
- A list that's named by a descriptor, such as /dev/stdin or /dev/fd/3, counts as standard input
  does, even if a file is behind it. If that file is given by its own name too, it can be edited.
- If there's no script because of a list that can't be edited, there's no report either.
- The script checks and edits a list under each name that it was given, even in a copy of the folder
  where those have become separate files.
- The script refuses if a list that it would edit has since become the same file as a locked one.
  A locked file that was read as a stream is known both by its device and inode, and by the path
  that it had. That path starts from the working folder if it's below that, so it holds in a copy.
- The script names only the first path that fails a check. It also refuses if the asset folder is
  gone, or if it can't prepare the edited lists in a temporary folder. It saves their edits there as
  it's read, and removes that folder if it's cut short or refuses.
- If a step fails or is interrupted, the script names it and exits with 1. A list that was partly
  written gets its old text back. If that fails too, the script keeps a copy, and says where.
- The script holds names byte for byte. Its messages show `?` for an ASCII control character other
  than a tab or a newline.
