# Notes

## Open questions about the spec
None.

## Rules that must always hold
1. A reference that worked before the plan reaches the same file after it, even if that file has a
   backslash in its name. So no rename breaks a locked line that works today.
2. A reference that only worked with case ignored, or with its backslashes read as slashes, reaches
   that same file after the plan, exactly. If it's locked and that would take an edit, a person is
   told the path that does.
3. The plan never chooses between two files that differ only in case. A person does.
4. Each name gets the spelling that needs the fewest edits, and a tie keeps it unchanged. The only
   exceptions are those below, for twins, links outside, locked lines that work and names of more
   than 255 bytes.
5. No rename lands on another file or folder.
6. The checker changes nothing on disk, and starts no program.
7. An edit changes only case, and the backslashes of a line that found nothing with them. A rename
   changes only case.
8. A script that finishes has made exactly the report's edits and renames, and no other change. No
   rename replaces an entry, or moves one into another folder.
9. Nothing in a name, a link or a list is ever run as a command or taken as an option.
10. A script that refuses or is cut short changes nothing. One that fails loses no list's text.
11. No plan edits a line of a locked list, and no script writes one, however it was given.
12. Without `--locked`, locking has no effect on a plan.
13. No edit or rename changes a letter that comes straight after a byte that isn't valid UTF-8.
14. No twin loses a spelling to one that saves fewer edits by it.

## Other rules
Twins are names in one folder that differ only in case.
- A rename is one edit. So a single wrong reference ties with a rename, and the name stays.
- Edits count names, not lines. A reference with two wrong names counts once for each.
- Only references that lead to a file count toward a spelling. Missing and unclear ones don't.
- If two new spellings tie, and both beat the current one, the first one met wins.
- A name never takes a spelling of more than 255 bytes.
- A name never takes a spelling that its twin has today, even one that the twin gives up.
- A new spelling that two twins want goes to the one that saves more edits by taking it, or in a tie
  to the one whose name sorts first. The other gets the cheapest spelling that's left to it. What a
  twin would save by a spelling that it can't have counts for nothing.
- A reference that works and spells one twin exactly follows the renames above it. It stays listed
  for a person until one twin is gone.
- An unclear reference holds up every twin that it could go through, even one that has none of the
  files that it could mean. It holds up no folder above them. If that folder's rename makes it load
  the twin that it spells, it's still listed.
- Case is ignored by Unicode's simple folding, so É matches é, but ß doesn't match ss. An accent
  that's encoded in another way makes a reference missing.
- A backslash after a byte that isn't valid UTF-8, as in the Shift-JIS ソ, is like any other.
- A line that finds nothing as it's written, even with case ignored, is tried again with every
  backslash read as a slash. No other line is, and no link's target.
- If it then means one file or folder, its names count like any others, and its slashes cost
  nothing. It's edited unless it's locked, and the totals count it only as "with backslashes".
- If it then could mean two files, it's unclear, even if it spells one exactly. One that's unclear,
  blocked or missing isn't edited, and is counted and holds up twins like any other of its kind.
- The report quotes a line as it's written, without its byte-order marks.
- A reference may name a folder. Spaces around it are part of it.
- Byte-order marks at the start of a line are never part of its reference, so a name that begins
  with one needs `./` before it. A line with nothing else is blank, and keeps its number.
- Lists that are joined without a newline make one line, and a byte-order mark inside a line is part
  of a name.
- A zero byte in any list means no plan. Other bytes that aren't UTF-8 are allowed in a name.
- A list that's named twice is read once. A line that's repeated counts each time.
- After ASSETS, a `--locked` needs a list somewhere after it, and `--locked=LIST` locks the rest
  too. Before ASSETS, its list has to come straight after it.
- A list's names include its hard links, the links to it, and `-` or /dev/stdin if it's standard
  input. A copy of it, even one that's piped in, is another list.
- A locked line that works keeps each name that's written in it. A link that it goes through may
  still be edited, to follow a rename further on. A locked line that's broken holds up no more than
  any other.
- A locked line counts as mended just where any other line would need no edit. Otherwise it's shown
  what any other would be edited to, even if a renamed twin happens to take it to its file too.
- A lock is on a list's text. If the list is an asset too, it or its folder may be renamed.
- The target of every link in the tree is a reference too, even if no list goes through it. A
  dangling link isn't reported, but a reference through one is.
- A dangling link isn't a file, so it never makes a reference unclear.
- Two names that lead to one file, such as a link Hero.png to hero.png, aren't ambiguous. The path
  that's nearest to what's written is used, though a link may be sent around one that's part of a
  loop or can't itself take its nearest path. Two hard links count as two files.
- `..` and the limit of 40 links in a path work as they do on Linux. A path that would only reach
  its file through more links than that is left for a person.
- A path's length isn't checked, before or after its edit. Nor are the permissions of a folder that
  it only enters and leaves by `..`.
- A path that leaves the asset folder is followed. Out there nothing is renamed and no link is
  edited, so a reference takes the spelling that it finds. What this user may not reach is missing,
  and in a folder that they may not list, a name is only tried as it's written.
- If a reference comes back in through a link outside, the names in that link's target are kept.
  Outside links that no reference goes through aren't seen, and nor is a second mount of the tree.
- If any folder in the tree can't be read, there's no plan.
- The renames' heading starts with "Then" only if there are edits above it.
- A list that's named by a descriptor, such as /dev/stdin or /dev/fd/3, counts as standard input
  does, even if a file is behind it. If that file is given by its own name too, it can be edited.
- The script checks and edits a list under each name that it was given, even in a copy of the folder
  where those have become separate files.
- The script refuses if a list that it would edit has since become the same file as a locked one.
  A locked file that was read as a stream is known both by its device and inode, and by the path
  that it had. That path starts from the working folder if it's below that, so it holds in a copy.
- If there's no script because of a list that can't be edited, there's no report either.
- The script names only the first path that fails a check. It also refuses if the asset folder is
  gone, or if it can't prepare the edited lists in a temporary folder.
- A script that edits lists saves their edits in its temporary folder as it's read. If it's cut
  short or refuses, it removes that folder.
- A step that fails or is interrupted doesn't undo those before it. A list that was partly written
  gets its old text back. If that fails too, the script keeps a copy, and says where.
- The script holds names byte for byte. Its messages show `?` for an ASCII control character other
  than a tab or a newline.
