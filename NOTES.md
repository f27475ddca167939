# Notes

## Open questions about the spec
- **Is a rename an edit?** Here it counts as one. So a single wrong reference ties with a rename,
  and the name stays. If renames were free, one typo would be enough to rename a file.
- **Is an edit a line or a name?** A name. The spec weighs each name by itself, so a reference with
  two wrong names counts once for each.
- **What about a reference that spells one of two twin files exactly?** (Twins are names in one
  folder that differ only in case.) It works, so it keeps reaching that file, and follows the rename
  of a folder above it. But the writers' computers can hold only one of the twins, so it's also
  listed for a person.

## Rules that must always hold
1. A reference that worked before the plan reaches the same file after it.
2. A reference that only worked with case ignored reaches that same file after the plan, exactly.
3. The plan never chooses between two files that differ only in case. A person does.
4. Each name gets the spelling that needs the fewest edits, and a tie keeps it unchanged.
5. No rename lands on another file or folder.
6. The checker changes nothing on disk.
