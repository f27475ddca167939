#!/bin/sh
# Runs the built program on a large game, and on a tree that's deeper than one path can name.
set -eu

python3 - <<'PYTHON'
import os

# 40,000 files and 200 links. Of each file's five references, four capitalize its folder.
with open("list", "w") as references:
    for zone in range(200):
        os.makedirs(f"assets/art/zone{zone}")
        os.symlink(f"art/zone{zone}", f"assets/shortcut{zone}")
        for n in range(200):
            open(f"assets/art/zone{zone}/npc{n}.png", "w").close()
            references.write(f"art/Zone{zone}/npc{n}.png\n" * 4 + f"art/zone{zone}/npc{n}.png\n")

os.mkdir("deep")
os.chdir("deep")
for _ in range(300):
    os.mkdir("folder-with-a-long-name")
    os.chdir("folder-with-a-long-name")
open("file", "w").close()
PYTHON

code=0
"$PROGRAM" assets list > out || code=$?
[ "$code" = 1 ]
tail -n 2 out > summary
diff summary - <<'END'
200,200 references, counting 200 links: 40,200 working, 160,000 in the wrong case, 0 unclear, 0 missing.
Plan: 40,200 references to edit, 200 renames, 0 left for a person.
END

# The same references, as lists from Windows that were joined.
python3 - <<'PYTHON'
with open("joined", "w", encoding="utf-8", newline="\r\n") as joined:
    joined.writelines("\ufeff" + line.replace("/", "\\") for line in open("list"))
PYTHON

code=0
"$PROGRAM" assets joined > out || code=$?
[ "$code" = 1 ]
tail -n 2 out > summary
diff summary - <<'END'
200,200 references, counting 200 links: 200 working, 0 in the wrong case, 0 unclear, 0 missing, 200,000 with backslashes.
Plan: 200,200 references to edit, 200 renames, 0 left for a person.
END

# Locked, they decide the same renames, and each is left for a person.
code=0
"$PROGRAM" assets joined --locked joined > out || code=$?
[ "$code" = 1 ]
[ "$(tail -n 1 out)" = 'Plan: 200 references to edit, 200 renames, 200,000 left for a person.' ]

# A script makes 50,000 edits in a list of a million lines.
awk 'BEGIN { for (n = 0; n < 1000000; n++) print "art/zone" n % 200 "/npc" n % 199 ".png\r" }' > right
awk 'NR % 20 == 0 { sub(/art/, "Art") } { print }' right > million
"$PROGRAM" --script assets million > fix.sh 2> out || [ $? = 1 ]
[ "$(timeout 60 sh fix.sh)" = 'Done: 50,000 references edited, 0 renames.' ]
cmp million right

# A shell has to cope with a plan of any length.
"$PROGRAM" --script assets joined > fix.sh 2> out || [ $? = 1 ]
[ "$(sh fix.sh)" = 'Done: 200,200 references edited, 200 renames.' ]
"$PROGRAM" assets joined > out

echo folder-with-a-long-name | "$PROGRAM" deep > out
rm -r deep
