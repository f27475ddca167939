#!/bin/sh
# Tests the output and exit codes of the built program, $PROGRAM. It runs in an empty folder.
set -eu

# Runs a command, saves what it prints in the files out and err, and checks its exit code.
expect_exit() {
  expected_code=$1
  shift
  code=0
  "$@" > out 2> err || code=$?
  if [ "$code" != "$expected_code" ]; then
    echo "$*: expected exit code $expected_code, but got $code: $(cat err)"
    exit 1
  fi
}

expect_text() {
  grep -qF -- "$2" "$1" || { echo "expected '$2' in $1, but got: $(cat "$1")"; exit 1; }
}

mkdir -p assets/art "assets/$(printf 'caf\351')"
touch assets/art/ann.png "assets/$(printf 'caf\351')/menu.png"
mkfifo assets/pipe  # Opening this would hang.

printf 'art/ann.png\npipe\n' > list
expect_exit 0 "$PROGRAM" assets list

# The asset folder may be a link, a list may be a pipe, and a name needn't be UTF-8.
ln -s assets linked
printf 'CAF\351/menu.png\n' | expect_exit 1 "$PROGRAM" linked/ /dev/stdin
expect_text out '"CAF\xe9/menu.png" -> "caf\xe9/menu.png"'

# One wrong reference ties with a rename, even if its list is standard input as well.
echo art/Ann.png > typo
expect_exit 1 "$PROGRAM" assets typo - < typo
expect_text out 'Plan: 1 reference to edit, 0 renames'

# Naming a list again changes nothing, whichever way it's named each time.
ln -s typo alias
for first in typo alias - /dev/stdin; do
  expect_exit 1 "$PROGRAM" assets "$first" < typo
  mv out once
  for second in typo alias - /dev/stdin; do
    expect_exit 1 "$PROGRAM" assets "$first" "$second" < typo
    cmp -s out once || { echo "$first and $second weren't read as one list"; exit 1; }
  done
done

# A lock holds under every name of a list, be it a file or a pipe.
expect_locked() {
  expect_exit 1 "$PROGRAM" assets "$1" --locked "$2"
  expect_text out "  $1:1: \"art/Ann.png\" is locked"
  expect_text out 'Plan: 0 references to edit, 0 renames, 1 left for a person.'
}

ln typo hard
for first in typo alias hard - /dev/stdin; do
  for second in typo alias hard - /dev/stdin; do
    expect_locked "$first" "$second" < typo
  done
done

for first in - /dev/stdin /dev/fd/0; do
  for second in - /dev/stdin /dev/fd/0; do
    cat typo | expect_locked "$first" "$second"
  done
done

expect_exit 2 "$PROGRAM" assets missing
expect_text err 'no such file or folder'

# A plan that was lost mustn't pass for one that was printed.
expect_exit 2 sh -c '"$PROGRAM" assets list > /dev/full'

expect_exit 0 "$PROGRAM" --help
expect_text out usage
