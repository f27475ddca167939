# The rest of this part is the same for every plan. Each table above is a function that runs a step
# once for each of its rows, as in `each_list check_list`. carry_out has the order of the steps.
set -u
export LC_ALL=C

changed=        # whether the script has begun to change things
work=           # the temporary folder, which has each edited list's edits, old text and new text
torn=           # whether $list may be partly written
locked_inodes=  # the device and inode of every locked file, each between spaces

# --- Stopping ---

# A name mustn't be able to steer the terminal.
say() {
  printf 'casehunt: %s\n' "$1" | tr '\001-\010\013-\037\177' '?' >&2
}

stop() {
  trap '' HUP INT QUIT PIPE TERM
  trap - EXIT
  if [ "$changed" ]; then
    say "$1, so the script stopped there"
  else
    say "$1, so nothing was changed"
  fi
  if [ "$torn" ] && ! restore_list; then
    say "\"$list\" may be damaged, and its old text is in \"$work/$number.old\""
  else
    remove_work
  fi
  exit 1
}

# --- The temporary folder ---

# If this or save_edits fails, prepare_list finds out, once the checks have had their say.
make_work() {
  work=$(mktemp -d) || work=
  case $work in /* | '') ;; *) work=./$work ;; esac
}

# save_edits NUMBER LINE OLD NEW ... adds to the edits of that list.
save_edits() {
  [ -z "$work" ] || (
    edits=$work/$1.edits
    shift
    printf '%s\n' "$@" >> "$edits"
  ) || :
}

remove_work() {
  [ -z "$work" ] || rm -rf "$work"
}

# --- Checking the lists ---

digest_of() {
  sha256sum < "$1" | cut -c 1-64
}

# on_list STEP ... runs STEP with a row of each_list in these variables, which nothing else sets.
on_list() {
  list=$2 old_digest=$3 new_digest=$4 new_size=$5 number=$6
  "$1"
}

has_edits() {
  [ "$old_digest" != "$new_digest" ]
}

check_list() {
  [ -f "$list" ] && [ -r "$list" ] || stop "the list \"$list\" can't be read"
  [ "$(digest_of "$list")" = "$old_digest" ] || stop "the list \"$list\" has changed"
  has_edits || return 0
  check_unlocked
  [ -w "$list" ] || stop "the list \"$list\" may not be written"
}

# --- Keeping locked lists unwritten ---

# Prints a file's device and inode, between spaces.
inode_of() {
  stat -L -c ' %d:%i ' "$1"
}

# A locked file is the one that's at its path now, and also the one that was read, if that's known.
print_locked_inodes() {
  [ -z "$2" ] || printf ' %s ' "$2"
  ! [ -e "$1" ] || inode_of "$1" || exit 1
}

look_up_locked_lists() {
  locked_inodes=$(each_locked print_locked_inodes) || stop "looking up the locked lists failed"
}

# Two lists with the same text may have been made one file since, as by a tool that links copies.
# $locked_inodes decides that, since it's quick and knows a locked file that has moved. each_locked
# is only gone through to name the file, if it's still at its path.
check_unlocked() {
  [ "$locked_inodes" ] || return 0
  inode=$(inode_of "$list") || stop "the list \"$list\" can't be read"
  case $locked_inodes in
    *"$inode"*)
      each_locked check_apart
      stop "the list \"$list\" is now a locked list"
      ;;
  esac
}

check_apart() {
  ! [ "$list" -ef "$1" ] || stop "the list \"$list\" is now the locked list \"$1\""
}

# --- Editing the lists ---

# Reads the edits, an empty line and a list. It ends every line with a newline, even the last.
apply_edits() {
  awk '
    BEGIN {
      while ((getline at) > 0 && at != "") {
        getline; old[at] = $0
        getline; new[at] = $0
      }
    }
    (++line) in old {
      marks = 0
      while (substr($0, marks + 1, 3) == "\357\273\277") marks += 3
      print substr($0, 1, marks) new[line] substr($0, marks + length(old[line]) + 1)
      next
    }
    { print }'
}

prepare_list() {
  has_edits || return 0
  [ "$work" ] || stop "making a temporary folder failed"
  cat "$list" > "$work/$number.old" &&
    echo | cat "$work/$number.edits" - "$work/$number.old" |
      apply_edits | head -c "$new_size" > "$work/$number.new" &&
    [ "$(digest_of "$work/$number.new")" = "$new_digest" ] ||
    stop "preparing the edits to \"$list\" failed"
}

# Gives $list the text in file $1, whose digest is $2. Writing in place keeps its permissions and its
# other names. It isn't emptied first, so there's room for its old text even if the disk fills up.
overwrite_list() {
  dd if="$1" of="$list" bs=65536 conv=notrunc,fsync status=none &&
    truncate -s "$(wc -c < "$1")" "$list" &&
    [ "$(digest_of "$list")" = "$2" ]
}

restore_list() {
  [ "$(digest_of "$list")" = "$old_digest" ] || overwrite_list "$work/$number.old" "$old_digest"
}

edit_list() {
  has_edits || return 0
  case $(digest_of "$list") in
    "$old_digest") ;;
    "$new_digest") return ;;  # It was edited under another name.
    *) stop "the list \"$list\" changed just before its edit" ;;
  esac

  mode=$(stat -L -c %a "$list") || stop "editing the list \"$list\" failed"
  torn=yes
  overwrite_list "$work/$number.new" "$new_digest" || stop "editing the list \"$list\" failed"
  torn=

  # Linux takes the setuid and setgid bits from a file that's written.
  [ "$(stat -L -c %a "$list")" = "$mode" ] || chmod "$mode" "$list" ||
    stop "keeping the permissions of \"$list\" failed"
}

# --- Links and renames ---

exists() {
  [ -e "$1" ] || [ -L "$1" ]
}

# at STEP PATH ... runs STEP in the folder that holds PATH, with $path and $name set. It goes there
# a name at a time, since a tree can be deeper than one path can name.
at() {
  (
    step=$1 path=$2 name=$2
    shift 2
    while [ "./${name#*/}" != "./$name" ]; do
      cd -P "./${name%%/*}" 2> /dev/null || stop "\"$assets/$path\" can't be reached"
      name=${name#*/}
    done
    "$step" "$@"
  ) || exit 1
}

enter_assets() {
  cd -P "$assets" 2> /dev/null || stop "\"$assets\" can't be reached"
}

check_folder() {
  [ -w . ] || stop "the folder that holds \"$assets/$path\" may not be written"
}

check_link() {
  # The dot keeps the shell from dropping newlines at the end of the target.
  [ "./$(readlink -n "./$name" && echo .)" = "./$1." ] ||
    stop "the link \"$assets/$path\" has changed"
  check_folder
}

check_rename() {
  exists "./$name" || stop "\"$assets/$path\" is gone"
  ! exists "./$1" || stop "\"$assets/${path%"$name"}$1\" is in the way of \"$assets/$path\""
  check_folder
}

edit_link() {
  ln -sfT -- "$2" "./$name" || stop "editing the link \"$assets/$path\" failed"
}

# If the new name was taken since the check, some versions of mv -n do nothing and report success.
rename_entry() {
  mv -nT "./$name" "./$1" && ! exists "./$name" ||
    stop "renaming \"$assets/$path\" to \"$1\" failed"
}

# --- The whole job ---

carry_out() {
  trap - EXIT
  look_up_locked_lists
  each_list check_list
  (
    work=  # Its path may not hold in another folder.
    enter_assets
    each_link check_link
    each_rename check_rename
  ) || { remove_work; exit 1; }
  each_list prepare_list

  changed=yes
  each_list edit_list
  remove_work || stop "removing \"$work\" failed"
  work=

  # The way to the asset folder may go through a link or a name that's about to change.
  enter_assets
  each_link edit_link
  each_rename rename_entry
  echo "$summary"
}

trap 'stop "a signal came"' HUP INT QUIT TERM
trap 'stop "the script was cut short"' EXIT
