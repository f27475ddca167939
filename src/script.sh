# The rest is the same for every plan.
set -u
export LC_ALL=C

changed=  # whether the script has begun to change things

# A name mustn't be able to steer the terminal.
say() {
  printf 'casehunt: %s\n' "$1" | tr '\001-\010\013-\037\177' '?' >&2
}

stop() {
  if [ "$changed" ]; then
    say "$1, so the script stopped there"
  else
    say "$1, so nothing was changed"
  fi
  exit 1
}

exists() {
  [ -e "$1" ] || [ -L "$1" ]
}

# at STEP PATH ... runs STEP in the folder that holds PATH, with $path and $name set. It goes there
# a name at a time, since a tree can be deeper than one path can name.
at() {
  (
    step=$1 path=$2 name=$2
    shift 2
    while [ "./${name#*/}" != "./$name" ]; do
      cd -P "./${name%%/*}" 2> /dev/null || stop "\"$assets/$path\" can't be reached"
      name=${name#*/}
    done
    "$step" "$@"
  ) || exit 1
}

enter_assets() {
  cd -P "$assets" 2> /dev/null || stop "\"$assets\" can't be reached"
}

check_folder() {
  [ -w . ] || stop "the folder that holds \"$assets/$path\" may not be written"
}

check_link() {
  # The dot keeps the shell from dropping newlines at the end of the target.
  [ "./$(readlink -n "./$name" && echo .)" = "./$1." ] ||
    stop "the link \"$assets/$path\" has changed"
  check_folder
}

check_rename() {
  exists "./$name" || stop "\"$assets/$path\" is gone"
  ! exists "./$1" || stop "\"$assets/${path%"$name"}$1\" is in the way of \"$assets/$path\""
  check_folder
}

edit_link() {
  ln -sfT -- "$2" "./$name" || stop "editing the link \"$assets/$path\" failed"
}

# If the new name was taken since the check, some versions of mv -n do nothing and report success.
rename_entry() {
  mv -nT "./$name" "./$1" && ! exists "./$name" ||
    stop "renaming \"$assets/$path\" to \"$1\" failed"
}

(
  enter_assets
  each_link check_link
  each_rename check_rename
) || exit 1

changed=yes

# The way to the asset folder may go through a link or a name that's about to change.
enter_assets
each_link edit_link
each_rename rename_entry
echo "$summary"
