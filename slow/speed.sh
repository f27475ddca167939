#!/bin/sh
# Times large scripts with each pair of parts, which takes about 15 minutes.
set -eu
cd "$(dirname "$0")/.."
project=$PWD
stet build -o tmp/casehunt
folder=$(mktemp -d)
trap 'rm -rf "$folder"' EXIT
cd "$folder"
PROGRAM=$project/tmp/casehunt "$project/test/speed.py" --large
