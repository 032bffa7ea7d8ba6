#!/bin/sh
# Makes a new app that adds this package as README.md says, and whose main file is read from
# standard input. Fails unless it proves and releases, and the release prints what an ordinary build
# does. Prints that too. Run it from the package's folder.
set -e
package=$PWD
folder=$(mktemp -d)
trap 'rm -rf "$folder"' EXIT

# The apps in this folder import the package by the name that it has here.
sed 's|^import hymnfit|import church/hymnfit|' > "$folder/main.stet"
cd "$folder"
{
  stet new app tool empty
  cd app
  stet add "$package" church/hymnfit
  mv ../main.stet src/main.stet
  stet prove
  stet release
  stet build
  out/main > released.txt
  tmp/main > built.txt
  diff built.txt released.txt
} >&2
cat released.txt
