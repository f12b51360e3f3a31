#!/bin/sh
# Runs the scripts that take too long for the gate, each in an empty folder. Run it from the
# project's top.
set -e
stet build
export PROGRAM="$PWD/tmp/main" PORT="${PORT:-8095}"
export URL="http://127.0.0.1:$PORT"
for script in slow/*.stet; do
  folder=$(mktemp -d)
  stet build "$script" --dev -o "$folder/script"
  (cd "$folder" && ./script)
  rm -r "$folder"
  echo "$script passed"
done
