#!/bin/sh
# Checks the permissions of each file that the built program saves.
set -eu
umask 0

# Usage: has_mode FILE MODE
has_mode() { test "$(ls -l "$1" | cut -c 2-10)" = "$2"; }

echo '{"version": 2, "width": 20, "height": 2}' > night.cast
"$PROGRAM" import night.cast -o night.rec

for input_mode in 600 666; do
  chmod "$input_mode" night.cast night.rec
  for command in 'import night.cast' 'import -' 'cut night.rec start end' 'reindex night.rec' \
    'log night.rec'; do
    "$PROGRAM" $command -o out.rec < night.cast
    has_mode out.rec rw-------

    chmod 664 out.rec
    "$PROGRAM" $command -o out.rec < night.cast
    has_mode out.rec rw-rw-r--
    rm out.rec
  done
done

# The input stays open until the unfinished file has been looked at.
mkdir saving
{
  cat night.cast
  tries=0
  while [ -z "$(ls -A saving)" ] && [ $((tries += 1)) -le 300 ]; do sleep 0.1; done
  has_mode "saving/$(ls -A saving)" rw------- && touch was_private
} | "$PROGRAM" import - -o saving/out.rec
test -e was_private
