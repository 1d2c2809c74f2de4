#!/bin/sh
# Runs each command on a long session, and on the largest screen.
set -eu

# Usage: session COLUMNS ROWS LINES WIDTH. Writes a padded, numbered line for each second.
session() {
  awk -v columns="$1" -v rows="$2" -v lines="$3" -v width="$4" 'BEGIN {
    printf "{\"version\": 2, \"width\": %d, \"height\": %d}\n", columns, rows
    while (length(padding) < width) padding = padding "log line "
    for (i = 1; i <= lines; i++) printf "[%d, \"o\", \"\\r\\n\\u001b[K%s<%d>\"]\n", i, padding, i
  }'
}

# Usage: check EXPECTED, where that's when line 7200 is on the screen.
check() {
  test "$("$PROGRAM" find big.rec 'line <7200>')" = "$1"

  "$PROGRAM" show big.rec 20000 > jumped
  "$PROGRAM" show big.rec 20000 --replay > replayed
  cmp jumped replayed
  tail -n 1 jumped | grep -q '<20000>$'

  "$PROGRAM" cut big.rec 19999 end -o part.rec
  "$PROGRAM" show part.rec 20000 | cmp - jumped
  if grep -q '<18999>' part.rec; then exit 1; fi

  head -c "$(($(wc -c < big.rec) - 20))" big.rec > broken.rec
  "$PROGRAM" reindex broken.rec
  cmp big.rec broken.rec
}

session 80 24 500000 60 | "$PROGRAM" import - -o big.rec
check '2:00:00.000 until 2:00:24.000'

session 1000 1000 30000 980 | "$PROGRAM" import - -o big.rec
check '2:00:00.000 until 2:16:40.000'

# A pager opens over a full screen at 2000, and closes after the last line.
{
  session 1000 1000 30000 980 | sed '2001s/>"/>\\u001b[?1049h"/'
  printf '%s\n' '[30001, "o", "\u001b[?1049l"]'
} | "$PROGRAM" import - -o big.rec
"$PROGRAM" cut big.rec 2000 30000 -o part.rec
if grep -q '<1999>' part.rec; then exit 1; fi
"$PROGRAM" cut big.rec 2000 end -o part.rec
test "$("$PROGRAM" find part.rec '<1999>')" = '8:20:01.000 until the end'
