#!/bin/sh
# Runs each command on a long session, and on the largest screen.
set -eu

# Usage: session COLUMNS ROWS LINES WIDTH. Writes a padded, numbered line for each second.
session() {
  awk -v columns="$1" -v rows="$2" -v lines="$3" -v width="$4" 'BEGIN {
    printf "{\"version\": 2, \"width\": %d, \"height\": %d}\n", columns, rows
    while (length(padding) < width) padding = padding "log line "
    for (i = 1; i <= lines; i++) printf "[%d, \"o\", \"\\r\\n\\u001b[K%s<%d>\"]\n", i, padding, i
  }'
}

# Usage: check EXPECTED LINES, where EXPECTED is when line 7200 is on the screen.
check() {
  test "$("$PROGRAM" find big.rec 'line <7200>')" = "$1"

  "$PROGRAM" show big.rec 20000 > jumped
  "$PROGRAM" show big.rec 20000 --replay > replayed
  cmp jumped replayed
  tail -n 1 jumped | grep -q '<20000>$'

  "$PROGRAM" cut big.rec 19999 end -o part.rec
  "$PROGRAM" show part.rec 20000 | cmp - jumped
  if grep -q '<18999>' part.rec; then exit 1; fi

  # Each line is in the log once, and in order.
  "$PROGRAM" log big.rec -o big.txt
  awk -F '[<>]' -v lines="$2" '$2 != NR { exit 1 } END { if (NR != lines) exit 1 }' big.txt
  "$PROGRAM" log big.rec --from 19999 -o part.txt
  "$PROGRAM" log part.rec | cmp - part.txt
  "$PROGRAM" log big.rec 2> error | head -n 1 | grep -q '^0:00:01.000 log line .*<1>$'
  test ! -s error

  # What's printed before damage is whole lines from the start of the log.
  LC_ALL=C sed 's/<20000>/<20001>/' big.rec > broken.rec
  status=0
  "$PROGRAM" log broken.rec > printed 2> error || status=$?
  test "$status" = 3
  test -s printed
  head -n "$(wc -l < printed)" big.txt | cmp - printed

  head -c "$(($(wc -c < big.rec) - 20))" big.rec > broken.rec
  "$PROGRAM" reindex broken.rec
  cmp big.rec broken.rec
}

session 80 24 500000 60 | "$PROGRAM" import - -o big.rec
check '2:00:00.000 until 2:00:24.000' 500000

session 1000 1000 30000 980 | "$PROGRAM" import - -o big.rec
check '2:00:00.000 until 2:16:40.000' 30000

# A pager opens over a full screen at 2000, and closes after the last line.
{
  session 1000 1000 30000 980 | sed '2001s/>"/>\\u001b[?1049h"/'
  printf '%s\n' '[30001, "o", "\u001b[?1049l"]'
} | "$PROGRAM" import - -o big.rec
"$PROGRAM" cut big.rec 2000 30000 -o part.rec
if grep -q '<1999>' part.rec; then exit 1; fi
"$PROGRAM" cut big.rec 2000 end -o part.rec
test "$("$PROGRAM" find part.rec '<1999>')" = '8:20:01.000 until the end'
"$PROGRAM" log big.rec --from 2000 -o part.txt
"$PROGRAM" log part.rec | cmp - part.txt
grep -q '^0:33:20.000 .*<1999>$' part.txt

# A whole session with no line break is one line of the log.
session 80 24 100000 60 | sed 's/\\r\\n\\u001b\[K//' | "$PROGRAM" import - -o big.rec
"$PROGRAM" log big.rec -o big.txt
test "$(wc -l < big.txt)" -eq 1
test "$(tr -cd '<' < big.txt | wc -c)" -eq 100000

# A pager scrolls back through every line, and each is logged once, in the order it was drawn.
session 1000 1000 30000 980 | sed 's/\\r\\n/\\r\\u001bM/' | "$PROGRAM" import - -o big.rec 2> error
test ! -s error
test "$("$PROGRAM" find big.rec 'line <7200>')" = '2:00:00.000 until 2:16:40.000'
"$PROGRAM" show big.rec 20000 > jumped
"$PROGRAM" show big.rec 20000 --replay | cmp - jumped
head -n 1 jumped | grep -q '<20000>$'
"$PROGRAM" cut big.rec 20000 end -o part.rec
if grep -q '<19000>' part.rec; then exit 1; fi
"$PROGRAM" log big.rec -o big.txt
awk -F '[<>]' '$2 != NR { exit 1 } END { if (NR != 30000) exit 1 }' big.txt
