#!/bin/sh
# Tries each command of the built program, $PROGRAM. It runs in an empty folder.
set -eu

cat > night.cast <<'CAST'
{"version": 2, "width": 20, "height": 2}
[1, "o", "secret hunter2\r\n"]
[2, "o", "Gi0/1 is do\u001b["]
[3, "o", "0mwn\r\nr1#"]
CAST
printf 'Gi0/1 is down\nr1#\n' > expected

cat night.cast | "$PROGRAM" import - -o night.rec --snapshot-every 0
"$PROGRAM" show night.rec 3 > out
diff expected out

# A simulated machine can't redirect standard input from a file.
cp night.cast only.cast
status=0
"$PROGRAM" import - -o only.cast < only.cast 2> error || status=$?
cmp night.cast only.cast
test "$status $(cat error)" = '2 conrec: the output would overwrite the input'
"$PROGRAM" import - -o only.cast --snapshot-every 0 < night.cast
cmp night.rec only.cast

"$PROGRAM" cut night.rec 3 end -o part.rec
"$PROGRAM" show part.rec start > out
diff expected out
if grep -q hunter2 part.rec; then exit 1; fi

test "$("$PROGRAM" find night.rec 'is down')" = '0:00:03.000 until the end'

head -c "$(($(wc -c < night.rec) - 20))" night.rec > broken.rec
"$PROGRAM" reindex broken.rec
cmp night.rec broken.rec
