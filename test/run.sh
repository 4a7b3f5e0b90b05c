#!/bin/sh
# Runs the built program, $PROGRAM, on a register that the older Python writer made.
set -eu
project=$(dirname "$0")/..

write() { python3 -B "$project/legacy/register_writer.py" register "$@"; }

write 2026-09-01 join Tom tenor
write 2026-09-01 join Zoë soprano
write 2026-09-07 rehearsal all Gloria Zoë

"$PROGRAM" evening register 2026-09-07 > out
diff - out <<'END'
2026-09-07 (line 3), all sections: Gloria
  1  soprano  Zoë  present
  2  tenor    Tom  absent
END

code=0
"$PROGRAM" evening register 2026-09-07 > /dev/full 2> err || code=$?
test "$code" = 3
grep -q 'the output is incomplete' err
