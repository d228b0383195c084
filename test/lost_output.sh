#!/bin/sh
# A report that can't be written must not look like a success.
[ -w /dev/full ] || { echo "there's no /dev/full" > "$SKIP_FILE"; exit 0; }

echo '#V.' | "$PROGRAM" - > /dev/full 2> errors
code=$?
[ "$code" -eq 3 ] || { echo "expected exit code 3, but got $code"; exit 1; }
grep -q '^drain: the report is incomplete: ' errors || { cat errors; exit 1; }
