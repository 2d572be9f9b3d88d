#!/bin/sh
# A statement that couldn't be written must not look like one that was.
if [ ! -w /dev/full ]; then
  echo "there's no /dev/full" > "$SKIP_FILE"
  exit 0
fi

"$PROGRAM" statement "$(dirname "$0")/../example" 2027-04 > /dev/full 2> errors
[ $? -eq 3 ] && grep -q "^solar-pool: the output is incomplete" errors
