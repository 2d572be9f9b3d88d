#!/bin/sh
# Another program must be able to add the library, and use it as README.md says.
set -e
top="$(dirname "$0")/.."

stet new . tool empty
stet add "$top/src" solar/pool
awk '/^```$/ { inside = 0 } inside; /^```stet$/ { inside = 1 }' "$top/README.md" > src/readme.tests
grep -q '^test ' src/readme.tests
stet test
