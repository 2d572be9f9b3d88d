#!/bin/sh
# Another program must be able to add the library, and use it as README.md says.
set -e
top="$(dirname "$0")/.."

stet new . tool empty
stet add "$top/src" solar/pool

awk '/^```$/ { inside = 0 } inside; /^```stet$/ { inside = 1 }' "$top/README.md" > src/readme.tests
grep -q '^test ' src/readme.tests

# The model's tests make each of a pool's calls, and name or read everything that those take and
# return. So whatever a user can't reach stops them from compiling here.
sed -e 's|^import \./pool |import solar/pool |' -e 's|^import \./|import solar/pool/|' \
  "$top/src/model.tests" > src/model.tests

stet test
