#!/bin/sh
# Adds the package to a new program, as a user would, and runs the first example in README.md.
set -eu
. test/support/caller.sh

sed -n '/^```stet$/,/^```$/p; /^```$/q' "$package/README.md" | grep -v '^```' > src/main.stet

expect_printed 'shot horn'
