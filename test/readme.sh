#!/bin/sh
# Adds the package to a new program, as a user would, and checks that the first example in
# README.md prints what's shown beside it.
set -eu
. test/support/caller.sh

# Prints the first block in README.md that's marked with the given language, and fails if there's
# none.
first_block() {
  fence='```'
  sed -n "/^$fence$1$/,$ { /^$fence$/q; p; }" "$package/README.md" | grep -v "^$fence"
}

first_block stet > src/main.stet
shown=$(first_block text)
expect_printed "$shown"
