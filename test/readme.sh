#!/bin/sh
# Adds the package to a new program, as a user would, and runs the first example in README.md.
set -eu

package=$PWD
program=$(mktemp -d)
trap 'rm -rf "$program"' EXIT
cd "$program"

stet new . tool empty > /dev/null
stet add "$package" court/tenths
sed -n '/^```stet$/,/^```$/p; /^```$/q' "$package/README.md" | grep -v '^```' > src/main.stet

printed=$(stet run)
if [ "$printed" != "shot horn" ]; then
  echo "The example printed: $printed" >&2
  exit 1
fi
