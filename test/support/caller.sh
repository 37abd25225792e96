# Sourced by the scripts that try the package as a user would. It adds the package to a new program,
# and goes to that program's folder, where the script writes src/main.stet.

package=$PWD
program=$(mktemp -d)
trap 'rm -rf "$program"' EXIT
cd "$program"

stet new . tool empty > /dev/null
stet add "$package" court/tenths

# Runs the program, and fails unless it prints just the given lines.
expect_printed() {
  printed=$(stet run)
  if [ "$printed" != "$1" ]; then
    printf 'The program should print:\n%s\nBut it printed:\n%s\n' "$1" "$printed" >&2
    exit 1
  fi
}
