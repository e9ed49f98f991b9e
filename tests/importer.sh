# Helpers for the scripts that try this package in a program that imports it. Source this from the
# package's top, and it moves to a new project that has the package.

package=$(pwd)
program=$(mktemp -d)
trap 'rm -rf "$program"' EXIT
cd "$program"

stet new . tool empty >/dev/null 2>&1
stet add "$package" local/tuninglist
rm -f src/main.tests

# Releases the program that's on standard input, and checks that it prints the argument.
expect_release() {
  cat > src/main.stet
  rm -rf out
  stet release
  printed=$(out/main)
  if [ "$printed" != "$1" ]; then
    echo "The program printed \"$printed\", and not \"$1\"." >&2
    exit 1
  fi
}
