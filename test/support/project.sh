# Adds this package to a new project, as a user would, and goes there. The scripts in test/ begin by
# reading this file.
set -eu

[ -f rings.stet ] || { echo "Run this from the package's top folder."; exit 1; }
package=$PWD
project=$(mktemp -d)
trap 'rm -rf "$project"' EXIT
cd "$project"
stet new . tool empty > /dev/null

# Any guard that's counted here would stop a program that must not panic, whichever call it's in.
stet add "$package" local/rings > added.txt 2>&1 || { cat added.txt; exit 1; }
if grep "unproved guard" added.txt; then exit 1; fi

# Proves the program that's on standard input.
prove() {
  echo "$1"
  cat > src/main.stet
  stet prove --thorough
}
