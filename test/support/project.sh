# What a script in test/ needs to use this package as a user would. It begins by reading this file.
set -eu

[ -f rings.stet ] || { echo "Run this from the package's top folder."; exit 1; }
package=$PWD

# Whatever a script puts in this folder is removed when it ends.
scratch=$(mktemp -d)
trap 'rm -rf "$scratch"' EXIT

# Adds this package to a new project, and goes there.
enter_new_project() {
  mkdir "$scratch/project"
  cd "$scratch/project"
  stet new . tool empty > /dev/null

  # Any guard that's counted here would stop a program that must not panic, whichever call it's in.
  stet add "$package" local/rings > added.txt 2>&1 || { cat added.txt; exit 1; }
  if grep "unproved guard" added.txt; then exit 1; fi
}

# with_program TITLE COMMAND...
# Prints the title, makes standard input the project's program, and runs the command.
with_program() {
  echo "$1"
  shift
  cat > src/main.stet
  "$@"
}
