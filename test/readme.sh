#!/bin/sh
# Runs each example in README.md in a new project, and compares what it prints with the text below it.
. test/support/project.sh
enter_new_project

# block LANGUAGE N
# Prints README.md's Nth block of that language.
block() {
  awk -v fence="\`\`\`$1" -v wanted="$2" '
    $0 == "```" { is_inside = 0 }
    is_inside { print }
    $0 == fence { is_inside = ++seen == wanted }
  ' "$package/README.md"
}

examples=$(grep -c '^```stet$' "$package/README.md")
for example in $(seq "$examples"); do
  block stet "$example" | with_program "Example $example:" sh -c 'stet run > printed.txt'
  block text "$example" | diff - printed.txt
done
