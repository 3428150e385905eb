#!/bin/sh
# Runs README.md's example in a new project, and checks that it prints what README.md says.
set -eu

package=$PWD
project=$(mktemp -d)
trap 'rm -rf "$project"' EXIT

# Prints the code block that's marked with a language.
block() { sed -n "/^\`\`\`$1\$/,/^\`\`\`\$/p" "$package/README.md" | sed '1d;$d'; }

cd "$project"
stet new . tool empty
stet add "$package" scope/sideline
block stet > src/main.stet
stet run src/main.stet > printed.txt
block text | diff - printed.txt
