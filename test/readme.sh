#!/bin/sh
# Runs README.md's example as a new user would, and expects what README.md says that it prints.
set -eu
package=$PWD
program=$(mktemp -d)
trap 'rm -rf "$program"' EXIT

block() { sed -n "/^\`\`\`$1\$/,/^\`\`\`\$/p" "$package/README.md" | sed '1d;$d'; }

cd "$program"
stet new . tool empty > /dev/null
stet add "$package" desk/faders > /dev/null
block stet > src/main.stet
stet run src/main.stet > printed
block text | diff - printed
