#!/bin/sh
# Runs README.md's example as a user's own project, and compares what it prints with what's shown.
set -eu

package=$PWD
work=$(mktemp -d)
trap 'rm -rf "$work"' EXIT

first_block() {
  awk -v fence="\`\`\`$1" '$0 == fence { on = 1; next } on && /^```/ { exit } on' "$package/README.md"
}

cd "$work"
mkdir src
cp "$package/package.stet" .
first_block stet > src/main.stet
first_block text > shown
stet add "$package" local/cashout
stet run src/main.stet > printed
diff shown printed
