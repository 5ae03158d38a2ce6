#!/usr/bin/env bash
# Runs README.md's first example, which has to print what README.md shows.
set -eu

block() { sed -n "/^\`\`\`$1\$/,/^\`\`\`\$/p" "$(dirname "$0")/../README.md" | sed '1d;$d'; }

# The program has been built already.
stet() { mkdir tmp && ln -s "$PROGRAM" tmp/tighten; }

eval "$(block sh)" > printed 2>&1
test -s printed
diff <(block text) printed
