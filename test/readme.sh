#!/bin/sh
# README.md's example is released, and prints just what README.md shows.
set -eu
. tests/importer.sh

# Prints README.md's first block of code in this language.
first_block() {
  awk -v fence="\`\`\`$1" 'inside && $0 == "```" { exit } inside; $0 == fence { inside = 1 }' \
    "$package/README.md"
}

first_block stet | expect_release "$(first_block text)"
