#!/bin/sh
# Follows the README's section on the library in a new project, and checks what it prints.
set -eu

top=$(cd "$(dirname "$0")/.." && pwd)

# Prints the section's block of this kind.
block() {
  sed -n '/^## The library/,/^## How/p' "$top/README.md" |
    sed -n "/^\`\`\`$1\$/,/^\`\`\`\$/p" | sed '1d;$d'
}

ln -s "$top" clean-room
mkdir front-desk
cd front-desk

block sh | sh -e
block stet > src/main.stet
stet run src/main.stet > ../out
block text | diff - ../out
