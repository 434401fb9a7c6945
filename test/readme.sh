#!/bin/sh
# Follows the README's two examples, and checks what they print.
set -eu

top=$(cd "$(dirname "$0")/.." && pwd)

# Prints the block of the second argument's kind, from the section with the first as its title.
block() {
  sed -n "/^## $1\$/,/^## /p" "$top/README.md" |
    sed -n "/^\`\`\`$2\$/,/^\`\`\`\$/p" | sed '1d;$d'
}

# The command has been built already, as $PROGRAM, so the example's first line is left out.
mkdir test tmp
ln -s "$PROGRAM" tmp/clean-room
block "Planning a hotel" json > test/noon.json
diff "$top/test/noon.json" test/noon.json
block "Planning a hotel" sh | sed 1d | sh -e > out
block "Planning a hotel" text | diff - out

ln -s "$top" clean-room
mkdir front-desk
cd front-desk

block "The library" sh | sh -e
block "The library" stet > src/main.stet
stet run src/main.stet > ../out
block "The library" text | diff - ../out
