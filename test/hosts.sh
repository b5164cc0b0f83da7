#!/bin/sh
# Builds the library for C, and runs each program in hosts/c and the example in README.md. It runs in
# the package's folder.
set -eu

stet build --lib c datagram.stet -o dist/c
for source in hosts/c/*.c; do
  program=dist/$(basename "$source" .c)
  cc -O2 -Wall -Wextra -Werror -iquote dist/c "$source" dist/c/libdatagram.a -pthread -o "$program"
  "$program"
done

# README.md's example has to print what README.md says. Each is the first block of its kind there.
first_block() { sed -n "/^\`\`\`$1\$/,/^\`\`\`\$/{/^\`\`\`\$/q;/^\`\`\`/!p;}" README.md; }
first_block c > dist/example.c
cc -O2 -Wall -Wextra -Werror -iquote dist/c dist/example.c dist/c/libdatagram.a -pthread -o dist/example
dist/example > dist/example.txt
first_block text | diff - dist/example.txt
