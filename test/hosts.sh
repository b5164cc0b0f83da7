#!/bin/sh
# Builds the library for C, and runs each program in hosts/c. It runs in the package's folder.
set -eu

stet build --lib c datagram.stet -o dist/c
for source in hosts/c/*.c; do
  program=dist/$(basename "$source" .c)
  cc -O2 -Wall -Wextra -Werror -iquote dist/c "$source" dist/c/libdatagram.a -pthread -o "$program"
  "$program"
done
