#!/bin/sh
# Builds the library for C, and runs the C programs against it.
set -e

stet build --lib c valley.stet -o dist/c

compile() {
  cc -O2 -Wall -Wextra -Werror -iquote dist/c "$1" dist/c/valley_rt.c dist/c/valley_try.c \
    dist/c/libvalley.a -pthread -o "$2"
}

compile test/interface.c dist/interface
dist/interface
