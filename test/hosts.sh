#!/bin/sh
# Builds the library for C, and runs the C programs against it.
set -e

stet build --lib c valley.stet -o dist/c

compile() {
  cc -O2 -Wall -Wextra -Werror -iquote dist/c "$1" dist/c/valley_rt.c dist/c/valley_try.c \
    dist/c/libvalley.a -pthread -o "$2"
}

compile test/interface.c dist/interface
dist/interface

compile examples/wardens.c dist/wardens
dist/wardens > dist/wardens.txt
sed -n '/today/,/^$/p' dist/wardens.txt | grep -q 'Bridge Cottage floods'
sed -n '/dams on Mill Sike/,/^$/p' dist/wardens.txt | grep -q 'Mill Sike now meets the peak of Moor'
sed -n '/dams on Mill Sike/,/^$/p' dist/wardens.txt | grep -q 'Bridge Cottage is 4 mm worse off'
sed -n '/dams on Moor Beck/,/^$/p' dist/wardens.txt | grep -q 'No house floods'
sed -n '/^A plan/,$p' dist/wardens.txt | diff test/plan.txt -

status=0
dist/wardens 5 lots 2> /dev/null || status=$?
test "$status" = 2

compile test/large.c dist/large
dist/large 1
