#!/bin/sh
# Builds the library for C, and runs the C programs against it.
set -e

stet build --lib c valley.stet -o dist/c

compile() {
  cc -O2 -Wall -Wextra -Werror -iquote dist/c "$1" dist/c/valley_rt.c dist/c/valley_try.c \
    dist/c/libvalley.a -pthread -o "$2"
}

# Looks for some words in the report that the example printed under a heading.
expect_line() {
  sed -n "/$1/,/^\$/p" dist/wardens.txt | grep -qF "$2" || {
    echo "the report headed \"$1\" doesn't say \"$2\"" >&2
    exit 1
  }
}

compile test/c/interface.c dist/interface
dist/interface

compile examples/wardens.c dist/wardens
dist/wardens > dist/wardens.txt
expect_line 'valley is today' 'Bridge Cottage floods'
expect_line 'dams on Mill Sike' 'Mill Sike now meets the peak of Moor'
expect_line 'dams on Mill Sike' 'Bridge Cottage is 4 mm worse off'
expect_line 'dams on Moor Beck' 'No house floods'
sed -n '/^A plan/,$p' dist/wardens.txt | diff test/c/plan.txt -

dist/wardens 2 20 2 > dist/wardens.txt
expect_line 'valley is today' 'The peak is 5.72 m3/s at  2:25.'
expect_line 'valley is today' 'Bridge Cottage floods at  4:33, up to 409 mm deep.'
expect_line 'dams on Mill Sike' 'Warning: The Forge is 42 mm worse off.'
test "$(grep -c '^A plan' dist/wardens.txt)" = 0

dist/wardens 0 > dist/wardens.txt
for heading in 'valley is today' 'dams on Mill Sike' 'dams on Moor Beck'; do
  expect_line "$heading" 'No water reaches the village.'
  expect_line "$heading" 'No house floods.'
done

status=0
dist/wardens 5 lots 2> /dev/null || status=$?
test "$status" = 2

compile test/c/large.c dist/large
dist/large 1
