#!/bin/sh
# A program that forbids panics can be released with all of the package's calls.

# A call that's added to the package has to be added to the list too.
names=$(sed -nE 's/^pub (inline |simd )*fn ([A-Za-z]+\.)?([a-z0-9_]+).*/\3/p' ./*.stet simd/*.stet)
for name in $names; do
  grep -qw "$name" test/user/calls.txt || { echo "test/user/calls.txt lacks $name"; exit 1; }
done

. test/user/calls.sh

release_calls "$calls"
