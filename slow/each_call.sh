#!/bin/sh
# What Stet proves of a package depends on what else the program calls. So where test/every_call.sh
# releases one program with all of the calls, this releases one for each. Run it from the top folder.
. test/user/calls.sh

printf '%s\n' "$calls" | while read -r call; do
  echo "$call"
  release_calls "$call" < /dev/null
done
