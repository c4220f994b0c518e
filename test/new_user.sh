#!/bin/sh
# A new user can add the package and release the README's example.
. test/user/setup.sh

release_example
release_longer_example

# A guard that's left on the lanes can't fail, but it slows every measurement.
stet check -v deps/scans.twoenergy/twoenergy.stet > "$work/guards" 2>&1
if grep -E 'simd/(measure|smooth)\.stet' "$work/guards"; then exit 1; fi
