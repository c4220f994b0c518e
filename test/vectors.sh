#!/bin/sh
# The other tests run vector code a lane at a time. This one runs the real instructions.
set -e
mkdir -p tmp

stet build tests/sweep.stet -o tmp/sweep
tmp/sweep

# The answers mustn't depend on how the bands are shared out.
STET_CORES=1 tmp/sweep
STET_CORES=3 tmp/sweep

stet build tests/sweep.stet --no-avx512 -o tmp/sweep-avx2
tmp/sweep-avx2
