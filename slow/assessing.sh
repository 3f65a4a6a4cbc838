#!/bin/sh
# Times `assess` on 100,000 steps, which takes about a minute. Run it from the package's folder.

set -eu
stet build test/assessing.stet -o tmp/assessing
tmp/assessing 100000
