#!/bin/sh
# This needs an optimized build. In any other, the rest of the sweep hides the difference.
set -e
mkdir -p tmp
stet build bench/block_edge.stet -o tmp/block_edge
tmp/block_edge
