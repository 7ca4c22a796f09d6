#!/bin/sh
# Run this from the project's top. It needs an optimized build, and about 3 GB of memory.
set -e
mkdir -p tmp
stet build bench/growth.stet -o tmp/growth
tmp/growth
