#!/bin/sh
# Run this from the project's top. It releases README.md's examples in a project of their own, and
# compares what they print with README.md.
set -e
. slow/support/scratch.sh
. test/support/readme.sh

new_app
for_each_example expect_release_prints
