#!/bin/sh
# Run this from the project's top. A lemma that gives a proof's list to ordinary code has to require
# that it's short enough. Without that it still passes here, but may fail in a user's build.
set -e
verdicts=$(stet prove --thorough --list-claims -v 2>&1)
if printf '%s\n' "$verdicts" | grep "for values that code can hold"; then exit 1; fi
