#!/bin/sh
# Run this from the project's top. A proof's lists have no size limit, so a lemma that needs one has
# to require it. Without that it still passes here, with a caveat, but may fail in a user's build.
set -e
verdicts=$(stet prove --thorough -v 2>&1)
if printf '%s\n' "$verdicts" | grep "for values that code can hold"; then exit 1; fi
