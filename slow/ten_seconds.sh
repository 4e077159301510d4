#!/bin/sh
# Checks that $PROGRAM, as `stet build` makes it, answers each full-size deck in under ten seconds.
# Run it in an empty folder.
TIME_LIMIT=10 exec sh "$(dirname "$0")/../test/full_size.sh"
