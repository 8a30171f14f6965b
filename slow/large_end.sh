#!/bin/sh
# The plans of test/large.sh, with a closing ramp. This takes about a minute, so the gate leaves it
# out. Run it in an empty folder, with the built program's path in PROGRAM.
exec sh "$(dirname "$0")/../test/large.sh" 280
