#!/bin/sh
# The plans of large.sh, with a closing ramp.
exec sh "$(dirname "$0")/large.sh" 280
