#!/bin/sh
# Tests what the built program, $PROGRAM, does before it calls any server.
set -eu

"$PROGRAM" --help | grep -q usage

code=0
env -u PLEDGES_URL "$PROGRAM" 2> err || code=$?
test "$code" = 2
grep -q PLEDGES_URL err
