#!/bin/sh
# The built program explains its options, and refuses to run without a terminal or a folder.
set -e

"$PROGRAM" --help | grep -q -- --haul-ends

code=0
"$PROGRAM" true < /dev/null > out 2> err || code=$?
test "$code" = 2
grep -q terminal err

code=0
env -u HOME -u XDG_STATE_HOME "$PROGRAM" true < /dev/null > out 2> err || code=$?
test "$code" = 2
grep -q 'pass --state' err
