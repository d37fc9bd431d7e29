#!/bin/sh
# Tries the built program, $PROGRAM, in an empty folder.
set -e

printf 'hello\nPASSED\n' > run.log
"$PROGRAM" run.log | grep -q hello
