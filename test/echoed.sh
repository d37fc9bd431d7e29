#!/bin/sh
# Rigs under set -x, which prints each report twice.
set -e
. "$(dirname "$0")/helpers.sh"

echo 'echo joint 1; echo ERROR: stalled; echo joint 2; echo parked; exit 4' > arm.sh
follow --exited "$exited" run.log -- bash -xc 'exec > run.log 2>&1
  echo logging to arm.log; sh arm.sh > arm.log; echo "arm exited with $?"; exit 1'
expect_exit 1
expect_count 0 '#2'
expect_count 1 'Likely cause: arm.log:2: ERROR: stalled'
