#!/bin/sh
# Rigs that announce a log, run its step, and only then finish the line.
set -e
. "$(dirname "$0")/helpers.sh"

for dots in ' ... ' '...'; do
  follow --idle 2s run.log -- sh -c 'exec > run.log; printf "logging to arm.log$0"
    for i in 1 2 3 4 5 6 7 8; do echo move $i; sleep .5; done > arm.log; echo ok' "$dots"
  expect_exit 0
  expect_count 8 '│ arm.log: move'
  expect_count 1 "logging to arm.log${dots}ok"
done

printf 'homing\nPASSED\n' > arm.log
follow run.log -- sh -c 'exec > run.log; printf "logging to arm.log ... "
  echo "ERROR: stalled" >> arm.log; sleep .1; echo "not ok"; exit 1'
expect_exit 1
expect_count 1 'Likely cause: arm.log:3: ERROR: stalled'
