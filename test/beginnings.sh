#!/bin/sh
# When a step began, on a real disk, which says when each log was made.
set -e
. "$(dirname "$0")/helpers.sh"

# try HOW CAUSE RIG: runs the rig, with logtree started in that way.
try() {
  rm -f ./*.log
  case $1 in
    command) follow --grace 200ms run.log -- sh -c ". \"\$0\"; $3; exit 1" "$writing" ;;
    afterward) eval "$3"; follow --grace 200ms run.log ;;
    *) follow --grace 200ms $1 run.log; await "doesn't exist yet"; eval "$3" ;;
  esac
  expect_exit 1
  expect_count 1 "Likely cause: $2"
}

cam="'cam:logging to power.log' 'cam:ERROR: cannot start power' cam:FAILED run:FAILED"
for how in '' --next --since=2000-01-01T00:00:00Z command afterward; do
  try "$how" 'cam.log:2: ERROR: cannot start power' "
    say 'run:logging to arm.log' 'arm:logging to power.log' 'power:power on' power:PASSED; sleep .6
    say 'power:power on' 'power:ERROR: during arm' power:FAILED arm:PASSED 'run:logging to cam.log'
    sleep .5; say $cam"

  # This step's log is made before it's announced, and its helper's in between.
  try "$how" 'elbow.log:1: ERROR: stalled' "say run:starting power:FAILED 'arm:logging to power.log' \
    'arm:logging to elbow.log' 'elbow:ERROR: stalled' elbow:FAILED 'run:logging to arm.log' \
    arm:FAILED run:FAILED"
done

try command 'elbow.log:1: ERROR: stalled' "say 'run:logging to arm.log' 'elbow:ERROR: stalled' elbow:FAILED
  printf 'logging to elbow.log\\nFAILED\\n' > arm.log; say run:FAILED"

# The second helper hangs, and only then is logtree started.
rm ./*.log
say 'run:logging to arm.log' 'arm:logging to power.log' 'power:power on' 'power:24 V, ok' \
  'arm:power exited with 0' arm:PASSED 'run:logging to cam.log' 'cam:logging to power.log' \
  'power:power on' 'power:ERROR: short'
follow --idle 1s --exited "$exited" run.log
expect_exit 3
expect_count 1 'Stopped at: power.log #2:4: ERROR: short'
expect_count 1 'power.log #2: power on'
