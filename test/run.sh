#!/bin/sh
# Follows the demos' runs as they happen, when they're over, and when they're run again in one folder.
set -e
. "$(dirname "$0")/helpers.sh"
robot=$(dirname "$0")/../demo/robot.sh
cause='Likely cause: arm/joints/elbow.log:3: ERROR: encoder 3 stalled at 41'

follow robot/run.log
await "doesn't exist yet"
"$robot" robot
expect_exit 1
expect_count 1 "$cause"
expect_count 1 '✔ flash.log #2 passed'

follow robot/run.log
expect_exit 1
expect_count 1 "$cause"

follow --next robot/run.log
await 'which is ignored'
"$robot" robot
expect_exit 1
expect_count 1 "$cause"
expect_count 1 'camera.log: found the target'

for _ in first second; do
  follow --exited "$exited" bench/run.log -- "$(dirname "$robot")/bench.sh" bench
  expect_exit 1
  expect_count 1 'Likely cause: arm.log:2: joint 3 at 41, wanted 90'
  expect_count 1 'calib.log: reprojection error'
done

follow other.log
await "doesn't exist yet"
echo 'homing' > other.log
await 'homing'
kill -TERM "$follower"
expect_exit 143
expect_count 1 'Stopped at: other.log:1: homing'
