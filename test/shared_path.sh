#!/bin/sh
# Opens finished runs whose steps share a path, on a real disk, which says when each log was made.
set -e
. "$(dirname "$0")/helpers.sh"

step() { say "run:logging to $1.log"; : > "$1.log"; say "$1:$2"; }
helper() { : > power.log; say "power:$1" "power:$2"; }
open_run() { say run:FAILED; follow --grace 100ms "$@" run.log; expect_exit 1; }

# The second time, each log is emptied in place, and so is older than its step.
for _ in 1 2; do
  : > run.log
  step arm 'logging to power.log'
  helper 'arm rail 24 V' PASSED
  say arm:PASSED
  step gripper 'logging to power.log'
  helper 'ERROR: gripper rail at 3 V' FAILED
  say gripper:FAILED
  open_run
  expect_count 1 'Likely cause: power.log:1: ERROR: gripper rail at 3 V'
  expect_count 1 'power.log was last written for another step'
done

# A step that began after the last write isn't the writer, whatever it says.
rm ./*.log
step arm 'logging to power.log'
say arm:FAILED
helper 'ERROR: arm rail at 3 V' FAILED
step gripper 'logging to power.log'
say gripper:PASSED
open_run
expect_count 1 'Likely cause: power.log:1: ERROR: arm rail at 3 V'

# With equal times, the first step keeps it.
touch -d 2020-01-01 ./*.log
follow --grace 100ms --since 2000-01-01T00:00:00Z run.log
expect_exit 1
expect_count 1 'Likely cause: power.log:1: ERROR: arm rail at 3 V'

# A log that was made after a step's end has no attempt of that step's.
rm ./*.log
step a 'next comes b.log'
say a:PASSED
step b FAILED
say 'run:logging to b.log'
say 'b:ERROR: again'
say b:FAILED
open_run
expect_count 1 'b.log was last written for another step'
expect_count 1 'Likely cause: b.log #2:2: ERROR: again'

# The follower is held up while both steps run.
rm ./*.log
follow --grace 100ms run.log
step arm 'logging to power.log'
say 'run:logging to gripper.log'
await "gripper.log doesn't exist yet"
kill -STOP "$follower"
helper 'arm rail 24 V' PASSED
say arm:PASSED
say 'gripper:logging to power.log'
helper 'ERROR: gripper rail at 3 V' FAILED
say gripper:FAILED
say run:FAILED
kill -CONT "$follower"
expect_exit 1
expect_count 1 'Likely cause: power.log:1: ERROR: gripper rail at 3 V'
