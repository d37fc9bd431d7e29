#!/bin/sh
# A long log, a wide run and a deep one.
set -e
. "$(dirname "$0")/helpers.sh"

mkdir long wide deep
{ seq 2000000; echo PASSED; } > long/top.log
follow long/top.log
expect_exit 0
expect_count 2000001 'top.log: '

# Far more steps than the follower may have files open, all written while it follows.
follow_limited -q wide/top.log
await "doesn't exist yet"
for step in $(seq 10000); do
  printf 'working\nPASSED\n' > "wide/$step.log"
  echo "log: $step.log"
done > wide/top.log
echo PASSED >> wide/top.log
expect_exit 0
expect_count 10001 '✔'

# The same in a run that's over, where each step has a helper that never writes an end line.
mkdir helped
for step in $(seq 3000); do
  echo "log: $step.log"
  printf 'log: tool%s.log\nPASSED\n' "$step" > "helped/$step.log"
  echo working > "helped/tool$step.log"
done > helped/top.log
echo PASSED >> helped/top.log
follow_limited helped/top.log
expect_exit 0
expect_count 3000 ': working'
expect_count 0 "can't be read"

# Each step's log is written after its parent's, as in a real run.
for depth in $(seq 5000); do
  printf 'log: %s.log\nFAILED\n' $((depth + 1)) > "deep/$depth.log"
done
printf 'ERROR: at the bottom\nFAILED\n' > deep/5001.log
follow -q deep/1.log
expect_exit 1
expect_count 1 'Likely cause: 5001.log:1: ERROR: at the bottom'

# Every step adds to one log, which is last written after all of them have ended.
mkdir shared
for step in $(seq 20000); do
  echo "log: $step.log"
  printf 'log: power.log\nPASSED\n' > "shared/$step.log"
  echo PASSED >> shared/power.log
done > shared/top.log
sleep 0.05
echo 'powering down' >> shared/power.log
echo PASSED >> shared/top.log
follow -q shared/top.log
expect_exit 0
expect_count 40001 '✔'
