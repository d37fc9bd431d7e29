#!/bin/sh
# Large runs that are judged by their exit statuses, with a limit of 64 open files.
set -e
. "$(dirname "$0")/helpers.sh"

# 20,000 steps in turn, as they're written and afterward.
mkdir wide
follow_limited --exited "$exited" wide/top.log
await "doesn't exist yet"
for step in $(seq 20000); do
  echo "logging to $step.log"
  echo working > "wide/$step.log"
  echo "$step exited with 0"
done > wide/top.log
echo PASSED >> wide/top.log
for when in live afterward; do
  [ $when = live ] || follow_limited --exited "$exited" wide/top.log
  expect_exit 0
  expect_count 20000 ': working'
  expect_count 20001 '✔'
  expect_count 0 "can't be read"
done

# Each has a helper that's never reported, and they all add to one log.
mkdir shared
for step in $(seq 20000); do
  echo "logging to $step.log"
  printf 'log: tool%s.log\nlog: power.log\n' "$step" > "shared/$step.log"
  echo working > "shared/tool$step.log"
  printf 'measuring\nrail %s\n' "$step" >> shared/power.log
  echo "power exited with $((step / 20000))" >> "shared/$step.log"
  echo "$step exited with $((step / 20000))"
done > shared/top.log
echo FAILED >> shared/top.log
follow_limited --exited "$exited" shared/top.log
expect_exit 1
expect_count 20000 ': working'
expect_count 0 "can't be read"
expect_count 1 'Likely cause: power.log #20000:40000: rail 20000'

# One step is tried 20,000 times.
mkdir retried
for try in $(seq 20000); do
  echo "logging to flash.log"
  printf 'try %s\nno answer\n' "$try" >> retried/flash.log
  echo "flash exited with $try"
done > retried/top.log
echo FAILED >> retried/top.log
follow_limited --exited "$exited" retried/top.log
expect_exit 1
expect_count 1 'flash.log #777: try 777'
expect_count 1 'Likely cause: flash.log #20000:40000: no answer'

mkdir deep
printf 'log: 2.log\n2 exited with 1\nFAILED\n' > deep/1.log
for depth in $(seq 2 5000); do
  printf 'log: %s.log\n%s exited with 1\n' $((depth + 1)) $((depth + 1)) > "deep/$depth.log"
done
echo 'at the bottom' > deep/5001.log
follow_limited --exited "$exited" -q deep/1.log
expect_exit 1
expect_count 1 'Likely cause: 5001.log:1: at the bottom'
