#!/bin/sh
# Reuses paths on a real disk, which has birth times, access times and recycled inodes.
set -e
. "$(dirname "$0")/helpers.sh"

printf 'stale\nFAILED\n' | tee touched.log appended.log > unused.log
sleep 0.1
echo 'log: unused.log' > top.log
follow top.log
await 'unused.log has only what was there before'

# A second round shows that the first one's survey is done.
echo ready >> top.log
await ready

# The follower is held up, so that the step has appended before its mention is read.
touch touched.log
kill -STOP "$follower"
echo 'log: touched.log appended.log' >> top.log
echo fresh >> appended.log
kill -CONT "$follower"
await 'touched.log has only what was there before'
await 'appended.log: fresh'

# The same bytes each time: in place, and then in a new file that may get the old one's inode.
echo 'log: same.log' >> top.log
printf 'same\nFAILED\n' > same.log
await '✘ same.log failed'
sleep 0.1
printf 'same\nFAILED\n' > same.log
await '✘ same.log #2 failed'
sleep 0.1
rm same.log
printf 'same\nFAILED\n' > same.log
await '✘ same.log #3 failed'

echo PASSED >> top.log
expect_exit 0
expect_count 0 stale
expect_count 3 ': FAILED'

# A log from before the top log was made isn't the run's, unless the user says that it is.
printf 'log: unused.log\nFAILED\n' > later.log
follow later.log
expect_exit 1
expect_count 1 'count as its own'
expect_count 1 'never written: unused.log'

follow later.log --since 2000-01-01T00:00:00Z
expect_exit 1
expect_count 1 'Likely cause: unused.log:2: FAILED'

# A log is made, and its step is retried, all while the follower is held up.
for retry in announced begun; do
  rm -rf ./*.log new
  follow --grace 100ms run.log
  await "doesn't exist yet"
  echo 'logging to arm.log' > run.log
  echo 'logging to new/elbow.log' > arm.log
  await "new/elbow.log doesn't exist yet"
  kill -STOP "$follower"
  mkdir new
  printf 'ERROR: stalled\nFAILED\n' > new/elbow.log
  sleep 0.05
  echo 'logging to arm.log' >> run.log
  if [ $retry = begun ]; then
    rm arm.log
    printf 'logging to new/elbow.log\nERROR: no power\nFAILED\n' > arm.log
  fi

  sleep 0.05
  echo FAILED >> run.log
  kill -CONT "$follower"
  expect_exit 1
  expect_count 1 '│ new/elbow.log: ERROR: stalled'
  case $retry in
    announced) expect_count 1 'Likely cause: new/elbow.log:1: ERROR: stalled' ;;
    begun) expect_count 1 'Likely cause: arm.log #2:2: ERROR: no power' ;;
  esac
done

# Reading ahead moves a log's access time, and mustn't hide that the same bytes were written again.
rm -rf ./*.log
printf 'ERROR: stalled\nFAILED\n' | tee touched.log > elbow.log
sleep 0.1
follow --next run.log
await "doesn't exist yet"
echo ready > run.log
await ready
kill -STOP "$follower"
touch touched.log
sleep 0.05
cat touched.log > /dev/null
printf 'see notes.log\nlog: touched.log\nlog: elbow.log\n' >> run.log
echo notes > notes.log
printf 'ERROR: stalled\nFAILED\n' > elbow.log
sleep 0.05
echo FAILED >> run.log
kill -CONT "$follower"
expect_exit 1
expect_count 0 'touched.log: ERROR'
expect_count 1 'Likely cause: elbow.log:1: ERROR: stalled'
