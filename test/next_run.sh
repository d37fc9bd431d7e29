#!/bin/sh
# Starts the next run in the same folder, on a real disk, also while the follower is held up.
set -e
. "$(dirname "$0")/helpers.sh"

begin_unit_8() { reuse "$1" run.log; echo 'unit 8' >> run.log; }

unit_8() {
  begin_unit_8 "$1"
  echo 'logging to flash.log' >> run.log
  printf 'flashing unit 8\nlogging to probe.log\n' > flash.log
  printf 'probing unit 8\n' >> probe.log
  echo PASSED | tee -a probe.log flash.log run.log > /dev/null
}

unit_7() {
  rm -f ./*.log
  follow --grace 30s run.log
  await "doesn't exist yet"
  printf 'unit 7\nlogging to flash.log\n' > run.log
  printf 'logging to probe.log\nERROR: no bootloader\n' > flash.log
  echo 'probing unit 7' > probe.log
  await 'probing unit 7'
}

for how in emptied replaced added_to; do
  for signal in CONT STOP; do
    unit_7
    kill -$signal "$follower"
    echo FAILED >> run.log
    if [ $how = emptied ]; then
      kill -CONT "$follower"
      await '✘ run.log failed'
      kill -$signal "$follower"
    fi

    unit_8 $how
    [ $signal = CONT ] || kill -CONT "$follower"
    expect_exit 1
    expect_count 0 'unit 8'
    expect_count 2 '? flash.log never finished'
    expect_count 1 'Likely cause: flash.log:2: ERROR: no bootloader'
  done

  # A late line from before the restart counts, though it's only read afterward.
  unit_7
  echo FAILED >> run.log
  await '✘ run.log failed'
  kill -STOP "$follower"
  echo 'ERROR: late' >> probe.log
  sleep 0.05
  begin_unit_8 $how
  kill -CONT "$follower"
  expect_exit 1
  expect_count 1 'Likely cause: probe.log:2: ERROR: late'
done

# A finished run is overtaken while the follower waits for its reader, part way through the top log.
rm ./*.log
{ echo 'unit 7'; seq 100000; echo FAILED; } > run.log
{ "$PROGRAM" --idle 60s run.log || echo "exit $?"; } | {
  head -n 10 > /dev/null
  unit_8 emptied
  cat > out
}
expect_count 0 'unit 8'
expect_count 1 'run.log has been reused by the next run'
expect_count 1 'exit 1'

# The same part way through a step's log, in a run that's followed live. Its end line comes before
# the follower is held up, or after, or never.
for end in seen unseen never; do
  for how in emptied replaced; do
    rm -f ./*.log out
    { "$PROGRAM" --idle 60s run.log || echo "exit $?"; } | {
      head -n 1 > /dev/null
      printf 'unit 7\nlogging to flash.log\n' > top
      [ $end != seen ] || echo FAILED >> top
      { seq 20000; printf 'ERROR: no bootloader\nFAILED\n'; } > flash.log
      mv top run.log
      head -n 10 > /dev/null
      sleep 0.3
      [ $end != unseen ] || echo FAILED >> run.log
      unit_8 $how
      cat > out
    }
    expect_count 0 'unit 8'
    case $end-$how in
      seen-* | unseen-replaced) expect_count 1 'exit 1' ;;
      *) expect_count 1 'exit 3' ;;
    esac
  done
done

# Emptying a large log takes a while, and until it's done the log is empty but has its old time.
seq -f '%08g reading the arm, and all is as it should be' 200000 > readings
for how in emptied added_to emptied added_to; do
  rm ./*.log
  follow -q --grace 30s run.log
  await "doesn't exist yet"
  printf 'unit 7\nlogging to arm.log\n' > run.log
  dd if=readings of=arm.log bs=4096 status=none
  echo 'logging to elbow.log' >> arm.log
  echo 'ERROR: encoder stalled' > elbow.log
  echo FAILED >> arm.log
  sleep 0.05
  echo FAILED >> run.log
  await '✘ arm.log failed'
  await '✘ run.log failed'
  sleep 0.1
  begin_unit_8 $how
  echo 'logging to arm.log' >> run.log
  : > arm.log
  expect_exit 1
  expect_count 0 '#2'
  expect_count 1 'Likely cause: elbow.log:1: ERROR: encoder stalled'
done

# An empty log that nobody is emptying is still the run's own.
unit_7
echo 'logging to hung.log' >> run.log
await "hung.log doesn't exist yet"
kill -STOP "$follower"
: > hung.log
echo FAILED >> run.log
sleep 0.05
begin_unit_8 replaced
kill -CONT "$follower"
expect_exit 1
expect_count 1 '? hung.log never finished'
