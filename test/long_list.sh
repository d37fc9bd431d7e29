#!/bin/sh
# A line that lists thousands of logs has to cost about what those names would on a line each.
set -e
. "$(dirname "$0")/helpers.sh"

# The processor time of the commands that have ended, in hundredths of a second.
used() { awk '{ print $16 + $17 }' "/proc/$$/stat"; }

names() { seq -f 's%g.log' "$log_count"; }
on_a_line_each() { names | sed "s/^/$1 /"; }
on_one_line() { echo "$1" $(names); }

# make_logs TEXT: writes each step's log.
make_logs() { for name in $(names); do printf "$1" > "$name"; done; }

# compare RUN EXIT_CODE: RUN writes the run's logs, and lists the names with $list.
compare() {
  limit=
  for list in on_a_line_each on_one_line; do
    $1
    before=$(used)
    follow -q --grace 100ms --since 2000-01-01T00:00:00Z run.log
    expect_exit "$2"
    cost=$(($(used) - before))
    [ "$cost" -le "${limit:=$((cost * 2 + 50))}" ] || fail "$1 took ${cost}0 ms, and may take ${limit}0"
  done
}

archived_but_missing() { { $list archiving; echo PASSED; } > run.log; }
run_then_packed() { { on_a_line_each 'logging to'; $list '+ tar czf logs.tgz'; echo PASSED; } > run.log; }

log_count=5000
compare archived_but_missing 0
expect_count 5000 "doesn't exist yet"

make_logs 'working\nPASSED\n'
compare run_then_packed 0
expect_count 5001 '✔'

# Each thing that's done for a mention, with a whole list on its line: announcing, retrying, keeping
# a failed step for the trace, and reading ahead from part way through a log.
announced() { { $list 'logging to'; echo FAILED; } > run.log; }
repeated() { { $list 'logging to'; $list 'logging to'; echo FAILED; } > run.log; }
retried() { { $list 'logging to'; $list retrying; echo FAILED; } > run.log; }
foretold() { { $list see; $list 'logging to'; echo FAILED; } > run.log; }
in_a_long_step() {
  { $list 'logging to'; seq 50000; echo 'see s1.log, and then see notes.log'; echo FAILED; } > arm.log
  echo noted > notes.log
  printf 'logging to arm.log\nFAILED\n' > run.log
}

make_logs 'ERROR: stalled\nFAILED\n'
for run in announced repeated retried foretold in_a_long_step; do
  compare $run 1
  expect_count 1 'Likely cause: s1.log:1: ERROR: stalled'
done

# These come in several pieces.
rm ./*.log
log_count=30000
compare archived_but_missing 0
