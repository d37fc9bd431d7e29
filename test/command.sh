#!/bin/sh
# Runs real commands: what they're given, how they end, and how they're stopped.
set -e
. "$(dirname "$0")/helpers.sh"

is_running() { kill -0 "$(cat "$1")" 2> /dev/null; }

# A rig with no end lines, run twice in one folder.
cat > rig.sh << 'END'
exec > run.log
step() { echo "logging to $1.log"; ("$1") > "$1.log"; code=$?; echo "$1 exited with $code"; return $code; }
calib() { echo "reprojection error: 0.21 px"; }
cam() { step calib; }
arm() { echo homing; echo "joint 3 at $unit, wanted 90"; return 4; }
unit=$1
echo "unit $unit"
step cam && step arm || exit 1
END
for unit in 41 42; do
  follow --exited "$exited" run.log -- sh rig.sh $unit
  expect_exit 1
  expect_count 1 "Likely cause: arm.log:2: joint 3 at $unit, wanted 90"
  expect_count 1 'calib.log: reprojection error'
done
expect_count 0 41

# It keeps the input and the variables, and what it prints goes to standard error.
echo typed | STET_RIG=7 "$PROGRAM" top -- sh -c 'read -r a; echo "$a $STET_RIG [$1]" > top; echo hi' sh '' \
  > out 2> errors
expect_count 1 'top: typed 7 []'
expect_count 0 hi
[ "$(cat errors)" = hi ] || fail "its output is missing"

follow killed.log -- sh -c 'echo PASSED > killed.log; kill -KILL $$'
expect_exit 1
expect_count 1 'Likely cause: killed.log failed (signal 9)'

# What it leaves running may write the last line, and isn't stopped.
follow late.log -- sh -c '(sleep 0.2; echo FAILED > late.log; exec sleep 30) & echo $! > pid'
expect_exit 1
is_running pid || fail "a process was stopped"
kill "$(cat pid)"

# It runs to its end, though the account's reader has gone.
"$PROGRAM" piped.log -- sh -c 'for n in 1 2 3; do echo $n; sleep 0.2; done > piped.log; : > ended' |
  head -n 1 > out
[ -e ended ] || fail "the command was cut short"

# TERM reaches a process in another session, whose parent ignores it. KILL comes 5 seconds later.
cat > stubborn.sh << 'END'
setsid sh -c 'trap ": > told; exit" TERM; sleep 60 & wait' &
trap '' TERM
echo $$ > parent
sleep 60 &
echo $! > child
(sleep 60 & echo $! > orphan)
echo waiting > idle.log
wait
END
began=$(date +%s)
follow --idle 1s idle.log -- sh stubborn.sh
expect_exit 3
took=$(($(date +%s) - began))
[ "$took" -ge 6 ] && [ "$took" -lt 30 ] || fail "it took $took seconds"
expect_count 1 'Stopped at: idle.log:1: waiting'
[ -e told ] || fail "TERM didn't reach a grandchild"
for name in parent child orphan; do
  if is_running $name; then fail "the $name is left"; fi
done

# A command that's stopped doesn't pass, whatever it exits with.
follow told.log -- sh -c 'trap "echo PASSED >> told.log; exit 0" TERM; echo homing > told.log; sleep 60'
await homing
kill -TERM "$follower"
expect_exit 143
expect_count 1 'Gave up before the run had ended.'
