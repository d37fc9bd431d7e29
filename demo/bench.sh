#!/bin/sh
# A pretend test run that writes its logs in the folder $1, and never says PASSED or FAILED. Each
# parent logs its steps' exit statuses. The camera passes, though it speaks of an error, and the arm
# fails, though it doesn't.
mkdir -p "$1" && cd "$1" || exit

say() { echo "$*"; sleep 0.2; }

# step NAME: announces NAME.log, runs the function NAME into it, and reports how that exited.
step() {
  say "logging to $1.log"
  ("$1") > "$1.log" 2>&1
  code=$?
  echo "$1 exited with $code"
  return $code
}

calib() { say "reprojection error: 0.21 px"; }
cam() { step calib; }
arm() { say "homing"; say "joint 3 at 41, wanted 90"; return 4; }

exec > run.log
step cam && step arm || exit 1
