#!/bin/sh
# A pretend test run that writes its logs in the folder $1. Flashing passes at the second attempt,
# and then a motor fails, three logs down.
set -eu
mkdir -p "$1"
cd "$1"
folder=$PWD

say() { echo "$*"; sleep 0.2; }

# step LOG COMMAND...: announces LOG, runs the command into it, and ends it with the result.
step() (
  log=$folder/$1
  shift
  say "logging to $log"
  mkdir -p "$(dirname "$log")"
  if "$@" > "$log" 2>&1; then echo PASSED >> "$log"; else echo FAILED >> "$log"; exit 1; fi
)

flash() {
  say "connecting to the controller"
  if [ "$1" = 1 ]; then say "ERROR: no answer on /dev/ttyUSB0"; return 1; fi
  say "wrote 48 KB"
}

camera() { say "focusing"; say "found the target"; }
elbow() { say "homing"; say "moving to 90 degrees"; say "ERROR: encoder 3 stalled at 41"; return 1; }
arm() { say "powering the arm"; step arm/joints/elbow.log elbow; }

run() {
  say "test run for unit 7"
  step flash.log flash 1 || step flash.log flash 2 || return 1
  step camera.log camera &
  step arm/arm.log arm && result=0 || result=1
  wait
  return $result
}

if run > run.log; then echo PASSED >> run.log; else echo FAILED >> run.log; fi
