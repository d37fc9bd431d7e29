#!/bin/sh
# Starts --next in the middle of a run, on a real disk.
set -e
. "$(dirname "$0")/helpers.sh"

mkdir arm
for how in emptied replaced added_to; do
  for end in FAILED crashed; do
    for arm in started never_started; do
      rm -f run.log arm/arm.log
      printf 'unit 7\nlogging to arm/arm.log\n' > run.log
      echo 'homing unit 7' > arm/arm.log
      follow --next --grace 100ms run.log
      await 'skipping the run'
      echo 'ERROR: unit 7 stalled' >> arm/arm.log
      [ $end = crashed ] || echo FAILED | tee -a arm/arm.log >> run.log
      sleep 0.05

      reuse $how run.log
      printf 'unit 8\nlogging to arm/arm.log\n' >> run.log
      if [ $arm = started ]; then
        sleep 0.05  # With the same time as the top log, these lines could be unit 7's.
        reuse $how arm/arm.log
        printf 'homing unit 8\nPASSED\n' >> arm/arm.log
        await '✔ arm/arm.log passed'
        echo PASSED >> run.log
        expect_exit 0
        expect_count 1 'homing unit 8'
      else
        echo FAILED >> run.log
        expect_exit 1
        expect_count 1 'never written: arm/arm.log'
      fi

      expect_count 0 'unit 7'
    done
  done
done
