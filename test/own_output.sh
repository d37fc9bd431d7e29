#!/bin/sh
# The account goes to a log in the run's folder, which a step then names.
set -e
. "$(dirname "$0")/helpers.sh"

follow run.log
await "doesn't exist yet"
ln out account.log
echo 'archiving account.log' > run.log
await 'run.log: archiving account.log'
sleep 0.1
echo PASSED >> run.log
expect_exit 0
expect_count 0 'account.log: '
expect_count 1 "account.log is logtree's own output"
