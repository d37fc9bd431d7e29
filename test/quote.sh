#!/bin/sh
# Quotes from large and odd files, on a real disk.
set -e
. "$(dirname "$0")/helpers.sh"

# The cause has thousands of places that a large file lacks, before one that it has.
mkdir large
seq 10000000 > large/t
echo "FAILED $(seq -f 't:%.0f' -s ' ' 10005000 -1 10000000)" > large/top.log
follow -q large/top.log
expect_exit 1
expect_count 1 'From t:'
expect_count 1 '│ →10000000  10000000'
expect_count 1 '│  9999998  9999998'

# A line of 50 MB counts once, and isn't printed whole.
mkdir long
{ head -c 50000000 /dev/zero | tr '\0' x; printf '\nsecond'; } > long/t
echo 'FAILED t:2' > long/top.log
follow -q long/top.log
expect_exit 1
expect_count 1 '│ →    2  second'
[ "$(wc -c < out)" -lt 70000 ] || fail 'the long line was printed whole'

# A pipe isn't waited for, and the account isn't quoted.
mkdir odd
mkfifo odd/pipe
echo home > odd/plan
ln out odd/account
follow odd/top.log
await "doesn't exist yet"
echo 'ERROR at pipe:1 account:1 ../long/t:2 plan:1' > odd/top.log
await 'ERROR at'

# A signal doesn't cut the quote short.
kill -TERM "$follower"
expect_exit 143
expect_count 1 'From '
expect_count 1 '│ →    1  home'
