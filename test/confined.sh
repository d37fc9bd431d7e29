#!/bin/sh
# Tries to lead the follower out of its folder, with links that keep changing as it looks.
set -e
. "$(dirname "$0")/helpers.sh"

mkdir -p run/real secret
follow run/top.log
await "doesn't exist yet"
echo starting > run/top.log
await starting

echo 'the password' > secret/a.log
echo 'harmless' > run/real/a.log
ln -s ../secret run/link
ln -s ../secret/a.log run/file.log
mkfifo run/pipe.log
echo "log: ../secret/a.log $PWD/secret/a.log link/a.log file.log pipe.log" >> run/top.log
await "pipe.log isn't a regular file"
expect_count 4 'is outside the allowed folders'

echo 'log: swapped/a.log' >> run/top.log
for _ in $(seq 300); do
  mv -T run/real run/swapped
  echo 'harmless' > run/swapped/a.log
  mv -T run/swapped run/real
  mv -T run/link run/swapped
  mv -T run/swapped run/link
done

echo PASSED >> run/top.log
expect_exit 0
expect_count 0 'the password'
