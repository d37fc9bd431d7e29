# Shared by the scripts here. Each starts in an empty folder, with the built program in $PROGRAM.

writing=$(dirname "$0")/writing.sh
. "$writing"

exited='{step} exited with {code}'

follower=
trap '[ -z "$follower" ] || kill "$follower" 2> /dev/null || true' EXIT

fail() { echo "$*"; tail -n 40 out; exit 1; }

# Starts the follower, which stops by itself if the script doesn't get as far as ending the run.
follow() {
  : > out
  "$PROGRAM" --idle 60s "$@" > out 2>&1 &
  follower=$!
}

# The same, with a limit of 64 open files.
follow_limited() {
  : > out
  (ulimit -n 64; exec "$PROGRAM" --idle 60s "$@" > out 2>&1) &
  follower=$!
}

# Waits until the follower has shown this text.
await() {
  tries=0
  until grep -qF -- "$1" out; do
    tries=$((tries + 1))
    [ "$tries" -lt 1500 ] || fail "never shown: $1"
    sleep 0.02
  done
}

expect_exit() {
  code=0
  wait "$follower" || code=$?
  follower=
  [ "$code" = "$1" ] || fail "expected exit code $1, but got $code"
}

# expect_count N TEXT: that many lines of the output have the text.
expect_count() {
  count=$(grep -cF -- "$2" out || true)
  [ "$count" = "$1" ] || fail "expected $1 lines with '$2', but got $count"
}
