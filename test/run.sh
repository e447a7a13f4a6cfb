#!/bin/sh
# Tests the exit codes of the built program, $PROGRAM, with no machines. It runs in an empty folder.
set -eu

# expect_exit CODE LOG: runs the worker with nothing on its console, so it shuts down at once.
expect_exit() {
  code=0
  "$PROGRAM" --log "$2" --pick-size 2 --bays 2 --load-size 4 --conveyor "127.0.0.1:$PORT" \
    --robot "127.0.0.1:$PORT" --wrapper "127.0.0.1:$PORT" < /dev/null > out 2> err || code=$?
  if [ "$code" != "$1" ]; then
    echo "$2: expected exit code $1, but got $code: $(cat err)"
    exit 1
  fi
}

expect_exit 0 moves
grep -q 'shutting down' out
expect_exit 0 moves
test "$(grep -c opened moves)" = 2

# A log that's named by a link is created where the link leads.
mkdir data
ln -s data/moves link
expect_exit 0 link
expect_exit 0 link
test -L link
test "$(grep -c opened data/moves)" = 2

echo milk > shopping
expect_exit 1 shopping
test "$(cat shopping)" = milk
expect_exit 1 missing/moves
