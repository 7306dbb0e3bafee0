#!/bin/sh
# Gives the rig programs that flood it, never stop, or send large and binary messages.
set -eu
. "$(dirname "$0")/common.sh"

for flood in 'yes pay' 'yes log >&2' 'cat /dev/zero'; do
  expect_exit 2 "$PROGRAM" --client "$flood" --server cat
  expect_text 'more than --max-output allows'
done

# Neither program can be stopped by anything but SIGKILL.
stubborn='trap "" TERM INT HUP; while :; do echo again; sleep 0.1; done'
expect_exit 2 "$PROGRAM" --client "$stubborn" --server "$stubborn" --limit 1s --patience 2s
expect_text 'the client is stopped, as its time is up'
expect_text 'the server is stopped, as its time is up'

# A server that dies on its way out may have had a charge to report.
expect_exit 2 "$PROGRAM" --client 'echo pay; echo @screen unknown' \
  --server 'cat > /dev/null; kill -KILL $$'
expect_text 'the server dies of signal 9'

# This is much more than a pipe holds, and the server starts late. It charges only for an exact
# copy, so only the trial that loses the message makes the client a liar.
{ printf 'pay '; head -c 900000 /dev/urandom | tr -d '\n'; printf '\r\n'; } > message
expect_exit 1 "$PROGRAM" --client 'cat message; echo @screen paid' \
  --server 'sleep 0.2; head -n 1 | cmp -s - message && echo @charge; cat > /dev/null' \
  --max-output 2000000
expect_failures lose:c1
