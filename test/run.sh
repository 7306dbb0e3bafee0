#!/bin/sh
# Rehearses the programs in examples/ with the built rig, $PROGRAM.
set -eu
. "$(dirname "$0")/common.sh"

expect_exit 0 "$PROGRAM" --client examples/careful-client.sh --server examples/server.sh
expect_text '15 trials: 15 passed'

expect_exit 1 "$PROGRAM" --client examples/hasty-client.sh --server examples/server.sh
expect_failures delay:c1 hold:c1 kill-after:c1 lose:s1 delay:s1 hold:s1 kill-before:s1 \
  kill-after:s1 kill-after:screen1
expect_text 'told that the payment failed, but was charged'

# It takes two disturbances to make this one lie.
expect_exit 0 "$PROGRAM" --client examples/impatient-client.sh --server examples/server.sh
expect_text '15 trials: 15 passed'
expect_exit 1 "$PROGRAM" --client examples/impatient-client.sh --server examples/server.sh \
  --only lose:s1+lose:s2
expect_failures lose:s1+lose:s2

# This one only lies on a phone that has paid before.
expect_exit 0 "$PROGRAM" --client examples/receipt-client.sh --server examples/server.sh
expect_text '15 trials: 15 passed'
cp -a examples/used-phone .
expect_exit 1 "$PROGRAM" --client examples/receipt-client.sh --server examples/server.sh \
  --client-state used-phone
expect_failures kill-before:c1

# A server that ignores the key charges for each copy and each retry.
forgetful='while read -r _ key; do echo @charge; echo "ok $key"; done'
expect_exit 1 "$PROGRAM" --client examples/careful-client.sh --server "$forgetful"
expect_failures double:c1 delay:c1 hold:c1 kill-after:c1 lose:s1 delay:s1 hold:s1 kill-before:s1 \
  kill-after:s1 kill-after:screen1
expect_text 'charged more than once'

expect_exit 2 "$PROGRAM" --client ./missing --server examples/server.sh
expect_text 'the client exits with code 127'

# A client may change its folder, even if the rig's TMPDIR is a relative path.
mkdir scratch
expect_exit 0 env TMPDIR=scratch "$PROGRAM" --client 'cd examples && ./careful-client.sh' \
  --server examples/server.sh
expect_text '15 trials: 15 passed'
