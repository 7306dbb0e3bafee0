#!/bin/sh
# Rehearses the programs in examples/ with the built rig, $PROGRAM.
set -eu
. "$(dirname "$0")/helpers.sh"

expect_exit 0 "$PROGRAM" --client "$examples/careful-client.sh" --server "$examples/server.sh"
expect_text 'SCREEN paid: Thank you'

expect_exit 1 "$PROGRAM" --client 'echo @screen paid' --server "$examples/server.sh"
