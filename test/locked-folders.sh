#!/bin/sh
# Checks that a trial's folder is removed whatever permissions its programs set.
set -eu
. "$(dirname "$0")/helpers.sh"
mkdir scratch
export TMPDIR="$PWD/scratch"

# Without its capabilities, root has to obey permissions like any other user.
obediently() {
  if [ "$(id -u)" = 0 ]; then setpriv --bounding-set=-all "$@"; else "$@"; fi
}

mkdir -m 555 probe
if ! obediently sh -c '! touch probe/file' 2> /dev/null; then
  echo "file permissions can't be enforced here" > "$SKIP_FILE"
  exit
fi

expect_nothing_left() { [ -z "$(ls -A scratch)" ] || fail "files were left behind by: $1"; }

lock='mkdir -p $STATE_DIR/c; touch $STATE_DIR/c/f; chmod 555 $STATE_DIR/c'
expect_exit 0 obediently "$PROGRAM" --client "$lock; examples/careful-client.sh" \
  --server examples/server.sh
expect_text '15 trials: 15 passed'
expect_nothing_left "$lock"
