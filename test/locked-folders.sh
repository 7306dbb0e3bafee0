#!/bin/sh
# Checks that a trial's folder is removed whatever permissions its programs set.
set -eu
. "$(dirname "$0")/common.sh"
keep_trials_in_scratch

# Without its capabilities, root has to obey permissions like any other user.
obediently() {
  if [ "$(id -u)" = 0 ]; then setpriv --bounding-set=-all "$@"; else "$@"; fi
}

mkdir -m 555 probe
if ! obediently sh -c '! touch probe/file' 2> /dev/null; then
  echo "file permissions can't be enforced here" > "$SKIP_FILE"
  exit
fi

lock='mkdir -p $STATE_DIR/c; touch $STATE_DIR/c/f; chmod 555 $STATE_DIR/c'
expect_exit 0 obediently "$PROGRAM" --client "$lock; examples/careful-client.sh" \
  --server examples/server.sh
expect_text '15 trials: 15 passed'
expect_nothing_left "$lock"

mkdir -p outside/inner saved
touch outside/inner/file saved/token
chmod 400 outside/inner/file
chmod 500 outside/inner outside
trap 'chmod -R u+rwx outside' EXIT
describe_outside() { find outside -printf '%p %m %T@\n'; }
describe_outside > expected

# Gives one mode to everything in a program's state, and to the trial's own folder.
cat > lock.sh <<'END'
outside=$PWD/outside
cd "$STATE_DIR"
mkdir -p a/b/c "$(printf 'caf\351')/d"
touch file a/b/c/file
mkfifo a/pipe
ln -s "$outside" a/link
ln "$outside/inner/file" a/b/hard-link
cd /
find "$STATE_DIR" -depth ! -type l ! -name hard-link -exec chmod "$1" {} +
chmod "$1" "${STATE_DIR%/*}"
END

# Takes the exit code, what the client does, what the server does, and any more options.
expect_cleared_up() {
  expect_exit "$1" obediently sh support/with-rig-pid.sh "$PROGRAM" --only double:c1 \
    --client "set -e; $2; echo pay; read -r _; echo @screen unknown" \
    --server "set -e; read -r _; $3; echo ok; cat > /dev/null" ${4-}
  expect_nothing_left "$*"
  describe_outside | diff expected - || fail "clearing up changed something outside, after: $*"
}

for options in '' '--client-state saved'; do
  for mode in 000 100 200 300 400 500 600 1555; do
    lock="sh -e lock.sh $mode"
    expect_cleared_up 0 "$lock" true "$options"
    expect_cleared_up 0 true "$lock" "$options"
    expect_cleared_up 143 "$lock; kill -TERM \$RIG; sleep 60" true "$options"
    expect_cleared_up 143 true "$lock; kill -TERM \$RIG; sleep 60" "$options"
    expect_cleared_up 2 "$lock; yes >&2" true "$options --max-output 100"
  done

  # A program may put a link in place of a folder that the rig made.
  for folder in '"$STATE_DIR"' '"${STATE_DIR%/*}"'; do
    expect_cleared_up 0 "rm -r $folder; ln -s \"\$PWD/outside\" $folder" true "$options"
  done
done

# These folders go deeper than a path can name.
cat > dig.sh <<'END'
cd "$STATE_DIR"
name=$(printf '%050d' 0)
for _ in $(seq 150); do mkdir $name; chmod 500 .; cd $name; done
END

expect_cleared_up 0 'bash -e dig.sh' true

# A folder that has been moved out of the trial is no longer the rig's to unlock.
keep='mkdir -m 500 "$STATE_DIR/c"; mv "$STATE_DIR" kept.$$'
expect_cleared_up 0 "$keep" true '--client-state saved'
[ "$(stat -c %a kept.*/c | uniq)" = 500 ] || fail 'a folder outside the trial was unlocked'
