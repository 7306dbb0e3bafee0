#!/bin/sh
# Checks that no file or process outlives its trial, even when the rig is interrupted.
set -eu
. "$(dirname "$0")/common.sh"
keep_trials_in_scratch

# Each start leaves files, and a daemon that holds a lock and has left its process group. A start
# that gets the lock knows that the last daemon is dead.
cat > messy.sh <<'END'
flock -n "$1.lock" true || echo "a process of the $1 survived" >> problems
setsid flock "$1.lock" sleep 60 > /dev/null 2>&1 < /dev/null &
while flock -n "$1.lock" true; do sleep 0.01; done
if [ -z "$(ls -A "$STATE_DIR")" ]; then echo fresh; else echo used; fi >> "$1.starts"
touch "$STATE_DIR/litter"
[ "$TMPDIR" = "$STATE_DIR" ] || echo "the $1's TMPDIR is $TMPDIR" >> problems
mktemp > /dev/null
END
client='sh messy.sh client; echo @screen unknown; echo pay 1; read -r _'
server='sh messy.sh server; examples/server.sh'

expect_clean() {
  [ ! -e problems ] || fail "$(cat problems)"
  expect_nothing_left
  flock -n client.lock true && flock -n server.lock true || fail 'a process was left behind'
}

# Only the five restarted clients find anything saved. The two that lose a message are cut off.
expect_exit 2 "$PROGRAM" --client "$client" --server "$server" --patience 2s
expect_text '15 trials: 13 passed, 0 failed, 2 inconclusive'
expect_count out '^????  lose:.*client cut off$' 2
expect_count server.starts fresh 15
expect_count client.starts fresh 15
expect_count client.starts used 5
expect_clean

expect_exit 2 "$PROGRAM" --client 'sh messy.sh client; yes' --server "$server"
expect_text 'the trial is abandoned'
expect_clean

# Sends the rig a signal in the middle of a trial, and checks the code that it ends with.
interrupt() {
  rm -f ready

  # A job in the background would otherwise ignore SIGINT.
  env --default-signal "$PROGRAM" --client 'sh messy.sh client; touch ready; sleep 60' \
    --server "$server" --patience 1m > out 2>&1 &
  rig=$!
  for _ in $(seq 200); do [ -e ready ] || sleep 0.05; done
  kill -"$1" $rig
  code=0
  wait $rig || code=$?
  [ $code = "$2" ] || fail "expected the rig to end by SIG$1, but got $code"
}

for signal in 'HUP 129' 'INT 130' 'TERM 143'; do
  interrupt $signal
  expect_clean
done

# After SIGKILL the folder stays, but the processes still go.
interrupt KILL 137
flock -w 10 client.lock true && flock -w 10 server.lock true || fail 'a process outlived the rig'

# A server that keeps its ledger in the working folder would spoil every later trial.
leaky='while read -r _ key; do mkdir charged && echo @charge; echo "ok $key"; done'
expect_exit 1 "$PROGRAM" --client examples/careful-client.sh --server "$leaky"
expect_text 'Is state kept outside $STATE_DIR?'
expect_text '2 trials'
