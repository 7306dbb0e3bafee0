#!/bin/sh
# Checks that a client is really killed, and has no chance to save anything on its way out.
set -eu
. "$(dirname "$0")/helpers.sh"

# The first start stays until it's killed, and leaves last words if it's given a signal that it can
# catch, or sees its input end. A restart exits at once. The two clean trials have to end by
# themselves, or nothing would be disturbed.
cat > clinging.sh <<'END'
if [ -e "$STATE_DIR/started" ]; then
  echo '@screen unknown restarted'
  exit
fi

touch "$STATE_DIR/started"
for signal in HUP INT QUIT TERM USR1 USR2; do trap "echo $signal >> last-words" $signal; done
echo '@screen unknown'
echo 'pay 1'
if mkdir clean 2> /dev/null || mkdir clean-again 2> /dev/null; then
  read -r _
  exit
fi

while read -r _; do :; done
echo 'end of input' >> last-words
END

# The other trials that don't kill this client cut it off, which is no gentler.
expect_exit 2 "$PROGRAM" --client 'exec sh clinging.sh' --server 'exec examples/server.sh' \
  --patience 2s -v
[ ! -e last-words ] || fail "a client had time for last words: $(cat last-words)"
expect_text '15 trials: 7 passed, 0 failed, 8 inconclusive'
expect_text 'The client was cut off in 8 trials.'
expect_count out 'the client is KILLED' 5
expect_count out 'SCREEN unknown: restarted' 5
expect_count out 'kill came too late' 0

# Even on a busy machine, a pause after a line lets the kill land before the client's next act. This
# one saves its key only after it has sent it, so its restart pays again.
cat > late-saver.sh <<'END'
key=$(cat "$STATE_DIR/key" 2> /dev/null || echo $$)
echo "pay $key"
sleep 0.3
echo "$key" > "$STATE_DIR/key"
echo '@screen unknown'
END

expect_exit 1 "$PROGRAM" --client 'sh late-saver.sh' --server examples/server.sh
expect_text 'FAIL  kill-after:c1      2 charges'
