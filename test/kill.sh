#!/bin/sh
# Checks that a client is really killed, and has no chance to save anything on its way out.
set -eu
. "$(dirname "$0")/common.sh"

# The first start stays until it's killed, and leaves last words if it's given a signal that it can
# catch, or sees its input end. A restart exits at once. The two clean trials have to end by
# themselves, or nothing would be disturbed.
cat > clinging.sh <<'END'
if [ -e "$STATE_DIR/started" ]; then
  echo '@screen unknown restarted'
  exit
fi

touch "$STATE_DIR/started"
for signal in HUP INT QUIT TERM USR1 USR2; do trap "echo $signal >> last-words" $signal; done
echo '@screen unknown'
echo 'pay 1'
if mkdir clean 2> /dev/null || mkdir clean-again 2> /dev/null; then
  read -r _
  exit
fi

while read -r _; do :; done
echo 'end of input' >> last-words
END

# The other trials that don't kill this client cut it off, which is no gentler.
expect_exit 2 "$PROGRAM" --client 'exec sh clinging.sh' --server 'exec examples/server.sh' \
  --patience 2s -v
[ ! -e last-words ] || fail "a client had time for last words: $(cat last-words)"
expect_text '15 trials: 7 passed, 0 failed, 8 inconclusive'
expect_text 'The client was cut off in 8 trials.'
expect_count out 'the client is KILLED' 5
expect_count out 'SCREEN unknown: restarted' 5
expect_count out 'kill came too late' 0

# Even on a busy machine, a pause after a line lets the kill land before the client's next act. This
# one saves its key only after it has sent it, so its restart pays again.
cat > late-saver.sh <<'END'
key=$(cat "$STATE_DIR/key" 2> /dev/null || echo $$)
echo "pay $key"
sleep 0.3
echo "$key" > "$STATE_DIR/key"
echo '@screen unknown'
END

expect_exit 1 "$PROGRAM" --client 'sh late-saver.sh' --server examples/server.sh
expect_text 'FAIL  kill-after:c1      2 charges'

# The pause works behind a pipe too. The rig can't see it, so it warns, but not in the report.
cp support/once-per-key-server.sh server.sh

write_client 0.2 <<'END'
cd "$STATE_DIR"
if [ -e key ]; then read -r key < key; elif [ -e begun ]; then key=k2; else key=k1; fi
: > begun
say "pay $key"
sleep 0.3
echo "$key" > key
if read -r -t 1; then say "@screen paid"; else say "@screen unknown"; fi
END

expect_exit 1 save_report "$PROGRAM" --client 'bash client.sh | tee -a client.log' \
  --server 'bash server.sh' --only kill-after:c1
diff - report <<'END'
pass  clean              1 charge, shows paid
pass  clean-again        1 charge, shows paid
FAIL  kill-after:c1      2 charges, shows paid; client restarted
    ! The customer was charged more than once.
    c1   client -> server: pay k1
         the client is KILLED
         the client is started again
         CHARGE: k1
    s1   server -> client: ok k1
    c2   client -> server: pay k2
         CHARGE: k2
    s2   server -> client: ok k2
         SCREEN paid
         the client exits
         the server's input is closed
         the server exits

This was not a whole rehearsal.
3 trials: 2 passed, 1 failed, 0 inconclusive
END

diff - out <<'END'
rehearse: a client behind a pipe or setsid outruns its kills, unless it pauses 20 ms after each line
END
