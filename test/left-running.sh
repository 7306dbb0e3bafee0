#!/bin/sh
# Checks what becomes of the helpers that a program leaves running when it exits.
set -eu
. "$(dirname "$0")/common.sh"

# This server charges through a worker, which it doesn't wait for.
cat > server.sh <<'END'
while read -r verb key; do
  (sleep 0.1; echo "@charge $key"; echo "ok $key") &
done
END

write_client 0.05 <<'END'
say "pay k1"
if read -r -t 1; then say "@screen paid"; else say "@screen failed"; fi
END

expect_report 1 --only hold:c1 <<'END'
pass  clean              1 charge, shows paid
pass  clean-again        1 charge, shows paid
FAIL  hold:c1            1 charge, shows failed; c1 held back; c1 arrives late; s1 unheard
    ! The customer was told that the payment failed, but was charged.
    c1   client -> server: pay k1  [HELD BACK]
         SCREEN failed
         the client exits
    c1   client -> server: pay k1  [ARRIVES LATE]
         the server's input is closed
         CHARGE: k1
    s1   server -> client: ok k1  [UNHEARD]
         the server exits

This was not a whole rehearsal.
3 trials: 2 passed, 1 failed, 0 inconclusive
END

cp support/once-per-key-server.sh server.sh

# This client prints through a slow logger.
cat > client.sh <<'END'
exec > >(while read -r line; do sleep 0.1; echo "$line"; done)
echo "@screen unknown Paying..."
echo "pay k1"
if read -r -t 1; then echo "@screen paid"; else echo "@screen failed"; fi
END

expect_report 1 --only lose:s1 <<'END'
pass  clean              1 charge, shows paid
pass  clean-again        1 charge, shows paid
FAIL  lose:s1            1 charge, shows failed; s1 lost
    ! The customer was told that the payment failed, but was charged.
         SCREEN unknown: Paying...
    c1   client -> server: pay k1
         CHARGE: k1
    s1   server -> client: ok k1  [LOST]
         SCREEN failed
         the client exits
         the server's input is closed
         the server exits

This was not a whole rehearsal.
3 trials: 2 passed, 1 failed, 0 inconclusive
END

# These helpers would speak up for a killed client, if they were given half a second.
cat > helper.sh <<'END'
while kill -0 "$1" 2> /dev/null; do sleep 0.01; done
[ -e "$STATE_DIR/done.$1" ] || { sleep 0.3; echo "@screen failed"; }
END

write_client 0.05 <<'END'
setsid bash helper.sh $$ &
bash helper.sh $$ &
say "pay k1"
if read -r -t 1; then say "@screen paid"; else say "@screen unknown"; fi
: > "$STATE_DIR/done.$$"
END

expect_report 0 --only kill-before:c1 <<'END'
pass  clean              1 charge, shows paid
pass  clean-again        1 charge, shows paid
pass  kill-before:c1     1 charge, shows paid; c1 dies with the client; client restarted
This was not a whole rehearsal.
3 trials: 3 passed, 0 failed, 0 inconclusive
END

# This client is only a launcher, so each kill finds just its helper, and isn't too late.
write_client 0.05 <<'END'
say "pay k1"
if read -r -t 1; then say "@screen paid"; else say "@screen unknown"; fi
END

mv client.sh app.sh
echo 'bash app.sh <&0 &' > client.sh
expect_report 0 --only kill-before:c1 --only kill-after:c1 <<'END'
pass  clean              1 charge, shows paid
pass  clean-again        1 charge, shows paid
pass  kill-before:c1     1 charge, shows paid; c1 dies with the client; client restarted
pass  kill-after:c1      1 charge, shows paid; client restarted
This was not a whole rehearsal.
4 trials: 4 passed, 0 failed, 0 inconclusive
END

# This helper's time runs out partway through a second request, which isn't passed on.
write_client 0.05 <<'END'
say "pay k1"
if read -r -t 1; then say "@screen paid"; else say "@screen unknown"; fi
(sleep 0.15; printf "pay k2"; sleep 5; echo) &
END

expect_report 0 --only lose:c1 -v <<'END'
pass  clean              1 charge, shows paid
    c1   client -> server: pay k1
         CHARGE: k1
    s1   server -> client: ok k1
         SCREEN paid
         the client's line is cut short: pay k2
         the client exits
         the server's input is closed
         the server exits

pass  clean-again        1 charge, shows paid
    c1   client -> server: pay k1
         CHARGE: k1
    s1   server -> client: ok k1
         SCREEN paid
         the client's line is cut short: pay k2
         the client exits
         the server's input is closed
         the server exits

pass  lose:c1            0 charges, shows unknown; c1 lost
    c1   client -> server: pay k1  [LOST]
         SCREEN unknown
         the client's line is cut short: pay k2
         the client exits
         the server's input is closed
         the server exits

This was not a whole rehearsal.
3 trials: 3 passed, 0 failed, 0 inconclusive
END

# But the same words are passed on if they're the client's own last line.
write_client 0.05 <<'END'
sleep 5 &
say "pay k1"
if read -r -t 1; then say "@screen paid"; else say "@screen unknown"; fi
printf "pay k2"
sleep 0.3
END

expect_report 1 --only lose:c2 <<'END'
FAIL  clean              2 charges, shows paid; s2 unheard
    ! The customer was charged more than once.
    c1   client -> server: pay k1
         CHARGE: k1
    s1   server -> client: ok k1
         SCREEN paid
    c2   client -> server: pay k2
         the client exits
         the server's input is closed
         CHARGE: k2
    s2   server -> client: ok k2  [UNHEARD]
         the server exits

FAIL  clean-again        2 charges, shows paid; s2 unheard
    ! The customer was charged more than once.
    c1   client -> server: pay k1
         CHARGE: k1
    s1   server -> client: ok k1
         SCREEN paid
    c2   client -> server: pay k2
         the client exits
         the server's input is closed
         CHARGE: k2
    s2   server -> client: ok k2  [UNHEARD]
         the server exits

pass  lose:c2            1 charge, shows paid; c2 lost
This was not a whole rehearsal.
3 trials: 1 passed, 2 failed, 0 inconclusive
END

# Each program leaves a helper that's too slow to be heard.
cat > server.sh <<'END'
. support/once-per-key-server.sh
(sleep 2; echo "@charge late") &
END

write_client 0.05 <<'END'
say "pay k1"
if read -r -t 1; then say "@screen paid"; else say "@screen unknown"; fi
(sleep 2; echo "@screen failed") &
END

expect_report 0 --only lose:s1 <<'END'
pass  clean              1 charge, shows paid
pass  clean-again        1 charge, shows paid
pass  lose:s1            1 charge, shows unknown; s1 lost
This was not a whole rehearsal.
3 trials: 3 passed, 0 failed, 0 inconclusive
END

# However a program starts its helper and however it ends, the record is the same as if it had
# printed the helper's lines itself.
echo 'sleep 0.1; echo pay k1; printf "@screen failed"' > client-lines.sh
echo 'sleep 0.1; echo @charge k1; printf "@charge k2"' > server-lines.sh

# Takes a way to run `sh $lines`, and a way to end.
rehearse_with() {
  expect_exit 1 save_report "$PROGRAM" --only lose:c1 \
    --client "export lines=client-lines.sh; $1 $2" \
    --server "export lines=server-lines.sh; cat > /dev/null; $1 $2"
}

for ending in 'exit 0' 'exit 3' 'kill -TERM $$' 'kill -KILL $$'; do
  rehearse_with 'sh $lines;' "$ending"
  expect_count report '^FAIL  clean              2 charges, shows failed' 1
  mv report expected
  for helper in \
    '(sh $lines; exit 7) &' \
    'sh $lines | cat &' \
    'setsid -f sh $lines;' \
    '(sleep 0.05; setsid sh $lines &) &' \
    'sleep 60 & sh $lines &'
  do
    rehearse_with "$helper" "$ending"
    diff expected report || fail "the record changed with '$helper $ending'"
  done
done

# A program that leaves nothing behind isn't waited for, or these 40 trials would take 20 seconds.
expect_exit 0 timeout 15 "$PROGRAM" --client 'echo pay; echo @screen unknown' \
  --server 'cat > /dev/null' $(for _ in $(seq 38); do echo --only lose:c1; done)
