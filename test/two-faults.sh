#!/bin/sh
# Reruns trials that have two disturbances, with clients that retry and recover, and checks each whole
# report.
set -eu
. "$(dirname "$0")/common.sh"

cp support/once-per-key-server.sh server.sh

# A restarted client asks about its payment, and takes silence for a no.
write_client 0.2 <<'END'
key=k1
if [ -e "$STATE_DIR/begun" ]; then
  say "status k1"
  read -r -t 1 reply
  if [ "$reply" = "ok k1" ]; then say "@screen paid"; sleep 0.2; exit; fi
  key=k2
fi
: > "$STATE_DIR/begun"
say "pay $key"
if read -r -t 1; then say "@screen paid"; else say "@screen unknown"; fi
sleep 0.2
END

expect_report 1 --only kill-before:s1 --only kill-before:s1+lose:c2 <<'END'
pass  clean              1 charge, shows paid
pass  clean-again        1 charge, shows paid
pass  kill-before:s1     1 charge, shows paid; s1 dies with the client; client restarted
FAIL  kill-before:s1+lose:c2 2 charges, shows paid; s1 dies with the client; client restarted; c2 lost
    ! The customer was charged more than once.
    c1   client -> server: pay k1
         CHARGE: k1
    s1   server -> client: ok k1  [DIES WITH THE CLIENT]
         the client is KILLED
         the client is started again
    c2   client -> server: status k1  [LOST]
    c3   client -> server: pay k2
         CHARGE: k2
    s2   server -> client: ok k2
         SCREEN paid
         the client exits
         the server's input is closed
         the server exits

This was not a whole rehearsal.
4 trials: 3 passed, 1 failed, 0 inconclusive
END

# A message that's lost or held back doesn't overtake a delayed one.
write_client 0.2 <<'END'
shown=unknown
for _ in 1 2 3; do
  say "pay k"
  if read -r -t 1; then shown=paid; break; fi
done
say "@screen $shown"
sleep 0.2
END

expect_report 0 -v --only delay:c1+lose:c2 --only delay:c1+delay:c2 <<'END'
pass  clean              1 charge, shows paid
    c1   client -> server: pay k
         CHARGE: k
    s1   server -> client: ok k
         SCREEN paid
         the client exits
         the server's input is closed
         the server exits

pass  clean-again        1 charge, shows paid
    c1   client -> server: pay k
         CHARGE: k
    s1   server -> client: ok k
         SCREEN paid
         the client exits
         the server's input is closed
         the server exits

pass  delay:c1+lose:c2   1 charge, shows paid; c1 held back; c2 lost; c1 arrives late
    c1   client -> server: pay k  [HELD BACK]
    c2   client -> server: pay k  [LOST]
    c3   client -> server: pay k
    c1   client -> server: pay k  [ARRIVES LATE]
         CHARGE: k
    s1   server -> client: ok k
    s2   server -> client: ok k
         SCREEN paid
         the client exits
         the server's input is closed
         the server exits

pass  delay:c1+delay:c2  1 charge, shows paid; c1 held back; c2 held back; c1 arrives late; c2 arrives late
    c1   client -> server: pay k  [HELD BACK]
    c2   client -> server: pay k  [HELD BACK]
    c3   client -> server: pay k
    c1   client -> server: pay k  [ARRIVES LATE]
    c2   client -> server: pay k  [ARRIVES LATE]
         CHARGE: k
    s1   server -> client: ok k
    s2   server -> client: ok k
    s3   server -> client: ok k
         SCREEN paid
         the client exits
         the server's input is closed
         the server exits

This was not a whole rehearsal.
4 trials: 4 passed, 0 failed, 0 inconclusive
END

# A client gives up after one retry. A kill doesn't free its held request.
write_client 0.2 <<'END'
shown=failed
for _ in 1 2; do
  say "pay k"
  if read -r -t 1; then shown=paid; break; fi
done
say "@screen $shown"
sleep 0.2
END

expect_report 1 --only lose:s1+lose:s2 --only hold:c1+delay:c2 --only hold:c1+kill-after:c2 -v <<'END'
pass  clean              1 charge, shows paid
    c1   client -> server: pay k
         CHARGE: k
    s1   server -> client: ok k
         SCREEN paid
         the client exits
         the server's input is closed
         the server exits

pass  clean-again        1 charge, shows paid
    c1   client -> server: pay k
         CHARGE: k
    s1   server -> client: ok k
         SCREEN paid
         the client exits
         the server's input is closed
         the server exits

FAIL  lose:s1+lose:s2    1 charge, shows failed; s1 lost; s2 lost
    ! The customer was told that the payment failed, but was charged.
    c1   client -> server: pay k
         CHARGE: k
    s1   server -> client: ok k  [LOST]
    c2   client -> server: pay k
    s2   server -> client: ok k  [LOST]
         SCREEN failed
         the client exits
         the server's input is closed
         the server exits

FAIL  hold:c1+delay:c2   1 charge, shows failed; c1 held back; c2 held back; c1 arrives late; c2 arrives late; s1 unheard; s2 unheard
    ! The customer was told that the payment failed, but was charged.
    c1   client -> server: pay k  [HELD BACK]
    c2   client -> server: pay k  [HELD BACK]
         SCREEN failed
         the client exits
    c1   client -> server: pay k  [ARRIVES LATE]
    c2   client -> server: pay k  [ARRIVES LATE]
         the server's input is closed
         CHARGE: k
    s1   server -> client: ok k  [UNHEARD]
    s2   server -> client: ok k  [UNHEARD]
         the server exits

pass  hold:c1+kill-after:c2 1 charge, shows paid; c1 held back; client restarted; c1 arrives late; s3 unheard
    c1   client -> server: pay k  [HELD BACK]
    c2   client -> server: pay k
         the client is KILLED
         the client is started again
         CHARGE: k
    s1   server -> client: ok k
    c3   client -> server: pay k
    s2   server -> client: ok k
         SCREEN paid
         the client exits
    c1   client -> server: pay k  [ARRIVES LATE]
         the server's input is closed
    s3   server -> client: ok k  [UNHEARD]
         the server exits

This was not a whole rehearsal.
5 trials: 3 passed, 2 failed, 0 inconclusive
END

# All three starts share one $STATE_DIR, and the third tells a lie.
write_client 0.2 <<'END'
echo >> "$STATE_DIR/starts"
if [ "$(wc -l < "$STATE_DIR/starts")" -gt 2 ]; then say "@screen failed"; sleep 0.2; exit; fi
say "pay k"
if read -r -t 1; then say "@screen paid"; else say "@screen unknown"; fi
sleep 0.2
END

expect_report 1 --only kill-after:c1+kill-after:c2 --only kill-after:c1 <<'END'
pass  clean              1 charge, shows paid
pass  clean-again        1 charge, shows paid
FAIL  kill-after:c1+kill-after:c2 1 charge, shows failed; client restarted; client restarted
    ! The customer was told that the payment failed, but was charged.
    c1   client -> server: pay k
         the client is KILLED
         the client is started again
         CHARGE: k
    s1   server -> client: ok k
    c2   client -> server: pay k
         the client is KILLED
         the client is started again
    s2   server -> client: ok k
         SCREEN failed
         the client exits
         the server's input is closed
         the server exits

pass  kill-after:c1      1 charge, shows paid; client restarted
This was not a whole rehearsal.
4 trials: 3 passed, 1 failed, 0 inconclusive
END

# The second step never comes.
write_client 0.2 <<'END'
shown=unknown
for _ in 1 2; do
  say "pay k"
  if read -r -t 1; then shown=paid; break; fi
done
say "@screen $shown"
sleep 0.2
END

expect_report 2 --faults 2 --only lose:c1+lose:c3 <<'END'
pass  clean              1 charge, shows paid
pass  clean-again        1 charge, shows paid
????  lose:c1+lose:c3    1 charge, shows paid; c1 lost
    ! The conversation never reached the step that this trial disturbs.
    c1   client -> server: pay k  [LOST]
    c2   client -> server: pay k
         CHARGE: k
    s1   server -> client: ok k
         SCREEN paid
         the client exits
         the server's input is closed
         the server exits

This was not a whole rehearsal.
3 trials: 2 passed, 0 failed, 1 inconclusive
END
