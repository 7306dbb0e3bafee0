#!/bin/sh
# Starts real clients from a saved folder, and checks each whole report. Each case makes its own folder.
set -eu
. "$(dirname "$0")/common.sh"

# This server spoils any trial in which it doesn't start empty.
cat > server.sh <<'END'
[ -z "$(ls -A "$STATE_DIR")" ] || exit 1
. support/once-per-key-server.sh
END

# The client is signed in for every trial.
mkdir signed-in
echo ann > signed-in/token
write_client 0.2 <<'END'
read -r token < "$STATE_DIR/token" || { say "@screen failed Please sign in"; exit; }
say "pay $token"
if read -r -t 1; then say "@screen paid"; else say "@screen unknown"; fi
sleep 0.2
END

expect_report 0 --client-state signed-in <<'END'
pass  clean              1 charge, shows paid
pass  clean-again        1 charge, shows paid
pass  lose:c1            0 charges, shows unknown; c1 lost
pass  double:c1          1 charge, shows paid; c1 doubled
pass  delay:c1           1 charge, shows unknown; c1 held back; c1 arrives late; s1 unheard
pass  hold:c1            1 charge, shows unknown; c1 held back; c1 arrives late; s1 unheard
pass  kill-before:c1     1 charge, shows paid; c1 dies with the client; client restarted
pass  kill-after:c1      1 charge, shows paid; client restarted
pass  lose:s1            1 charge, shows unknown; s1 lost
pass  double:s1          1 charge, shows paid; s1 doubled
pass  delay:s1           1 charge, shows unknown; s1 held back; s1 unheard
pass  hold:s1            1 charge, shows unknown; s1 held back; s1 unheard
pass  kill-before:s1     1 charge, shows paid; s1 dies with the client; client restarted
pass  kill-after:s1      1 charge, shows paid; client restarted
pass  kill-after:screen1 1 charge, shows paid; client restarted
15 trials: 15 passed, 0 failed, 0 inconclusive
END

# After a kill, this client takes last week's receipt for today's.
mkdir used
echo 'ok k0' > used/receipt
write_client 0.2 <<'END'
cd "$STATE_DIR"
if [ -e begun ] && [ -e receipt ]; then say "@screen paid"; sleep 0.2; exit; fi
: > begun
say "pay k1"
if read -r -t 1 reply; then echo "$reply" > receipt; say "@screen paid"; else say "@screen unknown"; fi
sleep 0.2
END

expect_report 1 --client-state used --only kill-before:c1 <<'END'
pass  clean              1 charge, shows paid
pass  clean-again        1 charge, shows paid
FAIL  kill-before:c1     0 charges, shows paid; c1 dies with the client; client restarted
    ! The customer was told that the payment went through, but wasn't charged.
    c1   client -> server: pay k1  [DIES WITH THE CLIENT]
         the client is KILLED
         the client is started again
         SCREEN paid
         the client exits
         the server's input is closed
         the server exits

This was not a whole rehearsal.
3 trials: 2 passed, 1 failed, 0 inconclusive
END

# A restart copies nothing, so what was changed or deleted stays that way.
mkdir drafted
echo 40 > drafted/starts
echo 5.00 > drafted/draft
write_client 0.2 <<'END'
cd "$STATE_DIR"
read -r n < starts; n=$((n + 1)); echo $n > starts
if [ -e draft ]; then rm draft; verb=pay; else verb=resume; fi
say "$verb k$n"
if read -r -t 1; then say "@screen paid"; else say "@screen unknown"; fi
sleep 0.2
END

expect_report 0 --client-state drafted --only kill-before:c1+kill-before:c2 -v <<'END'
pass  clean              1 charge, shows paid
    c1   client -> server: pay k41
         CHARGE: k41
    s1   server -> client: ok k41
         SCREEN paid
         the client exits
         the server's input is closed
         the server exits

pass  clean-again        1 charge, shows paid
    c1   client -> server: pay k41
         CHARGE: k41
    s1   server -> client: ok k41
         SCREEN paid
         the client exits
         the server's input is closed
         the server exits

pass  kill-before:c1+kill-before:c2 1 charge, shows paid; c1 dies with the client; client restarted; c2 dies with the client; client restarted
    c1   client -> server: pay k41  [DIES WITH THE CLIENT]
         the client is KILLED
         the client is started again
    c2   client -> server: resume k42  [DIES WITH THE CLIENT]
         the client is KILLED
         the client is started again
    c3   client -> server: resume k43
         CHARGE: k43
    s1   server -> client: ok k43
         SCREEN paid
         the client exits
         the server's input is closed
         the server exits

This was not a whole rehearsal.
3 trials: 3 passed, 0 failed, 0 inconclusive
END

# Hidden files, empty files and subfolders are copied.
mkdir -p 'old phone/cards/main card'
echo ann > 'old phone/.session'
printf 4242 > 'old phone/cards/main card/number'
: > 'old phone/empty'
write_client 0.2 <<'END'
cd "$STATE_DIR"
say "pay $(cat .session)-$(cat "cards/main card/number")-$(wc -c < empty)-$(ls -A | wc -l)"
if read -r -t 1; then say "@screen paid"; else say "@screen unknown"; fi
sleep 0.2
END

expect_report 0 --client-state 'old phone/' --only lose:c1 -v <<'END'
pass  clean              1 charge, shows paid
    c1   client -> server: pay ann-4242-0-3
         CHARGE: ann-4242-0-3
    s1   server -> client: ok ann-4242-0-3
         SCREEN paid
         the client exits
         the server's input is closed
         the server exits

pass  clean-again        1 charge, shows paid
    c1   client -> server: pay ann-4242-0-3
         CHARGE: ann-4242-0-3
    s1   server -> client: ok ann-4242-0-3
         SCREEN paid
         the client exits
         the server's input is closed
         the server exits

pass  lose:c1            0 charges, shows unknown; c1 lost
    c1   client -> server: pay ann-4242-0-3  [LOST]
         SCREEN unknown
         the client exits
         the server's input is closed
         the server exits

This was not a whole rehearsal.
3 trials: 3 passed, 0 failed, 0 inconclusive
END

# Without the option, the client starts empty.
write_client 0.2 <<'END'
say "pay files-$(ls -A "$STATE_DIR" | wc -l)"
if read -r -t 1; then say "@screen paid"; else say "@screen unknown"; fi
sleep 0.2
END

expect_report 0 --only lose:c1 -v <<'END'
pass  clean              1 charge, shows paid
    c1   client -> server: pay files-0
         CHARGE: files-0
    s1   server -> client: ok files-0
         SCREEN paid
         the client exits
         the server's input is closed
         the server exits

pass  clean-again        1 charge, shows paid
    c1   client -> server: pay files-0
         CHARGE: files-0
    s1   server -> client: ok files-0
         SCREEN paid
         the client exits
         the server's input is closed
         the server exits

pass  lose:c1            0 charges, shows unknown; c1 lost
    c1   client -> server: pay files-0  [LOST]
         SCREEN unknown
         the client exits
         the server's input is closed
         the server exits

This was not a whole rehearsal.
3 trials: 3 passed, 0 failed, 0 inconclusive
END

# Links, permissions and empty folders are kept.
mkdir -p linked/accounts/ann linked/outbox
echo 4242 > linked/accounts/ann/card
ln -s accounts/ann linked/current
chmod 600 linked/accounts/ann/card
chmod 750 linked/outbox
write_client 0.2 <<'END'
cd "$STATE_DIR"
say "pay $(readlink current | tr / _)-$(cat current/card)-$(stat -c %a accounts/ann/card)-$(stat -c %a outbox)"
if read -r -t 1; then say "@screen paid"; else say "@screen unknown"; fi
sleep 0.2
END

expect_report 0 --client-state linked --only lose:c1 -v <<'END'
pass  clean              1 charge, shows paid
    c1   client -> server: pay accounts_ann-4242-600-750
         CHARGE: accounts_ann-4242-600-750
    s1   server -> client: ok accounts_ann-4242-600-750
         SCREEN paid
         the client exits
         the server's input is closed
         the server exits

pass  clean-again        1 charge, shows paid
    c1   client -> server: pay accounts_ann-4242-600-750
         CHARGE: accounts_ann-4242-600-750
    s1   server -> client: ok accounts_ann-4242-600-750
         SCREEN paid
         the client exits
         the server's input is closed
         the server exits

pass  lose:c1            0 charges, shows unknown; c1 lost
    c1   client -> server: pay accounts_ann-4242-600-750  [LOST]
         SCREEN unknown
         the client exits
         the server's input is closed
         the server exits

This was not a whole rehearsal.
3 trials: 3 passed, 0 failed, 0 inconclusive
END

echo ann > account.txt
expect_refusal no-such-phone no-such-phone
expect_refusal account.txt account.txt

# This client only trusts a receipt that's under ten minutes old.
mkdir -p aged/receipts
echo 'ok k0' > aged/receipts/last
ln -s receipts/last aged/receipt
touch -d @1700000000.25 aged/receipts/last
touch -d @1600000000 aged/receipts
touch -h -d @1500000000 aged/receipt
write_client 0.2 <<'END'
cd "$STATE_DIR"
echo @screen unknown $(stat -c %.2Y receipts/last receipts receipt)
if [ -n "$(find receipts/last -mmin -10)" ]; then say "@screen paid"; exit; fi
say "pay k1"
if read -r -t 1; then say "@screen paid"; else say "@screen unknown"; fi
END

expect_report 0 --client-state aged --only lose:c1 -v <<'END'
pass  clean              1 charge, shows paid
         SCREEN unknown: 1700000000.25 1600000000.00 1500000000.00
    c1   client -> server: pay k1
         CHARGE: k1
    s1   server -> client: ok k1
         SCREEN paid
         the client exits
         the server's input is closed
         the server exits

pass  clean-again        1 charge, shows paid
         SCREEN unknown: 1700000000.25 1600000000.00 1500000000.00
    c1   client -> server: pay k1
         CHARGE: k1
    s1   server -> client: ok k1
         SCREEN paid
         the client exits
         the server's input is closed
         the server exits

pass  lose:c1            0 charges, shows unknown; c1 lost
         SCREEN unknown: 1700000000.25 1600000000.00 1500000000.00
    c1   client -> server: pay k1  [LOST]
         SCREEN unknown
         the client exits
         the server's input is closed
         the server exits

This was not a whole rehearsal.
3 trials: 3 passed, 0 failed, 0 inconclusive
END
