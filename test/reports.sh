#!/bin/sh
# Checks the whole report for programs that print odd lines, print too much or change their story.
set -eu
. "$(dirname "$0")/common.sh"

# Standard error is only logged, @@ sends a message, and a control character isn't printed.
cat > server.sh <<'END'
while read -r verb key; do echo "saw $verb"; done
END

write_client 0.05 <<'END'
echo "@screen paid" >&2
say "@@pay k1"
read -r -t 1 reply
printf '@screen unknown \033[%s]' "$reply"
END

expect_report 0 --only lose:c1 -v <<'END'
pass  clean              0 charges, shows unknown
         (client logs: @screen paid)
    c1   client -> server: @pay k1
    s1   server -> client: saw @pay
         SCREEN unknown: �[saw @pay]
         the client exits
         the server's input is closed
         the server exits

pass  clean-again        0 charges, shows unknown
         (client logs: @screen paid)
    c1   client -> server: @pay k1
    s1   server -> client: saw @pay
         SCREEN unknown: �[saw @pay]
         the client exits
         the server's input is closed
         the server exits

pass  lose:c1            0 charges, shows unknown; c1 lost
         (client logs: @screen paid)
    c1   client -> server: @pay k1  [LOST]
         SCREEN unknown: �[]
         the client exits
         the server's input is closed
         the server exits

This was not a whole rehearsal.
3 trials: 3 passed, 0 failed, 0 inconclusive
END

# Standard error counts toward --max-output, and an abandoned trial shows every line that was read.
cp support/once-per-key-server.sh server.sh
write_client 0.05 <<'END'
say "pay k1"
if read -r -t 1; then say "@screen paid"; else say "@screen unknown"; fi
say done >&2
sleep 3
END

expect_report 2 --max-output 41 <<'END'
????  clean              1 charge, shows paid
    ! The programs printed more than --max-output allows.
    c1   client -> server: pay k1
         CHARGE: k1
    s1   server -> client: ok k1
         SCREEN paid
         (client logs: done)
         the trial is abandoned

1 trial: 0 passed, 0 failed, 1 inconclusive
END

# A last "unknown" takes back a false "failed", but a last "paid" doesn't.
write_client 0.05 <<'END'
say "pay k1"
if read -r -t 1; then say "@screen paid"; exit; fi
say "@screen failed"
say "pay k1"
if read -r -t 1; then say "@screen paid"; else say "@screen unknown"; fi
END

expect_report 1 --only lose:s1 --only lose:s1+lose:s2 <<'END'
pass  clean              1 charge, shows paid
pass  clean-again        1 charge, shows paid
FAIL  lose:s1            1 charge, shows paid; s1 lost
    ! The customer was told that the payment failed, but was charged.
    c1   client -> server: pay k1
         CHARGE: k1
    s1   server -> client: ok k1  [LOST]
         SCREEN failed
    c2   client -> server: pay k1
    s2   server -> client: ok k1
         SCREEN paid
         the client exits
         the server's input is closed
         the server exits

pass  lose:s1+lose:s2    1 charge, shows unknown; s1 lost; s2 lost
This was not a whole rehearsal.
4 trials: 3 passed, 1 failed, 0 inconclusive
END

# Every reason is given, and the server's exit code isn't hidden by its helper's.
cat > server.sh <<'END'
. support/once-per-key-server.sh
sleep 0.1 &
exit 3
END

write_client 0.05 <<'END'
say "pay k1"
read -r -t 1
say "@screen payed"
exit 7
END

expect_report 2 <<'END'
????  clean              1 charge, shows nothing
    ! A line that begins with @ isn't the client's @screen or the server's @charge.
    ! The server has to run until its input ends, and then exit with 0.
    ! The client printed no @screen line. Do both programs flush each line?
    c1   client -> server: pay k1
         CHARGE: k1
    s1   server -> client: ok k1
         the client's report makes no sense: @screen payed
         the client exits with code 7
         the server's input is closed
         the server exits with code 3

1 trial: 0 passed, 0 failed, 1 inconclusive
END
