#!/bin/sh
# Checks that a server may say goodbye after the client has gone, and that a disturbed trial may pass
# with none of the server's messages heard.
set -eu
. "$(dirname "$0")/common.sh"

cat > client.sh <<'END'
echo "pay 1"; sleep 0.05
read -r -t 1 && echo "@screen paid" || echo "@screen unknown"
sleep 0.05
END

cat > server.sh <<'END'
. support/once-per-key-server.sh
echo bye
END

cat > expected <<'END'
pass  clean              1 charge, shows paid; s2 unheard
pass  clean-again        1 charge, shows paid; s2 unheard
pass  lose:c1            0 charges, shows unknown; c1 lost; s1 unheard
pass  double:c1          1 charge, shows paid; c1 doubled; s3 unheard
pass  delay:c1           1 charge, shows unknown; c1 held back; c1 arrives late; s1 unheard; s2 unheard
pass  hold:c1            1 charge, shows unknown; c1 held back; c1 arrives late; s1 unheard; s2 unheard
pass  kill-before:c1     1 charge, shows paid; c1 dies with the client; client restarted; s2 unheard
pass  kill-after:c1      1 charge, shows paid; client restarted; s3 unheard
pass  lose:s1            1 charge, shows unknown; s1 lost; s2 unheard
pass  double:s1          1 charge, shows paid; s1 doubled; s2 unheard
pass  delay:s1           1 charge, shows unknown; s1 held back; s1 unheard; s2 unheard
pass  hold:s1            1 charge, shows unknown; s1 held back; s1 unheard; s2 unheard
pass  kill-before:s1     1 charge, shows paid; s1 dies with the client; client restarted; s3 unheard
pass  kill-after:s1      1 charge, shows paid; client restarted; s3 unheard
pass  kill-after:screen1 1 charge, shows paid; client restarted; s3 unheard
pass  lose:s2            1 charge, shows paid; s2 unheard
pass  double:s2          1 charge, shows paid; s2 unheard
pass  delay:s2           1 charge, shows paid; s2 unheard
pass  hold:s2            1 charge, shows paid; s2 unheard
pass  kill-before:s2     1 charge, shows paid; s2 unheard
pass  kill-after:s2      1 charge, shows paid; s2 unheard
21 trials: 21 passed, 0 failed, 0 inconclusive
END

expect_exit 0 "$PROGRAM" --client 'bash client.sh' --server 'sh server.sh'
diff expected out
