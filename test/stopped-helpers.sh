#!/bin/sh
# Stops programs that have exited, but whose helpers are still within their half second.
set -eu
. "$(dirname "$0")/common.sh"
keep_trials_in_scratch

# The client hasn't exited until its helper has, so this kill isn't too late.
cat > helper.sh <<'END'
sleep 0.05
echo pay
if [ "$1" = to-be-killed ]; then sleep 0.3; touch last-words; fi
echo '@screen unknown'
END

echo 'cat > /dev/null' > server.sh
cat > client.sh <<'END'
echo >> starts
if [ "$(wc -l < starts)" = 3 ]; then role=to-be-killed; fi
$launcher sh helper.sh $role &
END

for launcher in env setsid; do
  export launcher
  rm -f starts
  expect_report 0 --only kill-after:c1 <<'END'
pass  clean              0 charges, shows unknown
pass  clean-again        0 charges, shows unknown
pass  kill-after:c1      0 charges, shows unknown; client restarted
This was not a whole rehearsal.
3 trials: 3 passed, 0 failed, 0 inconclusive
END
done

# The clocks keep running, and stop either side.
lingering='setsid sh -c "sleep 0.45; touch last-words; sleep 60" &'
for option in --patience --limit; do
  expect_exit 2 "$PROGRAM" --client "$lingering" --server cat $option 100ms
  expect_text 'client cut off'
  expect_count out 'the client exits' 0
done

expect_exit 2 "$PROGRAM" --client true --server "cat; $lingering" --patience 100ms
expect_text 'the server is stopped, as its time is up'

# So does a flood, or a signal to the rig.
expect_exit 2 "$PROGRAM" --client "$lingering (sleep 0.05; yes) &" --server "$lingering" \
  --max-output 1
expect_text 'the trial is abandoned'

for signal in 15 9; do
  expect_exit $((128 + signal)) sh support/with-rig-pid.sh "$PROGRAM" \
    --client "$lingering (sleep 0.05; kill -$signal \$RIG) &" --server "$lingering"
done

sleep 0.6
[ ! -e last-words ] || fail 'a helper had time for last words'

# Takes the exit code, the client's last act, what that should give the server, and any options.
expect_given() {
  expect_exit "$1" "$PROGRAM" --client "echo @screen unknown; echo pay; $2" --only double:c1 -v \
    --server 'grep -v pay > given; true' ${4-}
  [ "$(cat given)" = "$3" ] || fail "the server was given '$(cat given)', and not '$3'"
}

# Half a line isn't passed on, whether the helper's time runs out or it's cut off.
halfway='(sleep 0.15; printf "tip 10"; sleep 60; echo 00) &'
expect_given 0 "$halfway" ''
expect_text "the client's line is cut short: tip 10"
expect_given 2 "$halfway" '' '--limit 400ms'

# But it counts if it already reads as a screen.
expect_given 1 '(sleep 0.15; printf "@screen paid"; sleep 60) &' ''

# A program's own last line still needs no line break, whatever it leaves running.
expect_given 0 'sleep 60 & printf "tip 10"; sleep 0.3' 'tip 10'
