#!/bin/sh
# Stops programs that have exited, but whose helpers are still within their half second.
set -eu
. "$(dirname "$0")/helpers.sh"
mkdir scratch
export TMPDIR="$PWD/scratch"

# The client hasn't exited until its helper has, so this kill isn't too late.
cat > helper.sh <<'END'
sleep 0.05
echo pay
if [ "$1" = to-be-killed ]; then sleep 0.3; touch last-words; fi
echo '@screen unknown'
END

echo 'cat > /dev/null' > server.sh
cat > client.sh <<'END'
echo >> starts
if [ "$(wc -l < starts)" = 3 ]; then role=to-be-killed; fi
$launcher sh helper.sh $role &
END

for launcher in env setsid; do
  export launcher
  rm -f starts
  expect_report 0 --only kill-after:c1 <<'END'
pass  clean              0 charges, shows unknown
pass  clean-again        0 charges, shows unknown
pass  kill-after:c1      0 charges, shows unknown; client restarted
This was not a whole rehearsal.
3 trials: 3 passed, 0 failed, 0 inconclusive
END
done

# The clocks keep running, and stop either side.
lingering='setsid sh -c "sleep 0.45; touch last-words; sleep 60" &'
for option in --patience --limit; do
  expect_exit 2 "$PROGRAM" --client "$lingering" --server cat $option 100ms
  expect_text 'client cut off'
  expect_count out 'the client exits' 0
done

expect_exit 2 "$PROGRAM" --client true --server "cat; $lingering" --patience 100ms
expect_text 'the server is stopped, as its time is up'

# So does a flood, or a signal to the rig.
expect_exit 2 "$PROGRAM" --client "$lingering (sleep 0.05; yes) &" --server "$lingering" \
  --max-output 1
expect_text 'the trial is abandoned'

for signal in 15 9; do
  expect_exit $((128 + signal)) sh -c 'export RIG=$$; exec "$@"' - "$PROGRAM" \
    --client "$lingering (sleep 0.05; kill -$signal \$RIG) &" --server "$lingering"
done

sleep 0.6
[ ! -e last-words ] || fail 'a helper had time for last words'
