#!/bin/sh
# Measures how often a kill lands between a client's message and its very next act. It takes about
# three minutes, and needs an idle machine, so it can't run beside the scripts in test/.
#
#     stet build -o tmp/rehearse && PROGRAM=$PWD/tmp/rehearse slow/late-saver.sh
set -eu
scratch=$(mktemp -d)
trap 'rm -rf "$scratch"' EXIT
ln -s "$(cd "$(dirname "$0")/../examples" && pwd)" "$scratch/examples"
cd "$scratch"

# This client saves its key just after sending it, so a kill in between makes it pay twice.
cat > client.sh <<'END'
key=$(cat "$STATE_DIR/key"); key=${key:-$$}
echo "pay $key"
echo "$key" > "$STATE_DIR/key"
read -r -t 0.2 && echo "@screen paid" || echo "@screen unknown"
END

caught=0
for _ in $(seq 100); do
  "$PROGRAM" --client 'bash client.sh' --server examples/server.sh > out || true
  if grep -q '^FAIL  kill-after:c1      2 charges' out; then caught=$((caught + 1)); fi
done

echo "The client was caught in $caught of 100 rehearsals, and has to be in 90."
[ $caught -ge 90 ]

# The same client says hello on its first start, so that the kill can be a trial's second disturbance.
greet='if mkdir "$STATE_DIR/begun"; then echo hello; fi'
for trial in lose:c1+kill-after:c2 kill-after:c1+kill-after:c2; do
  "$PROGRAM" --client "$greet; bash client.sh" --server examples/server.sh \
    $(for _ in $(seq 100); do echo --only $trial; done) > out || true
  caught=$(grep -c "^FAIL  $trial 2 charges" out || true)
  echo "It was caught in $caught of 100 runs of $trial, and has to be in 90."
  [ "$caught" -ge 90 ]
done
