#!/bin/sh
# Measures how often a kill lands between a client's message and its next act. It takes about ten
# minutes, and needs an idle machine, so it can't run beside the scripts in test/.
#
#     stet build -o tmp/rehearse && PROGRAM=$PWD/tmp/rehearse slow/late-saver.sh
set -eu
scratch=$(mktemp -d)
trap 'rm -rf "$scratch"' EXIT
ln -s "$(cd "$(dirname "$0")/../examples" && pwd)" "$scratch/examples"
cd "$scratch"

# This client saves its key just after sending it, so a kill in between makes it pay twice.
cat > client.sh <<'END'
key=$(cat "$STATE_DIR/key"); key=${key:-$$}
echo "pay $key"
[ -z "$PAUSE" ] || sleep "$PAUSE"
echo "$key" > "$STATE_DIR/key"
read -r -t 0.2 && echo "@screen paid" || echo "@screen unknown"
END

cat > client.py <<'END'
import os, select, time
path, pause = os.environ["STATE_DIR"] + "/key", os.environ["PAUSE"]
key = os.path.exists(path) and open(path).read() or str(os.getpid())
print("pay " + key, flush=True)
if pause: time.sleep(float(pause))
with open(path, "w") as saved: saved.write(key)
print("@screen paid" if select.select([0], [], [], 0.2)[0] else "@screen unknown", flush=True)
END

export PAUSE=
caught=0
for _ in $(seq 100); do
  "$PROGRAM" --client 'bash client.sh' --server examples/server.sh > out || true
  if grep -q '^FAIL  kill-after:c1      2 charges' out; then caught=$((caught + 1)); fi
done

echo "The client was caught in $caught of 100 rehearsals, and has to be in 90."
[ $caught -ge 90 ]

# Takes a client and a trial, and prints in how many of 300 runs it paid twice.
count_catches() {
  "$PROGRAM" --client "$1" --server examples/server.sh \
    $(for _ in $(seq 300); do echo --only "$2"; done) > out 2>&1 || true
  grep -c "^FAIL  $2  *2 charges" out || true
}

# A client says hello on its first start, so that the kill can be a trial's second disturbance.
greet='if mkdir "$STATE_DIR/begun"; then echo hello; [ -z "$PAUSE" ] || sleep "$PAUSE"; fi'

# Only the rates with a pause are promised. README.md quotes the others.
for PAUSE in '' 0.02; do
  echo "Caught in 300 runs with a pause of ${PAUSE:-0} s: at a first kill, after a loss, after a kill"
  for client in \
    'bash client.sh' \
    'python3 client.py' \
    'bash client.sh | tee -a client.log' \
    'setsid -w bash client.sh' \
    'setsid -f timeout 9 sh -c "bash client.sh | cat"'
  do
    first=$(count_catches "$client" kill-after:c1)
    after_loss=$(count_catches "$greet; $client" lose:c1+kill-after:c2)
    after_kill=$(count_catches "$greet; $client" kill-after:c1+kill-after:c2)
    printf '%5d %5d %5d  %s\n' "$first" "$after_loss" "$after_kill" "$client"
    for caught in $first $after_loss $after_kill; do
      [ -z "$PAUSE" ] || [ "$caught" -ge 297 ] || { echo 'Each has to be 297 or more.'; exit 1; }
    done
  done
done
