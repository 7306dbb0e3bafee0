#!/bin/sh
# Gives --client-state folders that are odd, hostile or large.
set -eu
. "$(dirname "$0")/common.sh"
keep_trials_in_scratch

# Takes a folder and a check for the client to make at each start, and expects three passes.
expect_passes() {
  folder=$1 check=$2
  shift 2
  expect_exit 0 "$PROGRAM" --client "$check && echo pay 1 && echo @screen unknown" \
    --server 'cat > /dev/null' --client-state "$folder" --only kill-before:c1 "$@"
  expect_text '3 trials: 3 passed'
  expect_nothing_left
}

# The copy is exact, whatever the names, the targets and the umask.
cat > describe.sh <<'END'
cd "$1"
find . -mindepth 1 -printf '%p %y %m %T@ %l\n' -type f -exec cksum {} + | LC_ALL=C sort
END
not_utf8=$(printf 'caf\351')
mkdir -p "odd/$not_utf8" odd/.partial-tree-of-x odd/shared/inner
for name in "$not_utf8/$not_utf8" "$(printf 'two\nlines')" '-n' 'a\b' "$(printf '%0255d' 0)"; do
  head -c 70000 /dev/urandom > "odd/$name"
done
ln -s "./$not_utf8/./..//$not_utf8/" "odd/link-$not_utf8"
ln -s nowhere odd/dangling
ln -s loop odd/loop
ln -s ../beside odd/up
ln -s /dev/null odd/log
chmod 4777 odd/-n
chmod 400 'odd/a\b'
chmod 3777 odd/shared
touch -d '1969-07-20 20:17:40.123456789' odd/-n
touch -h -d '2200-01-01 00:00:00.999999999' odd/log odd/shared/inner
sh describe.sh odd > expected
ln -s odd link-to-odd
for folder in odd "$PWD/odd" link-to-odd; do
  (umask 077 && expect_passes "$folder" 'sh describe.sh "$STATE_DIR" | cmp - expected >&2')
done

# What a trial does to the saved folder doesn't reach the next, even if the trials are inside it.
mkdir -p outer/scratch
(TMPDIR=$PWD/outer/scratch && expect_passes outer \
  '[ "$(find "$STATE_DIR" | wc -l)" = 2 ] && touch outer/receipt')

mkdir -p piped/inner linked/accounts climbing/accounts
mkfifo piped/inner/pipe
ln -s "$PWD/linked/accounts" linked/current
ln -s ../../../wallet climbing/accounts/current
expect_refusal piped piped/inner/pipe
expect_refusal piped/inner/pipe piped/inner/pipe
expect_refusal linked linked/current
expect_refusal climbing climbing/accounts/current
expect_nothing_left

# A database that reserves its size ahead takes no disk, but is too large to hold in memory.
mkdir big
echo ann > big/token
truncate -s 1T big/data.mdb
expect_refusal big big/data.mdb
rm big/data.mdb

# This takes longer to copy than the client is given to run.
mkdir large
head -c 50000000 /dev/zero > large/database
(cd large && seq 100000 | xargs touch)
expect_passes large '[ -e "$STATE_DIR/100000" ]' --patience 1s --limit 1s

# A signal during the copy leaves nothing behind.
"$PROGRAM" --client 'sleep 60' --server cat --client-state large --patience 1m > out 2>&1 &
rig=$!
for _ in $(seq 1000); do [ -e scratch/*/client/1 ] || sleep 0.02; done
kill -TERM $rig
code=0
wait $rig || code=$?
[ $code = 143 ] || fail "expected the rig to end by SIGTERM, but got $code"
expect_nothing_left
