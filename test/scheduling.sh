#!/bin/sh
# Checks that a client which is to be killed can't run while the rig does, and that the other trials
# run their programs as the user would. slow/late-saver.sh measures how well that works.
set -eu
. "$(dirname "$0")/common.sh"

# Logs the processors that this start may use, then the rig's, and then its niceness.
cat > describe.sh <<'END'
processors_of() { awk '$1 == "Cpus_allowed_list:" { print $2 }' "/proc/$1/status"; }
echo "$(processors_of $$) $(processors_of "$RIG") $(nice)" >&2
END

# Takes the processors that the rig is given, how much nicer than this script it is, how many starts
# to expect, and any more options.
check() {
  expect_exit 0 taskset -c "$1" nice -n "$2" sh support/with-rig-pid.sh "$PROGRAM" -v \
    --client 'sh describe.sh; echo pay 1; timeout 1 head -n 1 > /dev/null; echo @screen unknown' \
    --server 'sh describe.sh; exec examples/server.sh' ${4-}
  awk '$1 == "pass" { trial = $2 } $2 == "logs:" { print trial, $0 }' out | tr -d '()' > starts
  expect_count starts logs: "$3"

  usual=$(nice -n "$2" nice)
  while read -r trial side _ own rigs niceness; do
    case $trial in
      *kill-*)
        case $own in *[,-]*) fail "$trial: the $side can run on $own, beside the rig" ;; esac
        [ "$own" = "$rigs" ] || fail "$trial: the $side is on $own, but the rig is on $rigs"
        case $1 in *[,-]* | "$own") ;; *) fail "$trial: the $side has left $1 for $own" ;; esac
        ;;
      *) [ "$own $rigs" = "$1 $1" ] || fail "$trial: the $side is on $own, and the rig on $rigs" ;;
    esac

    case $trial.$side in
      *kill-*.client) [ "$niceness" -gt "$usual" ] || [ "$niceness" = 19 ] ;;
      *) [ "$niceness" = "$usual" ] ;;
    esac || fail "$trial: the $side's niceness is $niceness, and the rig's is $usual"
  done < starts
}

all=$(awk '$1 == "Cpus_allowed_list:" { print $2 }' /proc/$$/status)
check "$all" 0 35
check "${all##*[,-]}" 6 35
check "$all" 0 13 '--only lose:c1+kill-after:screen1 --only kill-before:c1+kill-after:c2
  --only double:c1+lose:s1'
