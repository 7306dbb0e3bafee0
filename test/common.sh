# Shared by the scripts in this folder, each of which starts in an empty folder of its own.
test_folder=$(cd "$(dirname "$0")" && pwd)
ln -s "$test_folder/../examples" examples
ln -s "$test_folder/support" support

# Writes client.sh from standard input, and gives it `say`, which pauses and then prints a line. Takes
# the pause in seconds. It keeps the order of an exchange the same on a slow machine.
write_client() {
  echo "say() { sleep $1; echo \"\$1\"; }" > client.sh
  cat >> client.sh
}

fail() {
  echo "$1"
  cat out
  exit 1
}

# Runs a command, saves all that it prints in the file `out`, and checks its exit code.
expect_exit() {
  expected_code=$1
  shift
  code=0
  "$@" > out 2>&1 || code=$?
  [ "$code" = "$expected_code" ] || fail "$*: expected exit code $expected_code, but got $code"

  # Only a development build's runtime prints this, when it kills what a program left running.
  sed -i '/^Exec: a child started with group: :tree exited, /d' out
}

# Runs the rig with its report in the file `report`, so that `expect_exit` only saves standard error.
save_report() { "$@" > report; }

expect_text() { grep -qF -- "$1" out || fail "expected '$1' in:"; }

expect_count() {
  count=$(grep -c "$2" "$1" || true)
  [ "$count" = "$3" ] || fail "expected '$2' $3 times in $1, but got $count"
}

# Checks the names of all the trials that failed.
expect_failures() {
  failures=$(awk '$1 == "FAIL" { printf "%s%s", gap, $2; gap = " " }' out)
  [ "$failures" = "$*" ] || fail "expected '$*' to fail, but got '$failures':"
}

# Rehearses client.sh with server.sh. Takes the exit code and the options, and reads the expected
# report from standard input.
expect_report() {
  cat > expected
  exit_code=$1
  shift
  expect_exit "$exit_code" "$PROGRAM" --client 'bash client.sh' --server 'bash server.sh' "$@"
  diff expected out
}

# Checks that a --client-state is refused before anything runs. Takes it and the path at fault.
expect_refusal() {
  expect_exit 2 save_report "$PROGRAM" --client 'touch ran' --server 'touch ran' --client-state "$1"
  [ ! -s report ] && [ ! -e ran ] || fail "expected $1 to be refused:"
  expect_text "$2"
}

# Has the rig make its trials' folders in scratch/, where the script can see what it leaves.
keep_trials_in_scratch() {
  mkdir scratch
  export TMPDIR="$PWD/scratch"
}

# Checks that no trial has left a file. It may be given what was run, to name that if it fails.
expect_nothing_left() {
  [ -z "$(ls -A "$TMPDIR")" ] || fail "files were left behind${1:+ by $1}: $(ls -A "$TMPDIR")"
}
