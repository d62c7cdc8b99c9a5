# Shared by the scripts here, which test the built program, $PROGRAM, each in an empty folder.

# Runs a command, saves what it prints in the files out and err, and checks its exit code.
expect_exit() {
  expected_code=$1
  shift
  code=0
  "$@" > out 2> err || code=$?
  if [ "$code" != "$expected_code" ]; then
    echo "$*: expected exit code $expected_code, but got $code: $(cat err)"
    exit 1
  fi
}

expect_text() {
  grep -qF -- "$2" "$1" || { echo "expected '$2' in $1, but got: $(cat "$1")"; exit 1; }
}

expect_no_text() {
  if grep -qF -- "$2" "$1"; then echo "didn't expect '$2' in $1: $(cat "$1")"; exit 1; fi
}

# Checks that the process whose ID is in this file has ended.
expect_gone() {
  if kill -0 "$(cat "$1")" 2> /dev/null; then echo "the process in $1 is still running"; exit 1; fi
}

# Waits up to 20 seconds for a shell command to succeed. Wait on a file that no earlier case wrote,
# since a background job may not have emptied it yet.
wait_until() {
  for _ in $(seq 400); do
    if eval "$1" 2> /dev/null; then return; fi
    sleep 0.05
  done
  echo "gave up waiting for: $1"
  exit 1
}
