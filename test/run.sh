#!/bin/sh
# Tests the output and exit codes of the built program, $PROGRAM. It runs in an empty folder.
set -eu

# Runs a command, saves what it prints in the files out and err, and checks its exit code.
expect_exit() {
  expected_code=$1
  shift
  code=0
  "$@" > out 2> err || code=$?
  if [ "$code" != "$expected_code" ]; then
    echo "$*: expected exit code $expected_code, but got $code: $(cat err)"
    exit 1
  fi
}

expect_text() {
  grep -qF -- "$2" "$1" || { echo "expected '$2' in $1, but got: $(cat "$1")"; exit 1; }
}

# Prints a group other than this user's own, if there's one that it may give a folder to.
other_group() {
  if [ "$(id -u)" = 0 ]; then echo 4242; else id -G | awk '{ print $NF }'; fi
}

# New files have the shared folder's group and are as open as it is, whatever the user's umask.
mkdir -m 770 job
chgrp "$(other_group)" job || echo 'this user has no other group to try'
export BIDDAY_JOB=job
umask 077
expect_exit 0 "$PROGRAM" init
expect_exit 0 "$PROGRAM" rate ready-mix 142.50
expect_exit 0 "$PROGRAM" open concrete
expect_exit 0 "$PROGRAM" line concrete pour --rate ready-mix
[ "$(stat -c '%a %g' job/* | sort -u)" = "660 $(stat -c %g job)" ]

mkdir -m 3770 sticky
expect_exit 3 "$PROGRAM" --job sticky init
expect_text err 'chmod -t'

# While another process has the lock, a buyer gives up in time, and a reader doesn't wait.
expect_exit 3 flock job/job.lock "$PROGRAM" --wait 100ms rate ready-mix 150
expect_text err 'locked'
expect_exit 0 flock job/job.lock "$PROGRAM" prices
expect_text out '142.50'

# A command that's kept waiting while another job takes its folder's place saves in its own.
"$PROGRAM" --job other init > /dev/null
ln -s job today
mkfifo rows
"$PROGRAM" --job today import rows > out &
exec 8> rows  # This returns once the command has started, and is reading its file.
mv job moved
mv other job
printf 'kind,name,value,supplier,lead\nrate,rebar,2,,\n' >&8
exec 8>&-
wait $!
expect_exit 0 "$PROGRAM" --job moved prices
expect_text out 'rebar'
expect_exit 0 "$PROGRAM" --job today prices
expect_text out 'no prices'
