#!/bin/sh
# Starts a seal and an edit together, as real processes. Exactly one of them may succeed.
set -eu

export BIDDAY_JOB=ready
{
  "$PROGRAM" init
  "$PROGRAM" open doors
  "$PROGRAM" line doors frames --price 600
  "$PROGRAM" submit doors
} > /dev/null

for try in $(seq 1 100); do
  BIDDAY_JOB=try-$try
  cp -a ready "$BIDDAY_JOB"
  "$PROGRAM" seal 600 > seal.out 2>&1 &
  sealer=$!
  "$PROGRAM" line doors closers --price 200 > line.out 2>&1 || true
  wait "$sealer" || true

  case "$(cat seal.out) / $(cat line.out)" in
    'Sealed at 600.00. / bidday: the bid is sealed') ;;
    'bidday: doors is being revised / closers  200.00  200.00') ;;
    *) cat seal.out line.out; exit 1 ;;
  esac
done
