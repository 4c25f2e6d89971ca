#!/bin/sh
# Real processes on one folder: buyers move rates while estimators submit, and one holder is killed.
set -eu

"$PROGRAM" init > /dev/null
"$PROGRAM" rate steel 1 > /dev/null
timeout 120 "$PROGRAM" watch > watched &
watcher=$!
trap 'kill $watcher 2> /dev/null || true' EXIT

buy() {
  for price in $(seq 1 20); do
    "$PROGRAM" --wait 1m rate "material-$1-$price" "$price"
    "$PROGRAM" --wait 1m rate steel "$price"
  done
}

# Submits until the section is accepted. The only other outcome allowed is that it's returned.
submit() {
  until "$PROGRAM" --wait 1m submit "$1" > "$1.out"; do
    grep -q '^Returned' "$1.out"
    "$PROGRAM" refresh "$1"
  done
}

estimate() {
  "$PROGRAM" --wait 1m open "$1"
  for line in $(seq 1 10); do
    "$PROGRAM" line "$1" "beam-$line" --times "$line" --rate steel
    submit "$1"
  done
}

workers=
for n in 1 2 3 4; do
  buy "$n" > /dev/null &
  workers="$workers $!"
  estimate "floor-$n" > /dev/null &
  workers="$workers $!"
done
for worker in $workers; do wait "$worker"; done

[ "$("$PROGRAM" prices | grep -c material-)" = 80 ]

# An estimator can price while the folder is locked, and the lock dies with its holder.
mkfifo locked
sh -c 'exec 9> job.lock; flock 9; echo > locked; exec sleep 60' &
holder=$!
read -r _ < locked
"$PROGRAM" --wait 0s look floor-1 rate material-1-1 > /dev/null
"$PROGRAM" --wait 0s submit floor-1 2>&1 | grep -q locked
kill -9 "$holder"

# Every buyer left steel at 20, and each of the four sections has 55 beams.
for n in 1 2 3 4; do submit "floor-$n" > /dev/null; done
"$PROGRAM" seal 4400 > /dev/null
wait "$watcher"
[ "$(tail -n 1 watched)" = 'Sealed at 4,400.00.' ]
