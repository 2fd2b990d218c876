#!/bin/bash
# Runs the built program with thousands of cuts. It exits with 0 only if each run takes about as
# long as it does with none. It compares processor time, and allows three times as much, so that a
# slow or busy machine doesn't fail it.
set -e
TIMEFORMAT=%3U

# Runs the program, saves its report, and sets $ms to the milliseconds that it took.
measure() {
  { time "$PROGRAM" "$@" > report; } 2> seconds
  ms=$((10#$(tr -dc 0-9 < seconds)))
}

without_cuts() {
  settings=("$@")
  measure "${settings[@]}"
  plain_ms=$ms
}

with_cuts() {
  measure "${settings[@]}" "${@/#/--cut=}"
  echo "${settings[*]} with $# cuts such as $1: $ms ms, against $plain_ms ms"
  ((ms <= 3 * plain_ms))
}

# Prints this many outages of a link or a node: one every 10 ticks, each of this length.
outages() {
  for ((from = 0; from < 10 * $2; from += 10)); do echo "$1@$from..$((from + $3))"; done
}

without_cuts --entries 200000
with_cuts $(outages s0-r0 5000 2)

without_cuts --senders 100 --receivers 100 --entries 5000
with_cuts s{0..49}-r{0..49}@10..20
