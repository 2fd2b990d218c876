#!/bin/bash
# Runs the built program with thousands of cuts of each kind. It exits with 0 only if each run takes
# about as long as it does without them. It compares processor time, and allows three times as much,
# so that a slow or busy machine doesn't fail it.
set -e
TIMEFORMAT=%3U

# Runs the program, saves its report, and sets $ms to the milliseconds that it took.
measure() {
  { time "$PROGRAM" "$@" > report; } 2> seconds
  ms=$((10#$(tr -dc 0-9 < seconds)))
}

baseline() {
  settings=("$@")
  measure "${settings[@]}"
  plain_ms=$ms
}

with_cuts() {
  measure "${settings[@]}" "${@/#/--cut=}"
  echo "${settings[*]} with $# cuts such as $1: $ms ms, against $plain_ms ms"
  ((ms <= 3 * plain_ms))
}

# Prints this many outages of a link or a node: one every 10 ticks, each of this length.
outages() {
  for ((from = 0; from < 10 * $2; from += 10)); do echo "$1@$from..$((from + $3))"; done
}

baseline --entries 200000
with_cuts $(outages s0-r0 5000 2)
with_cuts $(outages r2-r1 5000 2 | tac)
with_cuts $(outages s1 5000 2)
with_cuts $(outages r3 5000 2)
with_cuts $(outages r0-s2 5000 20000)
with_cuts {s0,r0}@{100001..102500}..

# On each of this run's many idle ticks, it asks whether it still counts r3.
baseline --entries 1 --give-up 1000000 --cut r3@0..500000
with_cuts $(outages r3 5000 2)

baseline --senders 100 --receivers 100 --entries 5000
with_cuts s{0..49}-r{0..49}@10..20

baseline --senders 100 --receivers 100
with_cuts s{0..99}-r{0..99}@9000..
with_cuts r{0..49}-r{50..99}@10..20
