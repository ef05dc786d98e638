#!/bin/sh
# Each of these searches has to end within its number of seconds, in a built program.
set -eu

folder=$(mktemp -d)
trap 'rm -rf "$folder"' EXIT
stet build bench/main.stet -o "$folder/bench"

# The limit is on processor time, so that a busy machine doesn't fail the test.
check() {
  printed=$(ulimit -t "$seconds" && "$folder/bench" $1) || { echo "$1: didn't finish"; exit 1; }
  case $printed in
    "$1: $2 and "*" ms") ;;
    *) echo "expected $2, but got $printed"; exit 1 ;;
  esac
}

seconds=2
check "log 200 2" "survived, after 1 runs"
check "log 1000 2" "survived, after 1 runs"
check "log7 50 3" "survived, after 1 runs"
check "log9 10 4" "survived, after 1 runs"
check "log 200 3" "3 faults broke it, after 2 runs"
check "weak_log 200 2" "456 weaknesses, after 457 runs"
check "reversed_chain 30 8" "30 weaknesses, after 31 runs"
check "reversed_chain 30 12" "30 weaknesses, after 31 runs"
check "retried_log 100 4 2 2" "survived, after 1 runs"
check "retried_log 100 5 2 3" "5 faults broke it, after 2 runs"

seconds=10
check "standby 1000 3" "survived, after 2 runs"
check "standby 1000 4" "4 faults broke it, after 3 runs"
check "standby5 100 5" "survived, after 2 runs"
check "standby5 100 6" "6 faults broke it, after 3 runs"
check "majority 1000 2" "survived, after 10 runs"
check "majority7 50 3" "survived, after 35 runs"
check "majority9 10 4" "survived, after 126 runs"
check "majority 200 3" "3 faults broke it, after 11 runs"
check "leader 1000 2" "survived, after 3 runs"
check "leader7 50 3" "survived, after 4 runs"
check "leader9 10 4" "survived, after 5 runs"
check "leader 200 3" "3 faults broke it, after 4 runs"
check "sends 100 4 2 2" "survived, after 1 runs"
check "sends 100 5 2 3" "5 faults broke it, after 2 runs"
check "stepped_sends 100 4 2 2" "survived, after 1 runs"
check "stepped_sends 100 5 2 3" "5 faults broke it, after 2 runs"
