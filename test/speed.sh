#!/bin/sh
# Each of these searches has to end within its number of seconds, in a built program.
# A log's numbers are its machines, its entries, the limit, and any caps on crashes and losses.
set -eu

folder=$(mktemp -d)
trap 'rm -rf "$folder"' EXIT
stet build bench/main.stet -o "$folder/bench"

# The limit is on processor time, so that a busy machine doesn't fail the test.
check() {
  printed=$(ulimit -t "$seconds" && "$folder/bench" $1) || { echo "$1: didn't finish"; exit 1; }
  case $printed in
    "$1: $2 and "*" ms") ;;
    *) echo "expected $2, but got $printed"; exit 1 ;;
  esac
}

seconds=2
check "log plain 5 200 2" "survived, after 1 runs"
check "log plain 5 1000 2" "survived, after 1 runs"
check "log plain 7 50 3" "survived, after 1 runs"
check "log plain 9 10 4" "survived, after 1 runs"
check "log plain 5 200 3" "3 faults broke it, after 2 runs"
check "log weak_entry 5 200 2" "456 weaknesses, after 457 runs"
check "reversed_chain 30 8" "30 weaknesses, after 31 runs"
check "reversed_chain 30 12" "30 weaknesses, after 31 runs"
check "log resent 5 100 4 2 2" "survived, after 1 runs"
check "log resent 5 100 5 2 3" "5 faults broke it, after 2 runs"

seconds=10
check "log standby 3 1000 3" "survived, after 2 runs"
check "log standby 3 1000 4" "4 faults broke it, after 3 runs"
check "log standby 5 100 5" "survived, after 2 runs"
check "log standby 5 100 6" "6 faults broke it, after 3 runs"
check "log majority 5 1000 2" "survived, after 10 runs"
check "log majority 7 50 3" "survived, after 35 runs"
check "log majority 9 10 4" "survived, after 126 runs"
check "log majority 5 200 3" "3 faults broke it, after 11 runs"
check "log leader 5 1000 2" "survived, after 3 runs"
check "log leader 7 50 3" "survived, after 4 runs"
check "log leader 9 10 4" "survived, after 5 runs"
check "log leader 5 200 3" "3 faults broke it, after 4 runs"
check "log resent_to_receiver 5 100 4 2 2" "survived, after 1 runs"
check "log resent_to_receiver 5 100 5 2 3" "5 faults broke it, after 2 runs"
check "log resent_at_own_steps 5 100 4 2 2" "survived, after 1 runs"
check "log resent_at_own_steps 5 100 5 2 3" "5 faults broke it, after 2 runs"
