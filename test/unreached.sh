#!/bin/sh
# Steps that a run never reaches change nothing that $PROGRAM prints, and only take the time to read
# them. Each run takes well under a second, and would take about a minute if each copy looked at them.
set -eu

# Prints a workload whose copies run once, and then sleep through the rest of the run. After that
# sleep come $count of $step, and then $last. Another job is after them, if they can finish.
workload() {
  awk -v count="$1" -v options="$options" -v step="$step" -v last="$last" 'BEGIN {
    printf "service s serial\nclient a 1\ntask x copies 200000 %s: run 1ms, sleep 1h", options
    for (n = 0; n < count; n++) printf ", %s", step
    print last
    if (options ~ /rounds/) print "task y after x: run 1ms" }'
}

for options in 'rounds 1' 'rounds 2' ''; do
  for step in 'sleep 1h' 'tickets 5' 'tickets 50%' 'run 1ms' 'call s 1ms'; do
    for last in '' ', run 1ms'; do
      workload 1 > short
      workload 200000 > long
      "$PROGRAM" short --for 30m --jobs > wanted
      timeout 15 "$PROGRAM" long --for 30m --jobs > out && cmp wanted out ||
        { echo "too slow, or another report, with '$options' and many of '$step'$last"; exit 1; }
    done
  done
done
