#!/bin/sh
# Runs the largest workloads that the limits allow through the built program, $PROGRAM.
set -eu

# A million tasks, and nearly a billion tickets in one currency. This takes some 470,000 draws, so a
# draw that looked at every task would never finish in time.
cat > swarm <<END
service cache
client calm 1000000
  task build tickets 1: run 1h
client busy 1000000
  task fuzz copies 999999 tickets 1000: run 13ms, call cache 4ms, sleep 50ms
END
timeout 120 "$PROGRAM" swarm --for 1h --tasks > out

# The calm client keeps half of the hour, to within 1%.
awk '$1 == "calm" { found = $5 == "1,800.000s" && $7 + 0 > -1 && $7 + 0 < 1 } END { exit !found }' out

# The swarm's worths, in whole tickets and in trillionths, add up to its backing exactly.
awk '/^busy\// { split($(NF - 4), worth, "."); whole += worth[1]; rest += worth[2]; tasks += 1
                 if (rest >= 1e12) { rest -= 1e12; whole += 1 } }
     END { exit !(tasks == 999999 && whole == 1000000 && rest == 0) }' out

# A million clients, and a billion base tickets.
awk 'BEGIN { for (n = 0; n < 1000000; n++) print "client c" n " 1000\ntask t: run 13ms, sleep 5ms" }' > crowd
timeout 120 "$PROGRAM" crowd --for 1h > out
grep -q '^Simulated 3,600.000s' out
[ "$(grep -c '^c[0-9].* 0.004s ' out)" = 1000000 ]

# A million clients that wait for one serial service, so that some 300,000 are awake with credit. A
# draw that looked at each of those would never finish in time.
awk 'BEGIN { print "service s serial"
             for (n = 0; n < 1000000; n++) print "client c" n " 1000\ntask t: call s 5s, run 13ms" }' > queue
timeout 120 "$PROGRAM" queue --for 1h > out
awk '/^c[0-9]/ { gsub(/[,.s]/, ""); actual += $6; owed += $10; creditors += $10 + 0 > 0 }
     END { exit !(actual == 3600000 && owed == 0 && creditors > 250000) }' out

# Half a million clients run up a debt, one after another. Three in four then finish, and the rest
# sleep, as the creditors do. A write-off that looked at every creditor would never finish in time.
awk 'BEGIN { print "service s serial"
             for (n = 0; n < 500000; n++) {
               print "client gone" n " 1\ntask t rounds 1 start " 40 * n "ms: call s 30ms" (n % 4 ? "" : ", sleep 1d")
               print "client nap" n " 1999\ntask t start " 40 * n + 1 "ms: call s 10ms, sleep 1d" } }' > leavers
timeout 120 "$PROGRAM" leavers --for 6h > out
awk '/^(gone|nap)[0-9]/ { gsub(/[,.s]/, ""); actual += $6; owed += $10; debtors += $10 + 0 < 0 }
     END { exit !(actual == 20000000 && owed == 0 && debtors > 499000) }' out

# A million copies that each step down three times, from the currency's limit to their last ticket.
printf 'client a 1\ntask t copies 1000000 tickets 1000 rounds 3: run 1ms, tickets 5%%\n' > fading
timeout 120 "$PROGRAM" fading --for 1h --tasks > out
[ "$(grep -c '^a/t#[0-9]*  *finished  *1 ' out)" = 1000000 ]

# A million copies that never get past the first of their 200,000 last sleeps.
awk 'BEGIN { printf "client a 1\ntask x copies 1000000 rounds 1: run 1ms"
             for (n = 0; n < 200000; n++) printf ", sleep 1h"
             print "" }' > sleepy
timeout 30 "$PROGRAM" sleepy --for 30m > out
grep -q '^Simulated 1,800.000s in 1,000,000 turns' out

# Nearly the longest time.
printf 'client a 1\ntask t: run 1ms, sleep 36000y\n' | "$PROGRAM" - --for 36500y > out
grep -q '^Simulated 1,151,064,000,000.000s in 2 turns' out

# Prints the last row of the jobs' table, with single spaces.
last_job() {
  timeout 120 "$PROGRAM" "$1" --for 1h --jobs > out
  tail -n 1 out | tr -s ' '
}

# A chain of a million jobs.
awk 'BEGIN { print "client a 1\ntask t0 rounds 1: run 1ms, sleep 1ms"
             for (n = 1; n < 1000000; n++) print "task t" n " rounds 1 after t" n - 1 ": run 1ms, sleep 1ms" }' > chain
[ "$(last_job chain)" = 'a/t999999 1 1 1,999.998s 2,000.000s 0.001s 0.000s 0.001s - -' ]

# Half a million copies after another half million.
cat > halves <<END
client a 1
  task x copies 500000 rounds 1: run 1ms
  task y copies 500000 rounds 1 after x due 999s: run 1ms
END
[ "$(last_job halves)" = 'a/y 500,000 500,000 500.000s 1,000.000s 500.000s 0.000s 0.000s 999.000s -1.000s' ]

# Half a million copies after half a million jobs, which finish in the order that they're named.
awk 'BEGIN { print "client a 1"
             for (n = 0; n < 500000; n++) print "task t" n " rounds 1 start " n "ms: run 1ms"
             printf "task z copies 500000 rounds 1"
             for (n = 0; n < 500000; n++) printf " after t%d", n
             print ": run 1ms" }' > joined
[ "$(last_job joined)" = 'a/z 500,000 500,000 500.000s 1,000.000s 500.000s 0.000s 0.000s - -' ]
