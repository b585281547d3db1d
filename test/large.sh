#!/bin/sh
# Runs the largest workloads that the limits allow through the built program, $PROGRAM.
set -eu

# A million tasks, and nearly a billion tickets in one currency. This takes some 470,000 draws, so a
# draw that looked at every task would never finish in time.
cat > swarm <<END
service cache
client calm 1000000
  task build tickets 1: run 1h
client busy 1000000
  task fuzz copies 999999 tickets 1000: run 13ms, call cache 4ms, sleep 50ms
END
timeout 120 "$PROGRAM" swarm --for 1h --tasks > out

# The calm client keeps half of the hour, to within 1%.
awk '$1 == "calm" { found = $5 == "1,800.000s" && $7 + 0 > -1 && $7 + 0 < 1 } END { exit !found }' out

# The swarm's worths, in whole tickets and in trillionths, add up to its backing exactly.
awk '/^busy\// { split($(NF - 4), worth, "."); whole += worth[1]; rest += worth[2]; tasks += 1
                 if (rest >= 1e12) { rest -= 1e12; whole += 1 } }
     END { exit !(tasks == 999999 && whole == 1000000 && rest == 0) }' out

# A million clients, and a billion base tickets.
awk 'BEGIN { for (n = 0; n < 1000000; n++) print "client c" n " 1000\ntask t: run 13ms, sleep 5ms" }' > crowd
timeout 120 "$PROGRAM" crowd --for 1h > out
grep -q '^Simulated 3,600.000s' out
[ "$(grep -c '^c[0-9].* 0.004s ' out)" = 1000000 ]

# A million clients that wait for one serial service, so that some 300,000 are awake with credit. A
# draw that looked at each of those would never finish in time.
awk 'BEGIN { print "service s serial"
             for (n = 0; n < 1000000; n++) print "client c" n " 1000\ntask t: call s 5s, run 13ms" }' > queue
timeout 120 "$PROGRAM" queue --for 1h > out
awk '/^c[0-9]/ { gsub(/[,.s]/, ""); actual += $6; owed += $10; creditors += $10 + 0 > 0 }
     END { exit !(actual == 3600000 && owed == 0 && creditors > 250000) }' out

# Nearly the longest time.
printf 'client a 1\ntask t: run 1ms, sleep 36000y\n' | "$PROGRAM" - --for 36500y > out
grep -q '^Simulated 1,151,064,000,000.000s in 2 turns' out
