# Reviews

## 2027-01-07, at 3a4941a
No bug was found.

### What was tried
- 10,000 random workloads with serial services, debts, stages, due times and percentage steps. A separate model, written for this review, replayed each trace a millisecond at a time. It agreed on all 1.5 million turns, and on the four tables.
- 600 random two-hour runs, some with swarms. Clients that stayed awake won time in proportion to their backing, to within about 2%. Where all stayed awake, no debt passed one call to each serial service. Over 4,000 consecutive seeds, a client with a quarter of the backing won 992 first draws.
- 60 spellings of a time, wrong percentages, numbers past 64 bits, an empty file, a byte order mark, CR LF, wide characters, keywords as names, an escape code, a folder, wrong options, and the report piped back in.
- Each limit, and just past those on tasks and total tickets. A million clients, jobs, services or steps, two million `after`s, and a simulated week each took under 8s and 1.5 GB.

### For the owner to decide
These follow the rules as they're written, but could hurt a user. In the workloads, `;` stands for a new line.

1. **A client that finishes in debt never repays it,** and one that sleeps repays nothing until it wakes. README.md gave only the creditor's sleep as a limit, and now gives this too. With `service s serial; client calm 100; task t: run 50ms, call s 5ms; client hog 1; task t rounds 1: call s 50s`, hog gets 50s of the minute, where it expects 0.5s. Calm never sleeps, gets 10s, and stays owed 49.530s however long the run is. Should a serial call's length be limited?
2. **A client that sleeps loses its share to a swarm's serial calls.** With `service s serial; client calm 100; task t: run 50ms, call s 5ms, sleep 50ms; client hog 100; task t copies 500: call s 500ms` for 10m, calm gets 9.9% and is owed 214s. It gets 34.4% if the swarm does `run 500ms`. README.md names this limit, and the report shows it.
3. **A client that sleeps often loses time to a swarm's long turns, and the report doesn't show it.** README.md's figures hold: its share falls from 33.3% to 8.4%, while `off by` reads +0.6%. So do its figures for how far `actual` can stay from `expected`.
4. **`tickets N%` keeps a copy's last ticket,** where the ticket says to round down. It's the open question in NOTES.md, and did no harm in these runs.

## 2027-01-07, at 6802dc6
No bug was found. This review looked where the one above didn't.

### What was tried
- 3,000 random workloads of up to 12 clients, a third of them with the largest tickets and with sleeps and starts near the longest time. Each was compared with rewritten forms of itself: a shorter run, `after` replaced by `start`, rounds and percentages written out, an empty client added and, for the ordinary sizes, every time multiplied. All agreed, and the jobs' times and the expected times added up.
- The draws, a million at a time: pairs of consecutive winners under three seeds, and both picks with a billion base tickets and a thousandfold compensation. Chi-square tests showed no bias.
- Links, named pipes, a terminal, non-blocking and closed streams, a reader or writer that stalls for 70s, a limit on the output's size, signals, odd file names, UTF-16, the same file twice, the examples cut at every byte, and 20,000 damaged workloads. Nothing panicked or hung. A file that's cut where it's still valid is run as it stands, so `400ms` cut to `400m` is minutes.
- A million tasks with times like `1m30s`, with long or wide names, all after one job, or all waking together; a million clients with `--jobs --tasks`; a thousand serial services; and a day's trace. Each took under 11s and 1.5 GB.
- The 24 given cases, and README.md's two reports.

### For the owner to decide
These follow the rules as they're written, and are in addition to the four above. Again, `;` stands for a new line.

1. **A serial service overturns the tickets within one client.** Only clients are repaid, so a task never gets back what it pays for another of its own client's tasks. With `service s serial; client a 100; task urgent tickets 900: run 50ms, call s 5ms; task bg: call s 5s` for 10m, urgent holds 90% of the tickets and gets 11.7s, where it expects 540s. Without `serial` it gets 541s. A longer run doesn't help, and only `--tasks` shows the difference from `expected`. This also defeats `tickets N%` as a way to give way: with `service s serial; client a 100; task soak copies 4: call s 10s, tickets 50%; task lint start 2m rounds 50: run 95ms, call s 5ms` for 10m, the 5s lint job waits 210s, against 2.65s without `serial`. Should tasks repay each other, or README.md warn of this?
2. **An unpaid debt spreads to clients that had no part in it.** Repayment goes to whoever has the most credit, and not to whoever paid. Take `service s serial; service u serial; client calm 100; task t: run 50ms, call s 5ms; client gone 1; task t rounds 1: call s 50s; client late 100; task t start 1m: run 50ms, call u 5ms; client hog 100; task t copies 500 start 1m: call u 500ms` for 3m. Late starts after gone has finished, and shares no service with gone or calm. It pays for hog's calls, but hog repays calm. So late gets 14.7s, where it expects 40s, and is still owed 24.8s after 10h, though neither it nor hog ever sleeps. If gone does `run 1ms`, late gets 39.7s. README.md says that repayment "needs both clients to be awake", and here that isn't enough. Should credit against a finished client be written off?
