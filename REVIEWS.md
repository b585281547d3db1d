# Reviews

## 2027-01-07, at 3a4941a
No bug was found.

### What was tried
- 10,000 random workloads with serial services, debts, stages, due times and percentage steps. A separate model, written for this review, replayed each trace a millisecond at a time. It agreed on all 1.5 million turns, and on the four tables.
- 600 random two-hour runs, some with swarms. Clients that stayed awake won time in proportion to their backing, to within about 2%. Where all stayed awake, no debt passed one call to each serial service. Over 4,000 consecutive seeds, a client with a quarter of the backing won 992 first draws.
- 60 spellings of a time, wrong percentages, numbers past 64 bits, an empty file, a byte order mark, CR LF, wide characters, keywords as names, an escape code, a folder, wrong options, and the report piped back in.
- Each limit, and just past those on tasks and total tickets. A million clients, jobs, services or steps, two million `after`s, and a simulated week each took under 8s and 1.5 GB.

### For the owner to decide
These follow the rules as they're written, but could hurt a user. In the workloads, `;` stands for a new line.

1. **A client that finishes in debt never repays it,** and one that sleeps repays nothing until it wakes. README.md gave only the creditor's sleep as a limit, and now gives this too. With `service s serial; client calm 100; task t: run 50ms, call s 5ms; client hog 1; task t rounds 1: call s 50s`, hog gets 50s of the minute, where it expects 0.5s. Calm never sleeps, gets 10s, and stays owed 49.530s however long the run is. Should a serial call's length be limited?
2. **A client that sleeps loses its share to a swarm's serial calls.** With `service s serial; client calm 100; task t: run 50ms, call s 5ms, sleep 50ms; client hog 100; task t copies 500: call s 500ms` for 10m, calm gets 9.9% and is owed 214s. It gets 34.4% if the swarm does `run 500ms`. README.md names this limit, and the report shows it.
3. **A client that sleeps often loses time to a swarm's long turns, and the report doesn't show it.** README.md's figures hold: its share falls from 33.3% to 8.4%, while `off by` reads +0.6%. So do its figures for how far `actual` can stay from `expected`.
4. **`tickets N%` keeps a copy's last ticket,** where the ticket says to round down. It's the open question in NOTES.md, and did no harm in these runs.
