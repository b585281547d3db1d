# Notes

## Open questions about the spec
- **Whose work does a loan pay for?** By default, the lender's own call, so that a swarm can't spend other clients' tickets by filling a service's queue. A service that's marked `serial` works on one call at a time, and there a waiting task's loan pays for the call in its way, even another client's. That's never paid back, so a swarm can use it. A client with `run 300ms, call s 40ms` gets 34% of the processor for its own work beside an equal one that does `call s 10s, run 10s`, and 12% beside 2,000 copies of that task. The `owed` column shows the loss. The alternative is to charge that time to the client whose call it was.

## Rules that must always hold
1. One client's swarm of tasks leaves the others their share: issuing more tickets in a client's currency never increases that client's total backing.
2. Active tickets divide their backing exactly, and the remainders are assigned consistently.
3. A loan returns in full when its call ends.
4. A sleeping task never wins a draw.
5. Every task that's awake has a chance in every draw.
6. In the long run, clients that stay awake win time with their base tickets in proportion to their backing, however short their turns are, and none wins less than its share of all the backing.
7. The report accounts for every millisecond, and the same workload and seed give the same report.
8. Each client's `actual` plus its `owed` is exactly the time that its base tickets won, and the `owed` column adds up to zero.

## Other rules
- A turn is never interrupted. A task that wakes during one joins the next draw, and expects time from then on. It isn't owed the wait.
- A turn ends with its step, even if the next step is another `run`. The last turn is cut short when the time is up.
- Expected time is what a perfectly smooth scheduler would have given: each turn is split among the clients in that draw by their backing, and among a client's tasks by their tickets. It doesn't look at compensation.
- Compensation isn't backing. It gives back the time that a short turn left unused.
- A service has no tickets or work of its own. It runs only on loans, and doesn't call other services.
- A task and a client keep their compensation through a sleep. A loan carries the task's compensation, and a service's short turn compensates the lender.
- A task's worth includes its compensation. A client whose tasks are all asleep is worth nothing, and isn't owed that time later.
- A task that hasn't started is shown as asleep.
- Every task needs a `run` or a `call` step. A client may have no tasks.
- A line ends with LF or CR LF. One with another kind of line break in the middle is refused, even in a comment.
- Names are single words, without `/`, `,`, `:`, `#`, control characters or any kind of space. Services' names have to differ, as do clients', and those of one client's tasks. They're compared byte for byte.
- A task counts toward its currency's limit with the most tickets that it can ever hold.
- The report's `share` is of the time that wasn't idle, and its `calls` are those that ended. Each expected time is rounded to the nearest millisecond by itself, and `off by` uses the rounded time.
