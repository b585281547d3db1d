# Notes

## Open questions about the spec
None.

## Rules that must always hold
1. One client's swarm of tasks leaves the others their share: issuing more tickets in a client's currency never increases that client's total backing. Debts and `after` change no client's backing either.
2. Active tickets divide their backing exactly, and the remainders are assigned consistently.
3. A loan returns in full when its call ends.
4. A sleeping task never wins a draw. Every task that's awake has a chance in every draw, except while its client would hand the turn over.
5. In the long run, clients that stay awake win time with their base tickets in proportion to their backing, however short their turns are, and none wins less than its share of all the backing.
6. The same workload and seed give the same report, and `due` and `--jobs` change no draw.
7. The report accounts for every millisecond. Each client's `actual` plus its `owed` is exactly the time that its base tickets won, and its jobs add up to its `actual`. A job's `actual`, `waited` and `slept` add up exactly to the time from `began` to its finish, or to the end of the run.
8. The debts balance. The `owed` column adds up to zero, and credit and debt are what's left of it after write-offs. A write-off cancels exactly the finished clients' debts, and puts nobody in debt, so at every draw no finished client is in debt, and all the credit equals all the debt.
9. Debts play no part in the first pick. After it, a client in debt keeps no turn while a client with credit is awake, and never repays more than its debt.
10. No task does anything before every copy of every job that it's after has finished, and it waits to begin no longer than that, or its `start`.
11. A percentage step changes only the tickets of the copy that takes it, and never raises them. It never takes the last one, even if the copy then sleeps or finishes.

## Other rules
- A task's expected time is its part of its client's: each turn's is split among the client's tasks in that draw, by their tickets. Expected time doesn't look at compensation.
- A task that wakes during a turn expects time only from the next draw on, and isn't owed the wait.
- A service has no tickets or work of its own, and doesn't call other services.
- A task and a client keep their compensation through a sleep. A loan carries the task's compensation, and a service's short turn compensates the lender.
- A handed turn that a serial service spends on a third client's call still repays the giver's debt. The third client then owes that time, and the receiver keeps its credit.
- A task's worth includes its compensation. A client whose tasks are all asleep is worth nothing, and earns no credit for that time.
- A task whose job hasn't begun is shown with the tickets that its line gives it.
- Every task counts toward the limits on tasks and tickets, whether or not its job has begun, and with the most tickets that it can ever hold.
- A `due` may be earlier than the job's `start`.
- Every task needs a `run` or a `call` step. A client may have no tasks.
- A line ends with LF or CR LF. One with another kind of line break in the middle is refused, even in a comment.
- Names are single words, without `/`, `,`, `:`, `#`, control characters or any kind of space. Services' names have to differ, as do clients', and those of one client's tasks. They're compared byte for byte.
- The report's `calls` are those that ended. Each expected time is rounded to the nearest millisecond by itself, and `off by` uses the rounded time.
