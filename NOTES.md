# Notes

## Open questions about the spec
None.

## Rules that must always hold
1. One client's swarm of tasks leaves the others their share: issuing more tickets in a client's currency never increases that client's total backing.
2. Active tickets divide their backing exactly, and the remainders are assigned consistently.
3. A loan returns in full when its call ends.
4. A sleeping task never wins a draw.
5. Every task that's awake has a chance in every draw, except while its client would hand the turn over.
6. In the long run, clients that stay awake win time with their base tickets in proportion to their backing, however short their turns are, and none wins less than its share of all the backing.
7. The report accounts for every millisecond, and the same workload and seed give the same report.
8. Each client's `actual` plus its `owed` is exactly the time that its base tickets won, and the `owed` column adds up to zero.
9. A client in debt keeps no turn while a client with credit is awake, and never repays more than its debt. Credit and debt are what's left after write-offs.
10. Debts change no client's backing, and play no part in the first pick.
11. No task does anything before every copy of every job that it's after has finished, and it's held no longer than that, or its `start`.
12. A job's `actual`, `waited` and `slept` add up exactly to the time from `began` to its finish, or to the end of the run. A client's jobs add up to its `actual`.
13. `due` and `--jobs` change no draw, and `after` changes no client's backing.
14. A percentage step changes only the tickets of the copy that takes it, and never raises them. It never takes the last one, even if the copy then sleeps or finishes.
15. At every draw, no finished client is in debt, and all the credit equals all the debt.
16. A write-off cancels exactly the finished clients' debts, and puts nobody in debt.

## Other rules
- A turn is never interrupted. A task that wakes during one joins the next draw, and expects time from then on. It isn't owed the wait.
- A turn ends with its step, even if the next step is another `run`. The last turn is cut short when the time is up.
- Expected time is what a perfectly smooth scheduler would have given: each turn is split among the clients in that draw by their backing, and among a client's tasks by their tickets. It doesn't look at compensation.
- Compensation isn't backing. It gives back the time that a short turn left unused.
- A call to a serial service may be of any length.
- A service has no tickets or work of its own. It runs only on loans, and doesn't call other services.
- A task and a client keep their compensation through a sleep. A loan carries the task's compensation, and a service's short turn compensates the lender.
- A handed turn that a serial service spends on a third client's call still repays the giver's debt. The third client then owes that time, and the receiver keeps its credit.
- A task's worth includes its compensation. A client whose tasks are all asleep is worth nothing, and earns no credit for that time.
- A task whose job hasn't begun is shown as asleep, with the tickets that its line gives it. It counts toward the limits on tasks and tickets all the same.
- A job that hasn't begun is `missed` once the run reaches its `due`, like any other unfinished job. A `due` may be earlier than the job's `start`.
- Every task needs a `run` or a `call` step. A client may have no tasks.
- A line ends with LF or CR LF. One with another kind of line break in the middle is refused, even in a comment.
- Names are single words, without `/`, `,`, `:`, `#`, control characters or any kind of space. Services' names have to differ, as do clients', and those of one client's tasks. They're compared byte for byte.
- A task counts toward its currency's limit with the most tickets that it can ever hold.
- The report's `share` is of the time that wasn't idle, and its `calls` are those that ended. Each expected time is rounded to the nearest millisecond by itself, and `off by` uses the rounded time.
