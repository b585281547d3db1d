# Notes

## Open questions about the spec
SPEC.md is a brief, so these were decided here.

- **Whose work does a loan pay for?** By default, the lender's own call, so that a swarm can't spend other clients' tickets by filling a service's queue. A service that's marked `serial` works on one call at a time, and there a waiting task's loan pays for the call in its way, even another client's. The report shows that time.
- **Does compensation count as backing?** No. A short turn raises the odds of the task within its currency, and of the client among the clients, until each next wins. That gives back the time that was left unused, and doesn't change the backing.
- **What is expected time?** The time that a perfectly smooth scheduler would have given: each turn is split among the clients in that draw by their backing, and among a client's tasks by their tickets. It doesn't look at compensation, so it shows whether compensation works.
- **Does a service have tickets or work of its own?** No. It runs only on loans, and doesn't call other services.

## Rules that must always hold
1. One client's swarm of tasks leaves the others their share: issuing more tickets in a client's currency never increases that client's total backing.
2. Active tickets divide their backing exactly, and the remainders are assigned consistently.
3. A loan returns in full when its call ends.
4. A sleeping task never wins a draw.
5. Every task that's awake has a chance in every draw.
6. Nobody gains or loses time by taking short turns.
7. The report accounts for every millisecond, and the same workload and seed give the same report.
