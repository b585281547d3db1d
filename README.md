# Lottery Shares for Clients

`lottery` shows how one processor would be shared among several clients, if a lottery chose whose work runs next. It's for someone like a freelancer who runs builds for six clients on one workstation, and wants to know that one client's swarm of tasks will leave the others their share. You describe the clients and their tasks in a text file, called a *workload*. The program simulates them, and reports the time that each client got beside the time that it should expect. It runs no real work.

## The idea

- The processor works in *turns*, and each one goes to the task whose ticket wins a *draw*. The *quantum* is the longest that a turn can last.
- You give each client some *base tickets*, which are its *backing*. A client with twice the backing should get twice the time.
- Each client has its own *currency*, which is the tickets that its tasks hold. They divide the client's backing among its tasks, so issuing more of them doesn't add to that backing.
- A task is in the draw, and its tickets are *active*, only while it's awake. So is a client, while any of its tasks is.
- A *service*, such as a cache, works for any client's tasks. A task that calls one makes it a *loan* of its tickets until the call ends, and the service runs in the turns that they win. A *serial* service finishes one call before it begins another.
- A turn that ends early earns *compensation*: the tickets that won it count for more until they next win. That gives back the time that was left unused, and isn't backing.

## Running it

This workload is in examples/freelancer.txt. A `client` line gives a client's name and its backing, and each `task` line below it gives steps that the task repeats.

    # Six clients share one workstation. After a minute, fjord starts a swarm of 2,000 tasks.
    quantum 10ms

    service cache
    service signer serial

    client acme 300
      task compile copies 4 tickets 200: run 400ms, call cache 30ms
      task release: run 2s, call signer 40ms

    client birch 200
      task test copies 8: run 150ms, sleep 50ms

    # Every turn is short, so cedar relies on compensation.
    client cedar 200
      task lint: run 3ms

    # This one is usually asleep, and expects time only when it's awake.
    client delta 100
      task watch: sleep 500ms, run 60ms, call cache 5ms

    client ember 100
      task package: run 300ms, call signer 40ms

    client fjord 100
      task build: run 1s
      task fuzz copies 2000 tickets 1000 start 1m: run 20ms, call cache 10ms

From the top of the project, build the program and simulate ten minutes of that workload:

    stet build -o tmp/lottery
    tmp/lottery examples/freelancer.txt --for 10m

The report shows that fjord, despite its swarm, gets about what ember does, which has the same backing:

    Simulated 600.000s in 89,824 turns, and was idle for 0.000s.

    client  backing  tasks   turns  expected    actual  off by  share  on loan    owed
    acme        300      5  18,834  188.737s  188.331s   -0.2%  31.4%  12.010s  0.000s
    birch       200      8  12,481  125.825s  124.810s   -0.8%  20.8%   0.000s  0.000s
    cedar       200      1  42,233  125.825s  126.699s   +0.7%  21.1%   0.000s  0.000s
    delta       100      1   3,640   33.788s   33.800s   +0.0%   5.6%   2.600s  0.000s
    ember       100      1   6,304   62.912s   63.040s   +0.2%  10.5%   7.400s  0.000s
    fjord       100  2,001   6,332   62.912s   63.320s   +0.6%  10.6%  12.590s  0.000s

    service  calls     time  share
    cache    2,166  26.800s   4.5%
    signer     195   7.800s   1.3%

| Column | What it shows |
|-|-|
| `turns`, `actual` | They count the work that was done for the client's tasks, whoever's tickets won it. |
| `expected` | This is the client's time if every turn were split among the clients in that draw, by their backing. |
| `off by` | This is how far `actual` is from `expected`. |
| `share` | This is the client's or the service's part of the time that wasn't idle. |
| `on loan` | This is the part of `actual` that ran in services. |
| `owed` | This is the time that the client's base tickets won, less its `actual`. See [Repayment](#repayment). |

Some workloads don't get the shares that their tickets suggest, so read [Limits](#limits) before you rely on a report.

| Option | What it does |
|-|-|
| `--for TIME` | It sets how long to simulate, which is 60s by default. The run stops sooner if every task finishes. |
| `--seed N` | It chooses the draws, and is 1 by default. |
| `--jobs` | It adds a row for each `task` line, with when that began and finished. See [Stages](#stages). |
| `--tasks` | It adds a row for each task, with its state, its tickets and their worth in base tickets at the end. |
| `--trace` | It prints each turn's winning ticket and who ran. If one client handed the turn to another, the line ends with `repaid by` and the giver. |

A file named `-` is standard input. The exit code is 1 for a mistake in the workload, 2 for a wrong option or a file that can't be read, and 3 if output was lost.

## Workloads

A workload has four kinds of line, and a comment begins with `#`.

    # A comment.
    quantum 10ms
    service cache
    service signer serial

    client acme 300
      task compile copies 4: run 400ms, call cache 30ms, sleep 1s
      task release tickets 50 start 5s rounds 1: run 2s, tickets 900, call signer 40ms

| Line | What it means |
|-|-|
| `quantum TIME` | It sets the longest turn, which is 10ms by default and at most 1s. |
| `service NAME` | It declares a service, which works on the call whose lent ticket won. Put it above its callers. |
| `service NAME serial` | It declares a serial service. Every waiting caller's loan pays for the call in progress, and the next loan to win goes in next. |
| `client NAME N` | It declares a client, whose currency is backed by N base tickets. |
| `task NAME OPTIONS: STEPS` | It declares a task of the client above. The options are `copies N` (1 by default), `tickets N` for each copy (100), `start TIME` (at once), `rounds N`, the number of times through the steps (forever), and `after NAME` and `due TIME`, which are under Stages. |

| Step | What the task does |
|-|-|
| `run TIME` | It uses the processor for that long. |
| `call SERVICE TIME` | It blocks, and lends its tickets to the service until that has done so much work for it. |
| `sleep TIME` | It leaves the draw for that long. |
| `tickets N` | It issues or destroys tickets in its client's currency, so that it holds N. |
| `tickets N%` | It keeps N percent of the tickets that it holds, rounded down, and destroys the rest. It always keeps at least one, so that it can still win. N is a whole number from 1 to 100. |

A percentage lets a long job give way to its client's fresh work, as in `task soak copies 4 rounds 5: run 10s, tickets 50%`. Each step rounds by itself and carries into the next round, so 10 tickets and `tickets 75%` give 7, then 5, then 3. Compensation isn't counted among the tickets that a task holds. A serial service can keep a job from giving way, as [Limits](#limits) explains.

Times are whole milliseconds, written like `5ms`, `1.5s` or `2h`, and any other is refused. Zero means at once after `start`, and is refused elsewhere.

## Stages

A *job* is one `task` line, with all its copies. A copy *finishes* when its last step ends, even if that's a sleep that ends during another's turn, and a job finishes when its last copy does.

| Option | What it means |
|-|-|
| `after NAME` | The job can't begin until the named one has finished. That one has to be above it in the same client, and have `rounds`. Give it once for each job to wait for. |
| `due TIME` | This is when the job should have finished, counted from the start of the run. The job needs `rounds`. It changes no draw, and a late job doesn't change the exit code. |

A job *begins* at the latest of its `start` and the finishes of the jobs that it's after. Until then its copies are asleep: they take no steps, lend nothing and expect nothing. This build is in examples/release.txt:

    service signer serial

    client acme 300
      task compile copies 3 rounds 1: run 2s
      task assets rounds 1 after compile: sleep 5s, run 1s
      task test copies 2 rounds 2 after compile due 10s: run 1s
      task release rounds 1 after test after assets due 12s: run 500ms, call signer 1s

`tmp/lottery examples/release.txt --jobs` shows that the release is late, because it had to wait for the assets:

    job           copies  done    began  finished  actual  waited   slept      due    spare
    acme/compile       3     3   0.000s    6.000s  6.000s  0.000s  0.000s        -        -
    acme/assets        1     1   6.000s   12.000s  1.000s  0.000s  5.000s        -        -
    acme/test          2     2   6.000s   10.000s  4.000s  0.000s  0.000s  10.000s   0.000s
    acme/release       1     1  12.000s   13.500s  1.500s  0.000s  0.000s  12.000s  -1.500s

| Column | What it shows |
|-|-|
| `done` | This is how many copies have finished. |
| `began`, `finished` | They show those times, or `-` if the run ended first. What happens exactly at the end of the run counts. |
| `actual` | This is the time spent on its copies' work, whoever's tickets won it. |
| `waited` | This is the time in which a copy was awake, and the processor did another job's work. It counts from the moment of waking, even within a turn. A task in a call is awake, so paying for another job's call is waiting. |
| `slept` | This is the time from `began` in which every unfinished copy was asleep. |
| `spare` | This is `due` less `finished`. For an unfinished job it's `missed` once the run has reached its `due`, and `-` before that. |

`actual`, `waited` and `slept` stop at the job's finish, or else at the end of the run, and are zero for a job that hasn't begun.

## Repayment

A loan that waits at a serial service pays for the call in its way, even another client's, and that time is paid back. A client is *owed* the time that its base tickets have won, less the time spent on its own tasks' work. What's left of that after write-offs is credit if it's above zero, and debt if it's below. A client in debt hands the turns that it wins to those with credit, and its own tasks have no chance while it does.

A client has *finished* when all its tasks have. Its debt can then never be repaid, so it's *written off*. One that's asleep, or has a job still to begin, keeps its debt. Before each draw, the debts of the clients that have finished since the last draw are added up, and that much credit is canceled. It's taken from the client with the most credit, down to zero if need be, then from the next most, and so on. Sleeping and finished clients count, and the first in the file goes first on a tie. No credit lapses otherwise.

A write-off takes no time, uses no random number and prints nothing. The report's `owed` keeps showing what was written off, so a client can be in debt while its `owed` is positive.

## How a turn is drawn

1. The scheduler, which is called the *kernel*, writes off the debts of clients that have finished. Then it picks a client by its base tickets, among those that have a task awake.
2. If that client is in debt, and any client with credit has a task awake, it hands the turn to whichever of those has the most credit, the first in the file on a tie. A task in a call is awake.
3. The kernel picks one part of the backing of the client that now has the turn. A base ticket has a trillion parts, which the client's active tickets divide in the order of the file, each passing its remainder to the next.
4. The holder of that part runs, or the service that it lent its tickets to, until the quantum or the step ends. A handed turn also lasts no longer than the giver's debt or the receiver's credit.
5. If the turn used a fifth of the quantum, the task's tickets count five times over in its currency until it next wins, and so do the base tickets of the client that was picked first. That's compensation. After half a quantum they count twice, and so on.

Both picks search a prefix-sum tree, and the awake clients with credit are kept in a sorted map. On one core, a turn took about 70 ns in the example, and 400 ns with a million tasks.

## Limits

A workload can have a million tasks. A client or a task can hold a million tickets, and a currency can have a billion.

These limits follow from the rules, and can keep a client or a task from the time that you'd expect.

**Sleeps and turns of unequal length**
- A turn is never interrupted, so a client that sleeps often loses time to another's long turns, and `off by` doesn't show it. The remedy is a shorter quantum. With `run 1ms, sleep 1ms`, a client gets 33% of the processor beside an equal one that does `run 1ms`, and 8% once that one adds a swarm that does `run 1h`. With `quantum 1ms`, it keeps its 33% beside the swarm.
- Where tasks sleep or change their tickets between turns of unequal length, `actual` can stay far from `expected` however long the run is, even for a client that stays awake. With `run 1ms, sleep 1ms` beside an equal client's `run 11ms`, they're off by -57% and +20%.

**Repayment**
- Repayment needs both clients to be awake. A client that sleeps too much to use its credit stays owed, and a client in debt repays nothing while it sleeps. Time that's written off never comes back.
- Repayment and write-offs go by the most credit, and not by who paid. So a write-off can take credit that another client's call earned, and a sleeping debtor's debt can still fall on a bystander: while its creditor has the most credit, that one gets the turns that would have repaid the bystander.

**A serial service within one client**
- Tasks don't repay each other, so a serial service overturns the tickets within a client. With `task urgent tickets 900: run 50ms, call s 5ms` beside `task bg: call s 5s` for 10m, urgent holds 90% of the tickets and gets 11.710s of an expected 540s, since its loans pay for bg's calls. This also defeats `tickets N%`: a job that makes long calls to a serial service doesn't give way to work that calls it too. The client's row looks right, and `--tasks` shows it. The remedy is to make them separate clients: backed by 90 and 10, the two get 540s and 60s.

## What's proved

These rules hold for every accepted workload, every seed and every turn. The proofs start from the workload as it was read, and stop at the numbers behind the report: reading the file and printing the tables are only tested. They don't rule out a crash, or a run that never ends.

Each rule is a claim on `next_turn`, under the same heading in src/workstation/turn.stet, unless it ends with the names of the functions or types that claim it.

**Shares.** These are about one draw at a time. The share that a client ends up with isn't proved, and another client's swarm can lower it, as the example of 33% and 8% under Limits shows.
- A client's backing never changes. Issuing tickets doesn't change what its tasks are worth together, or any client's odds in the next draw. (`Workstation`, `Kernel.set_tickets`)
- The first pick follows the *weights* of the clients that have a task awake. Their tasks' tickets and their debts play no part in it. (`Kernel`, `Kernel.draw`, `swarm_takes_no_draw`)
- A weight is a client's base tickets or a task's tickets, times the quantum, over the length of the last turn that it won, rounded down to a millionth of a ticket. A turn compensates only the client of the first pick and the task of the second. (`Holder.weight`, and `next_turn` under The report)
- A client's awake tasks are worth exactly its backing. They divide it by their weights, to within a trillionth of a base ticket each, and the second pick follows that division. (`tasks_are_worth_the_backing`, `shares_are_proportional`, `Kernel.holder_of`)
- Each turn has one draw, which uses the current tickets, compensation and debts. Every task that's awake has a chance in it, unless its client would hand the turn over.

**Repayment.** These don't say that the debt of a client that hasn't finished is ever paid off.
- A client in debt keeps no turn while a client with credit has a task awake. The turn goes to the one of those with the most credit, the first in the file on a tie. Any other client keeps its turn.
- Nobody repays more than their debt, and nobody falls into debt by being repaid.
- What a client is owed changes only when a turn that it won does another client's work, or the other way around, and then by that turn's length. Its credit or debt changes with it, and otherwise only by a write-off just before a draw. (`next_turn`, under The report and Write-offs)

**Write-offs**
- At every draw, no finished client is in debt, and all the credit equals all the debt.
- A write-off cancels exactly the finished clients' debts and as much credit, and puts nobody in debt. It takes a client's credit only if nobody who had more, or as much and is earlier in the file, has any left.

**Sleeps, loans and turns**
- A task wins no turn before its start, while it sleeps, or after it has finished. It's in the first draw after its sleeps end, if it has work left.
- A task's tickets are lent from when its call begins until it ends. They come back in full: only a task's own `tickets` steps change how many it has.
- A loan pays for the lender's own call, unless a serial service has another call to finish.
- A turn lasts until the quantum, the step or the run ends. A handed turn also ends at the length of the debt or the credit, if that's sooner.
- The processor is idle only while no task is awake, and a run stops early only when every task has finished.

**Percentage steps**
- `tickets N%` takes no time, and leaves its copy N percent of its tickets, rounded down, or one if that would be none. Its draws use that number until another `tickets` step changes it. (`Workstation.step_down`, and `next_turn` under Shares and under Sleeps, loans and turns)
- It never raises them, and changes no other task's tickets and no client's base tickets. (`Workstation.step_down`)

**Stages**
- A job begins exactly at the latest of its `start` and the finishes of every copy of every job that it's after. (`jobs_begin_in_order`)
- Until then its copies are asleep: they win nothing, lend nothing and have no work done for them. (`jobs_begin_in_order`, `next_turn`)

**The report.** Its other numbers are only tested.
- The clients' `actual` times and the idle time add up to the time simulated. A turn's time counts only for the task whose work it did. (`usage_by_client`, `next_turn`)
- The clients' time `on loan` adds up to the services' time. (`usage_by_client`)
- Each client's `actual` plus its `owed` is exactly the time that its base tickets won, and `owed` adds up to zero. (`usage_by_client`)
- A job's `began` and `finished` are the times that Stages defines. Its `actual` is its own copies' work, and a client's jobs add up to the client's `actual`. (`usage_by_job`, `jobs_begin_in_order`, `job_finishes_with_its_tasks`)
- Once a job has begun, its `actual`, `waited` and `slept` add up to the time from then to its finish, or to the end of the run. (`usage_by_job`)
- No clock or outside source of random numbers can affect the report. (the top of src/main.stet)

## What's only tested

- Over many draws, wins follow the tickets, and clients that stay awake win time in proportion to their backing, however short their turns are. The proofs say who wins for each random number. They don't say that the numbers are evenly spread, that each draw gets fresh ones, or that `--seed` chooses them.
- Debts stay small while every client is awake: none gets ahead by more than one call to each serial service. So those clients' own work follows their backing too.
- A client that starts after the debtors have finished doesn't pay for them. A write-off uses no random number and prints nothing.
- Expected time is compared with a plain model's on generated workloads, and so is every turn.
- The same model gives a job's `done`, and counts its `waited` and `slept` a millisecond at a time. Those are zero until the job begins.
- `spare` is as Stages defines it, and `due` and `--jobs` change no draw.
- The report's text, its counts and percentages, the `--tasks` table and the trace are compared with worked cases, which include the two reports above. The printed times of generated workloads are read back and added up.
- A correct workload is accepted and read as it's written. A wrong `after`, `due` or percentage is refused, as are too many tasks or base tickets.
- The options and exit codes are as given above, and two runs print the same report.
- Runs end in good time at the largest sizes, with many write-offs, and with many steps that a run never reaches.

## Working on it

`stet prove --thorough` proves the claims, and `stet test --thorough --scripts` runs every test. NOTES.md has the rules that must always hold, and the smaller ones that this page leaves out.

src/main.stet reads a workload with parser.stet, runs it on workstation.stet and prints it with report.stet. The top of src/workstation.stet says what's in each of its parts, and kernel.stet has the draw. A module's tests are beside it, and src/cases/ has whole runs of the command, by subject.
