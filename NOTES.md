# Notes

There are no open questions about the spec. README.md explains the words that are used here.

## What must always hold
1. **I can always log in.** Ordinary processes never take a slot that's reserved for my login, and a fork never takes the last free one. My login is refused only while an earlier login's own process, not just its descendants, is running in a reserved slot.
2. **My login, and nothing else, can kill or spare,** however full the table is.
3. **A process can't escape its branch** by outliving its parent.
4. **A condemned branch gains no new members.**
5. **Only what's condemned or killed is ended.** The governor only ends processes in a condemned branch, and never a spared one. A kill ends all of the branches that it names, even their orphans, and nothing outside them.
6. **My build isn't ended just for being busy,** and a runaway is slowed before it's ended. While an ordinary slot is free, no branch is condemned unless it was slowed for copying itself, or three runaways are in it or were ended in it. A kill is never one of the three, but a condemned branch that a kill finishes off is.
7. **Blame for a full table is kept narrow.** A branch is never slowed for one if a smaller branch inside it holds half of the ordinary slots, or unless it grew by a quarter of them itself in the last hours.
8. **A slowed branch keeps to its pace.** However the room changes, each of its queues lets through, in any second, at most three forks plus twice the highest pace of that second.
9. **No queued job is lost, or left waiting while an ordinary slot is free.** Each starts once, in its turn, or the timeline says that it never did.
10. **The governor works when memory has run out.** It allocates nothing after it starts, and never runs out of records.
11. **A founder is shown as `(exited)` exactly when it's no longer running.**

## Other rules

### The machine
- A fork takes 1 ms, and so does a new process's start. An exit frees its slot at once, so there are no zombies.
- A fork that finds the table full is tried again every 100 ms for as long as it stays full, but a `login` is tried only once. A process whose fork is denied goes on to its next step, so some of a condemned branch may finish before they're ended.
- A `start`, `login` or `queue` comes before anything else that happens at the instant when it's due. So a job that's due just as a slot is given up waits for 0.000s.
- A loop has to contain a `fork` or some `work`.
- Each `start`, `login` or `queue` that never happened gets a line at the end of the timeline, by when it was due and then in the script's order. The exit code is still 0.

### Queued jobs
- Jobs go by when they were due, and then in the script's order. One takes an ordinary slot in the instant that it's given up, ahead of any fork, `start` or login. The login then takes a reserved slot, which a job never does.
- When the governor ends a branch, a job starts after each process that it ends, and so before the `ended` line. A `kill` finishes and prints its line first, and then jobs start, before the login's next step.
- Until it starts, a job has no pid, and isn't seen by `top`, `kill`, `spare` or the tables. From then on it's like any process from a `start`, and its wait isn't part of `mean run` or `waited`.
- Each job that's still waiting at the stop gets a `never got a slot` line, in its turn and before any `never happened` lines.

### Who is slowed
- Growth is taken to the nearest whole process, as the evidence shows it. Growth of under 8 is never held against a branch, even the smallest that holds half of a full table.
- A family that copies itself is judged by the growth of its eldest copier, even one that has exited. So it isn't slowed while its young only replace its old.
- A child answers for its own growth once it's 10 s old, or has a quarter of its parent's branch or half of that branch's growth. So beside a runaway, a small new build can get its shell slowed for a few seconds.
- Once a founder has been cleared of starting too many children, it isn't looked at again for a millisecond for each thousand that it has.
- While a branch, or one in it, is slowed, it isn't blamed for a full table, and what it took isn't held against the branches in it. A loop of leaks, below, is the exception.
- If many small or very slow families fill the table between them, nobody is blamed. Then every fork just finds no room, as does one from outside a branch that is blamed.
- A process that's over 64 branches deep founds no branch, and is judged with its parent's.

### A slowed branch's queues
- The slowed branches share a pace of a 32nd of the room each second, with at least one fork a second each. A branch's founder has a second queue, at the same pace.
- A branch that's slowed for starting children only answers for its founder's forks. If half of it is orphans, it also answers for those of the founder's children of under 10 s, and their families. It delays no others, so a build's jobs run at full speed, unless a runaway is in it or was ended in it.
- A fork waits in the queue of the nearest branch around it that delays it. Even one that isn't delayed is kept out of the reserve, if it's in a slowed branch.
- A fork whose turn has come, but whose queue is at its limit, counts as delayed and asks again every half second. The limit is reckoned over the last 1.0 to 1.1 s, so a queue that's close to it may be held a little early.

### Reviews
- Strikes needn't be consecutive. A branch isn't released within 10 s of one, except that a branch that was slowed for a full table is released as soon as over an eighth of the ordinary slots is free.
- A fork that was delayed keeps a copier from being released until it happens, is denied or its process is gone. It may be waiting in the queue of another branch, inside the copier or around it.
- A runaway that was ended only counts for the nearest branch around it that was slowed at the time, and only until that's released or slowed anew.
- A branch that's slowed for starting children is taken for a *loop of leaks* if it's due for release, but is still asking at a full table with three slowed or ended branches in it. For the rest of that slowing it gets a strike whenever it asks at a full table. Neither happens while it holds under a 16th of the ordinary slots, has a runaway in it, or has a quarter of itself in one child. One that holds half and has had nothing ended in it is released instead, as it can then be slowed for the full table.
- At most one branch is condemned to make room at each review: the largest that holds no spared process.
- A branch that holds a spared process gets strikes and is released like any other. Once its spared processes have gone, it can be condemned at its next strike.

### A login's commands
- `top`, `kill` and `spare` take no time and no slot, and are never delayed. Any process but a login, even a login's child, gets a line that says it was refused, and goes on.
- A login and its descendants are slowed and condemned like any other family. It may still use its commands then, until it's ended itself.
- `top` breaks ties between programs by their order of definition, and between branches by the lower pid. It leaves out a branch of one process, and any that has three quarters of its processes in a single branch inside it. `slowed` and `condemned` are said of that very branch, and `spared` of any process in it.
- An unknown program or a malformed pid in a name is a mistake in the script. A pid is written like any other number. A name that matches nothing counts 0, and no process has pid 0.
- A name's branches are settled before a kill ends anyone, and a process that's in several of them counts once. A kill may name other logins, and branches inside its own. A spare may name the login's own branch too, and doesn't count a condemned process.

### The report
- The tables count a killed branch as condemned, with all its past members, unless it was already empty.
- A slowed or condemned branch that a kill empties gets its usual closing line when the governor next notices. An `ended` line counts only those that the governor ended.
- A branch that was slowed for a full table is condemned as `it kept asking for forks at a full table`. If over an eighth is free, it's released as `the table has room again`, even if its growth has faded too. Any other branch is condemned as `it kept growing while slowed`, even if some of its strikes were only for asking at a full table.
- The number of reviews in a `condemned` line is the branch's strikes, which can be over ten. A branch that was slowed for a full table, and then for copying itself, is reported as a copier.
- A branch's line may skip ancestors that have exited.
- A branch that holds a spared process gets a `kept` line the first time in each slowing that it's fit to be condemned, even if a larger one would have gone first to make room. One that's slowed anew, for copying itself, can get a second.
