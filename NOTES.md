# Notes

There are no open questions about the spec. README.md explains the words that are used here.

## What must always hold
1. **I can always log in.** Ordinary processes never take a slot that's reserved for my login, and a fork never takes the last free one. My login is refused only while an earlier login's own process, not just its descendants, is running in a reserved slot.
2. **My login, and nothing else, can kill or spare,** however full the table is.
3. **A process can't escape its branch** by outliving its parent.
4. **A condemned branch gains no new members.**
5. **Nothing else is ended but what's condemned or killed.** The governor only ends processes in a condemned branch, and never a spared one. A kill ends all of the branches that it names, even their orphans, and nothing outside them.
6. **My build isn't ended just for being busy,** and a runaway is slowed before it's ended. While an ordinary slot is free, no branch is condemned unless it was slowed for copying itself, or three runaways are in it or were ended in it. A kill is never one of the three, but a condemned branch that a kill finishes off is.
7. **A full table is only blamed on the branch that filled it.** A branch is never slowed for one if a smaller branch inside it holds half of the ordinary slots, or unless it grew by a quarter of them itself in the last hours.
8. **A slowed branch keeps to its pace.** However the room changes, each of its queues lets through, in any second, at most three forks plus twice the highest pace of that second.
9. **No queued job is lost, or left waiting while an ordinary slot is free.** Each starts once, in its turn, or the timeline says that it never did.
10. **The governor works when memory has run out.** It allocates nothing after it starts, and never runs out of records.
11. **A founder is shown as `(exited)` exactly when it's no longer running.**

## Other rules

### The machine
- A fork takes 1 ms, and so does a new process's start. An exit frees its slot at once, so there are no zombies.
- A fork that finds the table full is tried again every 100 ms, but a `login` is tried only once. A process whose fork is denied goes on to its next step, so some of a condemned branch may finish before they're ended.
- A `start`, `login` or `queue` comes before anything else that happens at the instant when it's due. So a job that's due just as a slot is given up waits for 0.000s.
- A waiting job is ahead of a login too, which then takes a reserved slot.
- When the governor ends a branch, a waiting job starts after each process that it ends, and so before the `ended` line.
- A loop has to contain a `fork` or some `work`.

### Who is slowed
- Growth is taken to the nearest whole process, as the evidence shows it. Growth of under 8 is never held against a branch, even the smallest that holds half of a full table.
- A family that copies itself is judged by the growth of its eldest copier, even one that has exited. So it isn't slowed while its young only replace its old.
- A child answers for its own growth once it's 10 s old, or has a quarter of its parent's branch or half of that branch's growth. So beside a runaway, a small new build can get its shell slowed for a few seconds.
- Once a founder has been cleared of starting too many children, it isn't looked at again for a millisecond for each thousand that it has.
- While a branch, or one in it, is slowed, it isn't blamed for a full table, and what it took isn't held against the branches in it. A loop of leaks, below, is the exception.
- If many small or very slow families fill the table between them, nobody is blamed.
- A process that's over 64 branches deep founds no branch, and is judged with its parent's.

### A slowed branch's queues
- The slowed branches share a pace of a 32nd of the room each second, with at least one fork a second each. A branch's founder has a second queue, at the same pace.
- A branch that's slowed for starting children leaves orphans if half of it is orphans. The new children whose forks it then answers for are those of under 10 s, with their families.
- A fork waits in the queue of the nearest branch around it that delays it. Even one that isn't delayed is kept out of the reserve, if it's in a slowed branch.
- A fork whose turn has come, but whose queue is at its limit, counts as delayed and asks again every half second. The limit is reckoned over the last 1.0 to 1.1 s, so a queue that's close to it may be held a little early.

### Reviews
- Strikes needn't be consecutive. A branch isn't released within 10 s of one, unless it was slowed for a full table and there's room again.
- A fork that was delayed keeps a copier from being released until it happens, is denied or its process is gone. It may be waiting in the queue of another branch, inside the copier or around it.
- A runaway that was ended only counts for the nearest branch around it that was slowed at the time, and only until that's released or slowed anew.
- A branch that's slowed for starting children is taken for a *loop of leaks* if it's due for release, but is still asking at a full table with three slowed or ended branches in it. For the rest of that slowing it gets a strike whenever it asks at a full table. Neither happens while it holds under a 16th of the ordinary slots, has a runaway in it, or has a quarter of itself in one child. One that holds half and has had nothing ended in it is released instead, as it can then be slowed for the full table.
- At most one branch is condemned to make room at each review: the largest that holds no spared process.

### A login's commands
- A login and its descendants are slowed and condemned like any other family. It may still use `top`, `kill` and `spare` then, until it's ended itself.
- A name's branches are settled before a kill ends anyone. A process that's in several of them counts once, and a branch that was already empty doesn't count as killed.
- A name's pid is written like any other number in a script. No process has pid 0, so that matches nothing.

### The report
- The number of reviews in a `condemned` line is the branch's strikes, which can be over ten. A branch that was slowed for a full table, and then for copying itself, is reported as a copier.
- A branch's line may skip ancestors that have exited.
- A branch that could be condemned for room gets its `kept` line even if a larger one would have gone first. One that's slowed anew, for copying itself, can get a second.
