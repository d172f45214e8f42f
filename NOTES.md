# Notes

## Open questions
- May slowed branches that aren't runaways count against the branch around them at a full table? The ticket says that only runaways count toward the three, and also that a loop that starts leaks is still ended whole. But such a loop's leaks can fill the table before any is ended, and then it would be released for good. So I kept rule 8 for while there's room, and added the rule below for a loop of leaks. Its price is that a build with several small, slowed sub-builds can be ended whole at a full table.

README.md gives the limits that the settled ones leave.

## What must always hold
1. I can always log in: ordinary processes never take a slot that's reserved for my login, and a fork never takes the last free one. My login is refused only while an earlier login's own process, not just its descendants, is running in a reserved slot.
2. A process can't escape its branch by outliving its parent.
3. A condemned branch gains no new members.
4. Nothing outside a condemned branch is ended, except by my login's `kill`.
5. My build isn't ended just for being busy, and a runaway is slowed before it's ended.
6. The governor works when memory has run out: it allocates nothing after it starts, and never runs out of records.
7. A full table never gets a branch slowed when a smaller branch inside it holds half of the ordinary slots.
8. While an ordinary slot is free, no branch is condemned unless it was slowed for copying itself, or three runaways are in it or were ended in it. A runaway is a branch that's slowed for copying itself, or was condemned. A kill is never one of the three, but a condemned branch that a kill finishes off is.
9. A branch is never slowed for a full table unless it grew by a quarter of the ordinary slots itself, in the last hours.
10. My login, and nothing else, can kill or spare, however full the table is.
11. A kill leaves nothing of the branches that it names, not even an orphan, and ends nothing else.
12. The governor never ends a spared process.
13. Every queued job starts once, in its turn, or the timeline says that it never did.
14. No job is left waiting while there's room for it, which is a free ordinary slot.
15. However the room changes, each of a slowed branch's queues lets through, in any second, at most three forks plus twice the highest pace of that second.
16. A founder is shown as `(exited)` exactly when it's no longer running.

## Other rules
- A fork takes 1 ms, and so does a new process's start. An exit frees its slot at once, so there are no zombies.
- A fork that finds the table full is tried again every 100 ms. A `start` or a `login` is tried once.
- A `start`, `login` or `queue` comes before anything else that happens at the instant when it's due. So a job that's due just as a slot is given up waits for 0.000s.
- A waiting job is ahead of a login too, which then takes a reserved slot.
- When the governor ends a branch, a waiting job starts after each process that it ends, and so before the `ended` line.
- A process whose fork is denied goes on to its next step, so some of a condemned branch may finish before they're ended.
- A login takes an ordinary slot if there is one.
- A login's descendants are governed like any others.
- Growth of under 8 processes is never held against a branch. So nobody is blamed for a full table if the smallest branch that holds half grew by less than that in the last hours.
- Growth is taken to the nearest whole process, as the evidence shows it, before it's compared with a limit.
- A family that copies itself is judged by the growth of its eldest copier, even one that has exited. So it isn't slowed while its young only replace its old.
- A child answers for its own growth once it's 10 s old, or has a quarter of its parent's branch or half of that branch's growth. So beside a runaway, a small new build can get its shell slowed for a few seconds.
- Once a founder has been cleared of starting too many children, it isn't looked at again for a millisecond for each thousand that it has.
- While a branch, or one in it, is slowed, it isn't blamed for a full table, and what it took isn't held against the branches in it. The next line is the exception.
- A branch that's slowed for starting children is taken for a loop of leaks if it's due for release, but is still asking at a full table with three slowed or ended branches in it. For the rest of that slowing it gets a strike whenever it asks at a full table. Neither happens while it holds under a 16th of the ordinary slots, has a runaway in it, or has a quarter of itself in one child. One that holds half and has had nothing ended in it is released instead, as it can then be slowed for the full table.
- If many small or very slow families fill the table between them, nobody is blamed. The reserve still lets the owner in.
- The slowed branches share a pace of a 32nd of the room each second, with at least one fork a second each. A branch's founder has a second queue, at the same pace.
- A fork whose turn has come, but whose queue is at its limit, counts as delayed and asks again every half second. The limit is reckoned over the last 1.0 to 1.1 s, so a queue that's close to it may be held a little early.
- A branch that's slowed for starting children only answers for its founder's forks. If half of it is orphans, it also answers for those of the founder's children of under 10 s, and their families.
- A fork waits in the queue of the nearest branch around it that delays it. Even one that isn't delayed is kept out of the reserve, if it's in a slowed branch.
- A runaway that was ended only counts for the nearest branch around it that was slowed at the time, and only until that's released or slowed anew.
- Strikes needn't be consecutive. A branch isn't released within 10 s of one, unless it was slowed for a full table and there's room again.
- A fork that was delayed keeps a copier from being released until it happens, is denied or its process is gone. It may be waiting in the queue of another branch, inside the copier or around it.
- At most one branch is condemned to make room at each review: the largest that holds no spared process.
- At most one branch for every 8 slots, and one more, can be slowed at once.
- A process that's over 64 branches deep founds no branch, and is judged with its parent's.
- The number of reviews in a `condemned` line is the branch's strikes, which can be over ten. A branch that was slowed for a full table, and then for copying itself, is reported as a copier.
- A branch's line in the report may skip ancestors that have exited.
- In the report, a process is innocent if no branch that it was in was ever condemned or killed. A branch that was already empty when a kill named it wasn't killed.
- A loop has to contain a `fork` or some `work`.
- A login may use `top`, `kill` and `spare` while its own branch is slowed, and even once it's condemned, until it's ended itself.
- A NAME's branches are settled before a kill ends anyone. A process that's in several of them counts once.
- A pid in a NAME is written like any other number in a script. No process has pid 0, so that matches nothing.
- A branch that could be condemned for room gets its `kept` line even if a larger one would have gone first. One that's slowed anew, for copying itself, can get a second.
