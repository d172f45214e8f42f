# Reviews

## 2027-01-09, of 8354c75

I ran 8,000 generated scripts of forks, logins, queues and commands on 2 to 1,024 slots, and checked that each report adds up: processes ended, forks delayed, jobs that waited, and a slowing before each condemnation. None panicked or failed a check. Four took over 20 s and were cut off unchecked. By hand I tried odd times, pids and names, CRLF, a byte order mark, a script cut short or reached through a link, a report piped back in, a full disk, a bomb after 35,999 years, families over 64 deep, tables that stay full, and most of README.md's limits. I didn't run the largest table.

Scripts below have `;` for a new line. Run one with `tr ';' '\n' | tmp/main -`.

### Bugs, worst first

**1. A slowed branch forks far faster than its pace.** After a spell at a full table, it takes all the room that the owner makes.

    stop 20m; at 0s start svc; at 1m login me; at 15m login rescue; at 901s start backup
    program svc; repeat 400; fork idle; work 100ms; end; end
    program idle; work 1h; end
    program me; spare me; fork bomb; end
    program bomb; repeat; fork bomb; end; end
    program rescue; kill svc; work 200ms; top; end
    program backup; work 1s; end

- Right: the kill frees 400 slots. NOTES.md gives slowed branches "a 32nd of the room each second", which is 12.5 forks, or 25 with the founder's queue. So `top` should find room for about 395, and the backup should start.
- Seen: the bomb, which `top` still lists as slowed, took all 400 within 0.2 s. The timeline has `1017 alive, room for 0 more`, and then `backup couldn't start: no room`.

The pace is also exceeded on the way to a full table, though README.md says that it "drops with the room":

    stop 60s; at 0s login me
    program me; spare me; fork bomb; repeat 60; work 1s; top; end; end
    program bomb; repeat; fork bomb; end; end

- Right: with room for 46, about 3 forks in the next second, counting both queues.
- Seen: room for 46 at 24.002s, 25 at 25.002s and 6 at 26.002s, which is about 20 forks a second.

**2. A table that stays full takes minutes to simulate, though nothing changes.**

    slots 32768; stop 1h; at 0s login me
    program me; spare me; fork bomb; end
    program bomb; repeat; fork bomb; end; end

- Right: a report in seconds. The table is full within the first minute, which takes 1.5 s to run, and no process is born or exits after that. README.md describes this case, and gives half a minute for a bomb on a table 128 times the size.
- Seen: 322 s. On the default table with `stop 24h` it's 83 s. Without any `spare`, 2,000 of question 1's backups, queued at 0s on the default table, take 69 s with `stop 24h`.

**3. In a family over 64 deep, `top` shows a founder who has exited as alive.**

    stop 200s; at 0s start relay; at 140s login me
    program relay; work 1s; fork relay; work 70s; end
    program me; top; end

- Right: `relay[1] (exited) > relay[64] (exited) > …`, or a line that skips relay[64]. It exited at about 134 s, and the 71 that are alive are 70 to 140.
- Seen: `relay[1] (exited) > relay[64] > relay[73] > …`.

### For the owner to decide

Each of these follows the rules as they're written, and could hurt a user.

1. **Should queued jobs be able to jam the table for good?** A job goes ahead of any fork, so jobs that each need a child can come to hold every slot. Nobody is blamed, and README.md doesn't give this limit. I queued 100 backups, one every 200 ms, with `slots 32; reserve 1; stop 1h; program backup; fork tar; wait; end; program tar; work 5s; end`. 21 finished, 31 were stuck for the rest of the hour, and 48 never got a slot. As `start`s, 61 finished.
2. **Should an orphan be out of reach of its parent's name?** With `at 0s start sh; at 5s login me; program sh; fork deploy; end; program deploy; fork daemon; end; program daemon; work 1h; end; program me; kill deploy; end`, the kill ends 0 processes, and the daemon lives. If `sh` is still running, it ends 1. README.md allows this ("unless a `branch:` line would skip it"), but SPEC.md says that a process can't escape its branch by outliving its parent.
3. **Should a daemon that restarts itself be ended for its jobs' growth?** With `stop 10m; at 0s start cron; program cron; fork job; work 3s; fork cron; end; program job; repeat 20; fork cc; end; wait; end; program cc; work 60s; end`, cron[1] is condemned as a copier at 34 s, with room for 766 more. There's only ever one cron at work. Written as a loop, the same work levels off at 421 processes and is never slowed.
4. **Should a long queue get a build ended?** This is NOTES.md's second question, and I saw it too. On 32 slots, 160 jobs of 1 s queued at 5s got a build of 20 at a time ended. As `start`s they didn't.
5. **Are README.md's other limits still acceptable?** Most were settled in earlier tickets. I saw each of these:
   - Innocent work is ended: a build that fills the table, a build ahead of a larger slow leak, an init with its daemons, and a shell with its editor (demo/rescue.forks without the `spare`).
   - A runaway is never ended: a leak of a process every 10 s, one that holds under half, a slow bomb on 64 slots, a loop that starts bombs, and a spared bomb.
   - After a slow leak that was started from a login, the owner gets in but can't fork.
