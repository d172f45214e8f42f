# Reviews

## 2027-01-09, of 8354c75

I ran 8,000 generated scripts of forks, logins, queues and commands on 2 to 1,024 slots, and checked that each report adds up: processes ended, forks delayed, jobs that waited, and a slowing before each condemnation. None panicked or failed a check. Four took over 20 s and were cut off unchecked. By hand I tried odd times, pids and names, CRLF, a byte order mark, a script cut short or reached through a link, a report piped back in, a full disk, a bomb after 35,999 years, families over 64 deep, tables that stay full, and most of README.md's limits. I didn't run the largest table.

Scripts below have `;` for a new line. Run one with `tr ';' '\n' | tmp/main -`.

### Bugs, worst first

**1. A slowed branch forks far faster than its pace.** After a spell at a full table, it takes all the room that the owner makes.

    stop 20m; at 0s start svc; at 1m login me; at 15m login rescue; at 901s start backup
    program svc; repeat 400; fork idle; work 100ms; end; end
    program idle; work 1h; end
    program me; spare me; fork bomb; end
    program bomb; repeat; fork bomb; end; end
    program rescue; kill svc; work 200ms; top; end
    program backup; work 1s; end

- Right: the kill frees 400 slots. NOTES.md gives slowed branches "a 32nd of the room each second", which is 12.5 forks, or 25 with the founder's queue. So `top` should find room for about 395, and the backup should start.
- Seen: the bomb, which `top` still lists as slowed, took all 400 within 0.2 s. The timeline has `1017 alive, room for 0 more`, and then `backup couldn't start: no room`.

The pace is also exceeded on the way to a full table, though README.md says that it "drops with the room":

    stop 60s; at 0s login me
    program me; spare me; fork bomb; repeat 60; work 1s; top; end; end
    program bomb; repeat; fork bomb; end; end

- Right: with room for 46, about 3 forks in the next second, counting both queues.
- Seen: room for 46 at 24.002s, 25 at 25.002s and 6 at 26.002s, which is about 20 forks a second.

**2. A table that stays full takes minutes to simulate, though nothing changes.**

    slots 32768; stop 1h; at 0s login me
    program me; spare me; fork bomb; end
    program bomb; repeat; fork bomb; end; end

- Right: a report in seconds. The table is full within the first minute, which takes 1.5 s to run, and no process is born or exits after that. README.md describes this case, and gives half a minute for a bomb on a table 128 times the size.
- Seen: 322 s. On the default table with `stop 24h` it's 83 s. Without any `spare`, 2,000 of question 1's backups, queued at 0s on the default table, take 69 s with `stop 24h`.

**3. In a family over 64 deep, `top` shows a founder who has exited as alive.**

    stop 200s; at 0s start relay; at 140s login me
    program relay; work 1s; fork relay; work 70s; end
    program me; top; end

- Right: `relay[1] (exited) > relay[64] (exited) > …`, or a line that skips relay[64]. It exited at about 134 s, and the 71 that are alive are 70 to 140.
- Seen: `relay[1] (exited) > relay[64] > relay[73] > …`.

### For the owner to decide

Each of these follows the rules as they're written, and could hurt a user.

1. **Should queued jobs be able to jam the table for good?** A job goes ahead of any fork, so jobs that each need a child can come to hold every slot. Nobody is blamed, and README.md doesn't give this limit. I queued 100 backups, one every 200 ms, with `slots 32; reserve 1; stop 1h; program backup; fork tar; wait; end; program tar; work 5s; end`. 21 finished, 31 were stuck for the rest of the hour, and 48 never got a slot. As `start`s, 61 finished.
2. **Should an orphan be out of reach of its parent's name?** With `at 0s start sh; at 5s login me; program sh; fork deploy; end; program deploy; fork daemon; end; program daemon; work 1h; end; program me; kill deploy; end`, the kill ends 0 processes, and the daemon lives. If `sh` is still running, it ends 1. README.md allows this ("unless a `branch:` line would skip it"), but SPEC.md says that a process can't escape its branch by outliving its parent.
3. **Should a daemon that restarts itself be ended for its jobs' growth?** With `stop 10m; at 0s start cron; program cron; fork job; work 3s; fork cron; end; program job; repeat 20; fork cc; end; wait; end; program cc; work 60s; end`, cron[1] is condemned as a copier at 34 s, with room for 766 more. There's only ever one cron at work. Written as a loop, the same work levels off at 421 processes and is never slowed.
4. **Should a long queue get a build ended?** This is NOTES.md's second question, and I saw it too. On 32 slots, 160 jobs of 1 s queued at 5s got a build of 20 at a time ended. As `start`s they didn't.
5. **Are README.md's other limits still acceptable?** Most were settled in earlier tickets. I saw each of these:
   - Innocent work is ended: a build that fills the table, a build ahead of a larger slow leak, an init with its daemons, and a shell with its editor (demo/rescue.forks without the `spare`).
   - A runaway is never ended: a leak of a process every 10 s, one that holds under half, a slow bomb on 64 slots, a loop that starts bombs, and a spared bomb.
   - After a slow leak that was started from a login, the owner gets in but can't fork.

## 2027-01-09, of c978a12

The code is the same as in the review above, so I didn't try its findings again. It checked that reports add up, and I checked whether the verdicts are right.

- I ran about 7,800 generated builds, up to four programs deep, each on a table that holds the most that it could ever need. Two were ended, in the way of bug 3. Bug 1 came from reading the rules for the pace.
- I ran 3,000 generated bombs of one to three programs, some with other work to do, each under a shell with an editor. The shell was never ended. 33 bombs weren't ended whole in 30 minutes. Some of those were just slow, and others led to bug 2.
- On the largest table I ran two bombs, a leak, `top`, `kill`, and a reserve of all but one slot. None failed or took over 20 s, and the leak took 1.1 GB, within README.md's figures.
- I found nothing wrong with 200,000 programs, 20,000 nested loops, a chain of 100,000 programs, 20,000 bombs at once, programs named `end` and `program`, odd seeds, an empty or binary script, or a closed input or output.

Scripts are written as above, and all three use the default table.

### Bugs, worst first

**1. Slowing a small build makes it fill the table, and then it's ended.** Each job runs five short commands, one after another.

    stop 1h; at 0s start make
    program make; repeat 5000; fork job; end; wait; end
    program job; repeat 5; fork cc; wait; end; end
    program cc; work 20ms; end

- Right: the build finishes, even if it's slowed. It levels off at 213 processes, about a fifth of the table. With `slots 1100` it's never slowed, and all 5,000 jobs are done in 5.106s. NOTES.md's rule 5 says "My build isn't ended just for being busy", and README.md says "Work that fits is never ended or short of room".
- Seen: make[1] is slowed at 0.105s, with 204 alive. While it's slowed it grows to 1,016, which is every ordinary slot, and at 181.105s it's condemned as `it kept growing while slowed`. 253 jobs finished, and 906 processes were ended. README.md's limit on "a build that fills the table" doesn't cover this, since the build only fills it when it's slowed.
- It also happens with `work 10ms` after `fork job`, and jobs of ten commands of 150 ms (277 processes if it's left alone) or three of 1 s (548).

**2. A fast bomb that runs commands before it copies itself is released thousands of times, and lives for hours.** Left alone, this one doubles every 0.6 s.

    stop 24h; at 0s start bomb
    program bomb; repeat 100; fork ls; wait; end; fork bomb; fork bomb; end
    program ls; work 5ms; end

- Right: bomb[1] is ended whole, without filling the table again and again. SPEC.md says that the governor finds the branch that's responsible for sustained growth, "delays its forks and finally ends it". With `work 600ms` in place of the loop, it's condemned at 13.609s, and never has over 233 processes. README.md's limit is for a bomb that's "too slow to be seen copying itself", and this one is seen at 3.009s.
- Seen: bomb[1] is slowed for copying itself 7,019 times. Every time but the last, it's released as `its growth has faded`, with 32 alive at first and 902 in the end. It has filled the table within half an hour. Ten times a part of it is ended for a full table, and the rest grows back. bomb[1] is only condemned at 13118.664s, after over three and a half hours.
- With `work 50ms` it takes nearly ten hours, and the report has 72,658 lines. Stop that one at 6h, and the 630 bombs that are still running are listed under `Innocent work`.

**3. A build with four sub-builds is ended with 400 slots free.** It can never have more than 620 processes, and nothing in it copies itself or leaks.

    stop 1h; at 0s start ci
    program ci; repeat 4; fork make; end; repeat 15; fork test; work 1s; end; wait; end
    program make; repeat 150; fork cc; end; wait; end
    program cc; work 30s; end
    program test; work 30s; end

- Right: the build finishes, as it does in 44.020s with `slots 4096`. Rule 5 applies again, and README.md says "However crowded the machine is, innocent work is only ended when the table is full". None of its limits gives this case.
- Seen: the four makes are slowed, and then ci[1], which is starting one test a second. At 10.129s ci[1] is condemned, with `616 alive, room for 400 more`. All 616 are ended, and nothing finishes.

### For the owner to decide

1. **Should three slowed builds count as three runaways?** NOTES.md's rule 8 lets a branch be condemned while there's room if "three branches in it are slowed or were ended", so it allows bug 3, though rule 5 doesn't. I took rule 5 to come first. If rule 8 does, then bug 3 is a limit that README.md should give.
