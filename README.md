# forkguard

One mistaken script can start so many processes that a server's owner can't even log in to stop it. forkguard is a governor that tells such a script from a busy build. It slows the guilty processes, ends them if they keep multiplying, and keeps room for the owner to log in.

The governor is written as kernel code, but this command runs it on a simulated machine, so nothing real is forked. You describe some programs in a script, and it reports what the governor did to them.

## A first run

In this script, demo/oops.forks, a shell starts an editor and then a program that runs itself twice by mistake:

    at 0s start shell

    program shell
      fork editor
      fork oops
      wait
    end

    program editor
      work 1m
    end

    program oops
      fork oops
      fork oops
    end

Build the command and run it:

    stet build
    tmp/main demo/oops.forks

The report shows that `oops` was ended after ten seconds, and that the shell and the editor never had to wait:

    1024 slots, 8 reserved for login. Ran for 60.002s, with at most 229 processes at once.

    Timeline
        0.010s  slowed oops[3]: it's copying itself
                  branch: shell[1] > oops[3] (exited)
                  evidence: 76 recent births (75 of them copies), 17 recent deaths; 59 alive, room for 955 more
       10.010s  condemned oops[3]: it kept growing while slowed, at 10 reviews
                  evidence: 245 recent births (245 of them copies), 93 recent deaths; 227 alive, room for 787 more
       10.038s  ended oops[3]: 219 processes ended, 516 forks delayed and 16 denied

    Innocent work
    program  started  finished  ended  running  mean run  forks  delayed  no room  waited
    shell          1         1      0        0   60.002s      2        0        0  0.000s
    editor         1         1      0        0   60.001s      0        0        0  0.000s

    In condemned branches
    program  started  finished  ended  running  mean run  forks  delayed  no room     waited
    oops         366       147    219        0    3.424s    598      516        0  1390.095s

The report and this page use a few words in a special way.
- The machine's process *table* has a *slot* for each process. A few slots are *reserved* for the owner's login, and the rest are *ordinary*. *Room* is the number of free ordinary slots.
- A *branch* is a process and all of its descendants, and that process is its *founder*. The branch goes on after its founder exits, and is named for the founder's program and pid, as in `oops[3]`.
- A *slowed* branch's forks have to wait their turn. A *condemned* branch's forks are denied while its processes are ended.
- A *bomb* is a program that keeps copying itself, and a *leak* is one that keeps starting children that don't finish.

In the tables, `forks` counts those that a program asked for, `delayed` those that the governor held back, and `no room` those that found the table full. `waited` is the time lost to both. "Innocent" only means that no branch around a process was ever condemned or killed, so a build that was ended by mistake is listed with the condemned.

Give `-` to read the script from standard input, and `--seed N` to draw other times from its ranges. The exit code is 1 for a mistake in the script, 2 for a wrong option or an unreadable file, and 3 if the report couldn't be written. demo/ has more scripts to try, and NOTES.md has the finer rules.

## Writing a script

    slots 1024          # the size of the process table, up to 4194304
    reserve 8           # how many slots are kept for login
    stop 5m             # when to stop, if anything is still running (these three are the defaults)

    at 0s start make    # start an ordinary process, if there's room
    at 2s login rescue  # start the owner's login
    at 3s queue cc      # start an ordinary process, as soon as there's room

    program make
      repeat 100        # with no number, it repeats forever
        wait 7          # until at most 7 children are left
        fork cc         # start a child that runs cc
      end
      wait              # until no children are left
    end                 # the process exits here

    program cc
      work 100ms..2s    # one time, or a range to draw from
    end

    program rescue      # only a login's own process may use these three steps
      top               # list the five commonest programs and the five largest branches
      spare make        # protect every branch whose founder ran make
      kill cc[3]        # end only the one whose founder had pid 3 too
    end

A `start` is tried once, but the job of a `queue` waits for the very next ordinary slot that's given up. Anything that's due at or after the `stop` never happens, and the timeline says so.

`kill` ends every process in the named branches at once, but can't name the login's own branch. `spare` marks them and their later children for life, unless they're already condemned. A branch that holds a spared process can be slowed or killed, but is never condemned. A founder who has exited can still be named, unless a `branch:` line would skip it. One that's over 64 branches deep can't be.

A login takes an ordinary slot if there is one, and otherwise a reserved one. So may its descendants, unless they're slowed, but a fork never takes the last free reserved slot. So with a reserve of one, a login can't fork at a full table, and it takes a reserve of three to log in and run a command there.

## How it decides

Each branch counts its births and deaths, and the counts halve every 10 seconds. *Growth* is births less deaths, so a build that finishes jobs as fast as it starts them has none. Growth *in the last hours* is the same, but halves every hour.

A slowed branch's forks wait in a queue, at a pace that drops with the room. The branch is reviewed every second, and gets a *strike* if it has grown anyway, or is still forking at a full table. It's released once its growth has faded. In these rules, a *runaway* is a branch that's slowed for copying itself, or was condemned.

| A branch is slowed when | After ten strikes |
|-|-|
| **It's copying itself.** Its founder's program was born in it twice of late, and its growth is a 16th of the room. The eldest such ancestor is blamed. | It's always condemned. |
| **Its founder keeps starting children.** Its growth is a quarter of the room, leaving out large or old children, who answer for themselves. | It's condemned if three runaways are in it or were ended in it, or if there's no room and it holds a 16th of the ordinary slots. |
| **The table is full.** It's the smallest branch that holds half of the ordinary slots, and one of its own members asks for a fork. In the last hours it grew by a quarter of them, rounded down, and it or a branch around it by half. | It's condemned if the table stays full. |

A loop that starts leaks seems to stop growing once they've filled the table. Such a *loop of leaks* may be kept slowed until it's ended, and NOTES.md has the rule.

## Limits

### What it can't tell apart

- A build that fills the table can't be told from a leak, and is ended like one. So a leak fills the table before it's ended, and other work may be short of room until then.
- A slow leak is never ended if it fills the table without holding half of it, and the table stays full. The same goes for a fast leak of orphans whose children wait 10 s in its queue, since old children answer for themselves.
- Nor is a leak ended if it takes hours to fill the table. One of a process every 10 s takes the whole default table in under three hours, and is never blamed. And nobody is blamed for a full table if the smallest branch that holds half grew by under a quarter in the last hours, so then too it stays full.
- A leak that's never slowed, if it was started from the owner's login, can take all of the reserve but one slot. Then the owner gets in, but can't fork until a slot is freed.
- Reserved slots don't count toward the 16th or the half. So a login's family isn't ended to make room while it holds under a 16th of the ordinary slots, however much of the reserve it has.
- A bomb that's too slow to be seen copying itself loses only a part each time that it fills the table, and the rest grows back. On 64 slots, one that doubles every 5 to 10 minutes goes on like that all day.
- When a bomb or a leak fills the table, a slowed build that holds a 16th of it may be ended first, even before a far larger slow leak. To the governor that looks just like a small leak beside an init with hundreds of daemons.
- A long queue keeps the table full until it's empty, and the governor can't tell that from any other full table. So a slowed build that holds a 16th of it may be ended then, even one that would have fitted by itself. A `spare` prevents that.
- Queued jobs that each need a child can come to hold every slot, and stay stuck. Jobs go ahead of forks, and nobody is blamed.
- A build that's still starting jobs at a full table, with several small, slowed sub-builds in it, can be taken for a loop of leaks, and ended whole.
- An init that's still starting daemons when the table fills can be taken for a leak of orphans, and ended with them.
- If a bomb or a leak fills the table without holding half, the shell that started it may be blamed instead, and ended with it. Blame is settled when a branch is slowed, so the shell isn't let off if the culprit comes to hold half afterwards.
- A loop that starts a bomb or a leak every few seconds may never be slowed itself, or not for long. Then only what it starts is ended, one after another. That can keep everyone else short of room for as long as the loop runs.
- A loop that starts leaks isn't ended if it fills the table without holding half, while they're still too small to be slowed. That takes a small or crowded table, which then stays full.
- A bomb or a leak that's spared, or whose blame falls on a shell with a spared process in it, is slowed but never ended. It can keep the table full until the owner kills it.
- A copy is a descendant that runs the same program. That wouldn't tell a real recursive make from a bomb.
- A daemon that restarts itself counts as a copier too, and can be ended for its jobs' growth.

### Time and memory

A fork looks at no more than 64 ancestors. It may also look at its process's children, but the more there are, the less often it does. A login's command looks at every process and its ancestors.

A run that fills the table takes about 300 bytes a slot, or 500 if a kill names millions of branches. A build of four million forks is simulated in under two seconds, a bomb on the largest table in about half a minute, and a leak that fills that table in about two minutes. Queuing a job for each of its slots takes about half a minute and 5 GB. A table that stays full for hours takes minutes to simulate, since every fork that finds no room is tried ten times a second.

## What's proved

`stet prove` checks the rules below for every run, against every process's true ancestry, whoever has exited. But the governor can only judge or name a *recorded* branch, which is one whose founder it keeps a record of. It's proved to keep one while the branch is slowed or being ended. Which other founders have one is only tested, and some don't: those that are too deep, and those that a `branch:` line would skip.

**Slots**
- Only the owner's login and its descendants ever hold a reserved slot, and there are as many as were asked for.
- A login is refused only if every slot is taken, and an earlier login's own process is in a reserved one.
- A fork never takes the last free reserved slot. While others are free, a fork by a login's family only finds no room if it's in a slowed branch.
- A new process never takes another's slot, and a fork only finds no room if no ordinary slot is free.

**Who is ended**
- A process can't escape a recorded branch by outliving its parent. The governor counts it there exactly if it is, or descends from, the founder.
- A branch that has been condemned never gains a member. Its forks are denied, and no others are.
- Nothing outside a condemned branch is ended, except by a kill. The governor never takes a condemned branch for gone while a member is left.

**Kill and spare**
- A login's own process can always kill and spare, however full the table is. If any other asks, nothing changes.
- A kill ends and counts exactly the processes in the recorded branches that it names. The login's own branch is never named, and the login is never ended.
- A spare marks and counts exactly the processes in the recorded branches that it names, apart from condemned ones, and ends nobody. The only other way to be marked is to be born to a marked parent, which always passes it on.
- The governor never ends a spared process, or condemns a branch that holds one. The process keeps its slot and its mark until it exits or is killed.

**Strikes and blame**

These go by the governor's own notes on a branch: why it was slowed, when it last asked for a fork, whether one is waiting, its peak size and its growth. That those notes are right is only tested, so nothing proves that a build is never taken for a bomb.
- A branch is only condemned at a review, once it's slowed and has ten strikes.
- A review gives a branch one strike at most. It has to have asked for a fork in the last second, and be larger than its peak or find the table full.
- A branch that was slowed for copying itself and has nine strikes is always condemned at a review if it asked in the last second and is larger than its peak, unless it holds a spared process.
- A review's verdict on a branch that was slowed for copying itself is never to release it while one of its forks is waiting.
- Any other branch is only condemned if three runaways are in it or were ended in it, or if no ordinary slot is free and it holds a 16th of them. These are true counts, and a branch that was killed without being condemned doesn't count as ended.
- A branch is only slowed for a full table if no ordinary slot is free, it holds half of them, and no recorded branch inside it does. Its growth in the last hours also has to be at least a quarter of them, rounded down, and at least 8.

**Pace and exits**
- Each queue has a meter that counts its forks. No second has more forks through a meter than three plus twice the highest pace that the meter was given in it. That each delayed fork goes through the right meter, at the true pace, is only tested.
- The line of ancestors that's made for a recorded branch says that a founder has exited exactly if no process has its pid. Printing that as `(exited)` is only tested.

**Memory**
- The governor allocates no memory after it's created, even to kill or spare. `top` isn't part of it, and does allocate.
- It never runs out of records for the family tree, or of room for its notices. It can run out of records for slowed branches, of which it has one for every 8 slots and one more. Another branch then goes unslowed until one is free.

**Queued jobs**
- A job starts at once if an ordinary slot is free, and otherwise goes last in the queue.
- No job is left waiting while an ordinary slot is free, so no fork, start or login takes one ahead of it.
- Each job that waits is recorded once, in its turn, as started or as never getting a slot.

Apart from the rules for queued jobs, the proofs stop at the governor, and take on trust what the simulated machine tells it. They don't rule out a crash: it's checked at run time that no count overflows, that the clock doesn't go back, that a slot which forks or exits is in use, and that a delayed fork has a place in a queue. The claims are in src/governor.stet, src/governor/, src/lineage.stet, src/machine.stet, src/meter.stet, src/policy.stet and src/process_table.stet, and src/proofs/ has their terms and lemmas.

## What's only tested

`stet test --scripts` checks the rest on examples and generated runs. Nothing proves that a bomb or a leak is ever slowed.

**The governor's judgment**
- The fading counts give each branch's growth and copies. In random runs, the recent counts in every notice are compared with exact decay, in a model that forgets no ancestor.
- Tests check who is slowed for copying itself or for starting children, at what pace, and when it's released. They also check which forks are noted against a branch, that the largest with no spared process goes to make room, and that a full table is blamed on anyone at all.
- Only a slowed branch's forks are delayed, and in a slowed build only those that it answers for. A slowed family's forks are counted in every second of runs in which the room comes and goes.
- A bomb that runs commands between its copies is ended whole before it has half of the table. A fast loop that starts leaks or bombs is ended whole, and a fast leak of orphans is ended once it has filled the table.
- A family is slowed for copying itself just the same whether or not its shell has exited.

**Innocent work**

These tests take who is innocent from the script, and use no `spare`. All but the first run a shell, an editor and a build on generated machines that already have daemons.
- A build whose jobs run commands or pipelines finishes on a table a quarter larger than it needs when it's left alone. A build of sub-builds finishes if there's a slot for each process.
- Work that fits is never ended or short of room, however full the machine is. Its build is a make that limits its jobs.
- If innocent work needs under half of the table, none of eight kinds of bomb and leak takes the shell or the editor with it, nor a build that needs under a 16th.
- However crowded the machine is, innocent work is only ended when the table is full.

**The script, the machine and the report**
- Tests check what `top` lists and who may use it, when a `kept` line is printed, and how the tables count a kill.
- The timeline's reasons are what the review found, and it accounts for every `start`, `login` and `queue` that didn't run.
- Each `queue` is carried out when it's due and in the script's order. A job is only given up on at the stop, runs the right program and never takes a reserved slot. The words, times and pids in its lines are compared with a plain model.
- The script reader and the rest of the report are only tested. So is the rest of the simulated machine, which tells the governor who is a login, reports each fork and exit, and calls for a review every second.
