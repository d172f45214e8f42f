# forkguard

A process governor that tells a busy build from runaway self-copying. It slows the guilty branch of the process tree, ends it if it keeps growing, and keeps room for the owner to log in, see what's running, and kill it or spare it. The governor is written as kernel code, with preallocated records and integer arithmetic. This command runs it on a simulated machine, with process families from a script, so nothing real is forked.

    stet build
    tmp/main demo/bomb.forks

The report has a timeline, and then a table each for innocent work and for the condemned branches:

     3.011s  slowed oops[212]: it's copying itself
               branch: shell[1] > oops[212] (exited)
               evidence: 74 recent births (73 of them copies), 17 recent deaths; 57 alive, room for 924 more
     6.000s  login of rescue got an ordinary slot
    13.011s  condemned oops[212]: it kept growing while slowed, at 10 reviews
               evidence: 237 recent births (236 of them copies), 91 recent deaths; 219 alive, room for 762 more
    13.038s  ended oops[212]: 215 processes ended, 498 forks delayed and 8 denied

"Innocent" there only means outside every condemned or killed branch, so a build that was ended by mistake is listed with the condemned. In the tables, `forks` counts those that a program asked for, `delayed` those that the governor held back, and `no room` those that found the table full. `waited` is the time lost to both. demo/ also has a leak of orphans beside a wide build, a login to a full table, a backup that waits for a slot, and a rescue with `top`, `kill` and `spare`.

Give `-` to read the script from standard input, and `--seed N` to draw other times from its ranges. The exit code is 1 for a mistake in the script, 2 for a wrong option or an unreadable file, and 3 if the report couldn't be written.

## Scripts

    slots 1024          # the size of the process table, up to 4194304
    reserve 8           # how many slots are kept for login
    stop 5m             # when to stop, if anything is still running (these three are the defaults)

    at 0s start make    # start an ordinary process
    at 2s login cc      # start the owner's login
    at 3s queue cc      # start an ordinary process, as soon as there's room

    program make
      repeat 100        # with no number, it repeats forever
        wait 7          # until at most 7 children are left
        fork cc         # start a child that runs cc
      end
      wait              # until no children are left
    end                 # the process exits here

    program cc
      work 100ms..2s    # one time, or a range to draw from
    end

A `start`, `login` or `queue` that's due at or after the `stop` never happens. Each gets a line at the end of the timeline, such as `start of make never happened: it was due at 600.000s`, by when it was due and then in the script's order. The exit code is still 0.

## Jobs that wait

A `start` is tried once. A `queue` is the same if there's room, and otherwise its job waits. From demo/queue.forks:

    23.000s  backup couldn't start: no room
    23.000s  backup is waiting for a slot
    23.709s  backup[32] started after waiting 0.709s

A waiting job takes the very next ordinary slot that's given up, whether its process exits, is killed or is ended by the governor. It does so in that same instant, ahead of any fork or `start`. It never takes a reserved slot. Jobs go by when they were due, and then in the script's order. A `kill` finishes and prints its line first, and then jobs start, before the login's next step.

Until it starts, a job has no pid, and isn't seen by `top`, `kill`, `spare` or the tables. From then on it's like any process from a `start`, and its wait isn't part of `mean run` or `waited`. Each that's still waiting at the stop gets a line such as `mail never got a slot: it had waited since 4.000s`, in its turn and before any `never happened` lines.

## What a login can do

    program rescue
      spare editor      # every branch whose founder ran editor
      top
      kill drip[3]      # only the one whose founder had pid 3 too
    end

These steps take no time and no slot, and are never delayed. Only a login's own process may use them. Any other, even a login's child, gets a line such as `kill sh by sh[1] was refused: it isn't a login`, and goes on. From demo/rescue.forks:

       1.001s  spare editor by guard[7]: 1 process spared
     590.061s  kept shell[1]: it holds a spared process
    1200.001s  top by rescue[122]: 121 alive, room for 0 more
                 programs: child 116, drip 2, shell 1, editor 1, rescue 1
                 shell[1]: 120 alive, slowed, spared
                 shell[1] > drip[3]: 59 alive
                 shell[1] > drip[4]: 59 alive
    1200.001s  kill drip by rescue[122]: 118 processes ended

**`top`** lists the five commonest programs, with ties in order of definition, and the five largest branches, with ties to the lower pid. It leaves out a branch of one process, and any that has three quarters of its processes in a single branch inside it. `slowed` and `condemned` are said of that very branch, and `spared` of any process in it.

**A name** may be that of a founder who has exited, unless a `branch:` line would skip it. A process that's too deep to found a branch can't be named. An unknown program or a malformed pid is a mistake in the script, and a name that matches nothing counts 0.

**`kill`** ends every process in the named branches at once, even if it's slowed, condemned or spared. The login's own branch is never named, but branches inside it and other logins may be. The tables count killed branches as condemned, with all their past members. A slowed or condemned branch that's emptied gets its usual closing line when the governor next notices, and an `ended` line counts only those that the governor ended. A kill isn't one of the three that can condemn a branch around it, but a condemned branch that a kill finishes off is.

**`spare`** marks every process in the named branches for life, and their later children too. The login may name its own. It's too late for a condemned process, which is neither marked nor counted. A branch that holds a spared process is slowed, given strikes and released like any other, but never condemned. It gets a `kept` line the first time in each slowing that it's fit to be, and once its spared processes have gone, it can be condemned at its next strike.

## How it decides

Every process founds a branch, which holds all its descendants. Each branch counts its births and deaths, and the counts halve every 10 seconds. *Growth* is births less deaths, so a build that finishes jobs as fast as it starts them has none. Growth *in the last hours* is the same, but halves every hour. *Room* is the number of free ordinary slots.

| A branch is slowed when | It's condemned after ten strikes, if |
|-|-|
| **It's copying itself:** its founder's program was born in it twice of late, and its growth is a 16th of the room. The eldest such ancestor is blamed. | (always) |
| **Its founder keeps starting children:** its growth is a quarter of the room, leaving out large or old children, who answer for themselves. | a review finds no ordinary slot free and it holds a 16th of them, or three runaways are in it or were ended in it |
| **The table is full,** it's the smallest branch that holds half of the ordinary slots, and one of its own members asks for a fork. In the last hours it has to have grown by a quarter of them itself, rounded down, and it or a branch around it by half. | the table stays full |

In these rules, a *runaway* is a branch that's slowed for copying itself, or was condemned. A slowed build isn't one.

A slowed branch's forks wait their turn, at a pace that drops with the room. However long they've waited, a queue lets through at most three forks in any second, plus twice the highest pace of that second. A branch that's slowed for starting children only delays the forks that it answers for, unless a runaway is in it or was ended in it. Those are its founder's, and its new children's if it leaves orphans, so a build's jobs run at full speed.

A slowed branch is reviewed every second, and gets a strike if it has grown anyway, or is still forking at a full table. It's released once its growth has faded, but a copier isn't while any of its forks is waiting its turn, and a loop whose leaks have filled the table may be kept slowed until it's ended (NOTES.md has the rule). A condemned branch's forks are denied while its processes are ended.

A branch that was slowed for a full table is condemned as `it kept asking for forks at a full table`. It's also released as soon as over an eighth of the ordinary slots is free, and then the reason is `the table has room again`, even if its growth has faded too. Any other branch is condemned as `it kept growing while slowed`, even if some of its strikes were only for asking at a full table.

When no ordinary slot is free, a login takes a reserved one. So may its descendants, unless they're slowed, but a fork never takes the last free one, which is kept for the next login. It just finds no room, and is tried again. So with a reserve of one, a login can't fork at a full table, and it takes a reserve of three to log in and run a command there.

A fork from outside the branch that's to blame for a full table just finds no room, and is tried again for as long as the table stays full. So does every fork if nobody is to blame, as when the smallest branch that holds half stopped growing hours ago.

A fork looks at no more than 64 ancestors. It may also look at its process's children, but the more there are, the less often it does. A command looks at every process and its ancestors. A run that fills the table takes about 300 bytes a slot, or 500 if a kill names millions of branches. A build of four million forks is simulated in under two seconds, a bomb on the largest table in about half a minute, and a leak that fills that table in about two minutes. Queuing a job for each of its slots takes about half a minute and 5 GB. A table that stays full for hours takes minutes to simulate, since every fork that finds no room is tried ten times a second.

## What it can't tell apart

- A build that fills the table can't be told from a leak, and is ended like one. So a leak fills the table before it's ended, and other work may be short of room until then.
- A slow leak is never ended if it fills the table without holding half of it, and the table stays full. The same goes for a fast leak of orphans whose children wait 10 s in its queue, since old children answer for themselves.
- Nor is a leak ended if it takes hours to fill the table. One of a process every 10 s takes the whole default table in under three hours, and is never blamed. And nobody is blamed for a full table if the smallest branch that holds half grew by under a quarter in the last hours, so then too it stays full.
- A leak that's never slowed, if it was started from the owner's login, can take all of the reserve but one slot. Then the owner gets in, but can't fork until a slot is freed.
- Reserved slots don't count toward the 16th or the half. So a login's family isn't ended to make room while it holds under a 16th of the ordinary slots, however much of the reserve it has.
- A bomb that's too slow to be seen copying itself loses only a part each time that it fills the table, and the rest grows back. On 64 slots, one that doubles every 5 to 10 minutes goes on like that all day.
- When a runaway fills the table, a slowed build that holds a 16th of it may be ended first, even before a far larger slow leak. To the governor that looks just like a small leak beside an init with hundreds of daemons.
- A long queue keeps the table full until it's empty, and the governor can't tell that from any other full table. So a slowed build that holds a 16th of it may be ended then, even one that would have fitted by itself. A `spare` prevents that.
- Queued jobs that each need a child can come to hold every slot, and stay stuck. Jobs go ahead of forks, and nobody is blamed.
- A build that's still starting jobs at a full table, with several small, slowed sub-builds in it, can be taken for a loop that starts leaks, and ended whole.
- An init that's still starting daemons when the table fills can be taken for a leak of orphans, and ended with them.
- If a runaway fills the table without holding half, the shell that started it may be blamed instead, and ended with it. Blame is settled when a branch is slowed, so the shell isn't let off if the runaway comes to hold half afterwards.
- A loop that starts a bomb or a leak every few seconds may never be slowed itself, or not for long. Then only what it starts is ended, one after another. That can keep everyone else short of room for as long as the loop runs.
- A loop that starts leaks isn't ended if it fills the table without holding half, while they're still too small to be slowed. That takes a small or crowded table, which then stays full.
- A runaway that's spared, or whose blame falls on a shell with a spared process in it, is slowed but never ended. It can keep the table full until the owner kills it.
- A copy is a descendant that runs the same program. That wouldn't tell a real recursive make from a bomb.
- A daemon that restarts itself counts as a copier too, and can be ended for its jobs' growth.

## What's proved

These rules are proved against every process's true ancestry, whoever has exited. But the governor can only judge or name a branch while it keeps a record of the founder. It's proved to keep one while the branch is slowed or being ended. Which other founders have one is only tested, and some don't: those that are too deep, and those that a `branch:` line would skip.

**Slots**
- Only the owner's login and its descendants ever hold a reserved slot, and there are as many as were asked for.
- A login is refused only if every slot is taken, and an earlier login's own process is in a reserved one.
- A fork never takes the last free reserved slot. While others are free, a fork by a login's family only finds no room if it's in a slowed branch.
- A new process never takes another's slot, and a fork only finds no room if no ordinary slot is free.

**Who is ended**
- A process can't escape a recorded branch by outliving its parent. The governor counts it there exactly if it is, or descends from, the founder.
- A branch that has been condemned never gains a member. Its forks are denied, and no others are.
- Nothing outside a condemned branch is ended, except by a kill. The governor never takes a condemned branch for gone while a member is left.

**Kill and spare**
- A login's own process can always kill and spare, however full the table is. If any other asks, nothing changes.
- A kill ends and counts exactly the processes in the recorded branches that it names. The login's own branch is never named, and the login is never ended.
- A spare marks and counts exactly the processes in the recorded branches that it names, apart from condemned ones, and ends nobody. The only other way to be marked is to be born to a marked parent, which always passes it on.
- The governor never ends a spared process, or condemns a branch that holds one. The process keeps its slot and its mark until it exits or is killed.

**Strikes and blame**

These go by the governor's own notes on a branch: why it was slowed, when it last asked for a fork, whether one is waiting, its peak size and its growth. That those notes are right is only tested, so nothing proves that a build is never taken for a bomb.
- A branch is only condemned at a review, once it's slowed and has ten strikes.
- A review gives a branch one strike at most. It has to have asked for a fork in the last second, and be larger than its peak or find the table full.
- A branch that was slowed for copying itself and has nine strikes is always condemned at a review if it asked in the last second and is larger than its peak, unless it holds a spared process.
- A review's verdict on a branch that was slowed for copying itself is never to release it while one of its forks is waiting.
- Any other branch is only condemned if three runaways are in it or were ended in it, or if no ordinary slot is free and it holds a 16th of them. These are true counts, and a branch that was killed without being condemned doesn't count as ended.
- A branch is only slowed for a full table if no ordinary slot is free, it holds half of them, and no recorded branch inside it does. Its growth in the last hours also has to be at least a quarter of them, rounded down, and at least 8.

**Pace and exits**
- No second has more forks through a queue's meter than three plus twice the highest pace that the meter was given in it. That each delayed fork goes through the right meter, at the true pace, is only tested.
- The line of ancestors that's made for a recorded branch marks a founder as exited exactly if no process has its pid. Printing that as `(exited)` is only tested.

**Memory**
- The governor allocates no memory after it's created, even to kill or spare. `top` isn't part of it, and does allocate.
- It never runs out of records for the family tree, or of room for its notices. It can run out of records for slowed branches, of which it has one for every 8 slots and one more. Another branch then goes unslowed until one is free.

**Queued jobs**
- A job starts at once if an ordinary slot is free, and otherwise goes last in the queue.
- No job is left waiting while an ordinary slot is free, so no fork, start or login takes one ahead of it.
- Each job that waits is recorded once, in its turn, as started or as never getting a slot.

Apart from the rules for queued jobs, the proofs stop at the governor, and take on trust what the simulated machine tells it. They don't rule out a crash: it's checked at run time that no count overflows, that the clock doesn't go back, and that a slot which forks or exits is in use. The claims are in src/governor.stet, src/lineage.stet, src/machine.stet, src/meter.stet, src/policy.stet and src/process_table.stet, and src/proofs/ has their terms and lemmas.

## What's only tested

- The fading counts, and so each branch's growth and copies. In random runs, the recent counts in every notice are compared with exact decay, in a model that forgets no ancestor.
- Who is slowed for copying itself or for starting children, at what pace, and when it's released. So are which forks are noted against a branch, that the largest with no spared process is the one that goes to make room, and that a full table is blamed on anyone at all.
- That only a slowed branch's forks are delayed, and in a slowed build only those that it answers for. A slowed family's forks are counted in every second of runs in which the room comes and goes.
- That a build finishes if it fits: one whose jobs run commands or pipelines, on a table a quarter larger than it needs when it's left alone, and one of sub-builds, with a slot for each process.
- That a bomb that runs commands between its copies is ended whole before it has half of the table, and that a fast loop that starts leaks or bombs is ended whole.
- That a family is slowed for copying itself just the same whether or not its shell has exited, and that a fast leak of orphans is ended once it has filled the table. Nothing proves that a runaway is ever slowed.
- That a shell, an editor and a build are left alone without a `spare`. These tests take who is innocent from the script, and run on generated machines that already have daemons:
  - Work that fits is never ended or short of room, however full the machine is. Its build is a make that limits its jobs.
  - If innocent work needs under half of the table, none of eight kinds of runaway takes the shell or the editor with it, nor a build that needs under a 16th.
  - However crowded the machine is, innocent work is only ended when the table is full.
- What `top` lists and who may use it, when a `kept` line is printed, and how the tables count a kill.
- That the timeline's reasons are what the review found, and that it accounts for every `start`, `login` and `queue` that didn't run.
- That each `queue` is carried out when it's due and in the script's order, that a job is only given up on at the stop, that it runs the right program and never takes a reserved slot, and the words, times and pids in its lines. Generated queues are compared with a plain model.
- The script reader, the rest of the report, and the rest of the simulated machine, which tells the governor who is a login, reports each fork and exit, and calls for a review every second.
