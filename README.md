# forkguard

A process governor that tells a busy build from runaway self-copying. It slows the guilty branch of the process tree, ends it if it keeps growing, and keeps room for the owner to log in. The governor is written as kernel code, with preallocated records and integer arithmetic. This command runs it on a simulated machine, with process families from a script, so nothing real is forked.

    stet build
    tmp/main demo/bomb.forks

The report has a timeline, and then a table each for innocent work and for the condemned branches:

     3.011s  slowed oops[212]: it's copying itself
               branch: shell[1] > oops[212] (exited)
               evidence: 74 recent births (73 of them copies), 17 recent deaths; 57 alive, room for 924 more
     6.000s  login of rescue got an ordinary slot
    13.011s  condemned oops[212]: it kept growing while slowed, at 10 reviews
               evidence: 237 recent births (236 of them copies), 91 recent deaths; 219 alive, room for 762 more
    13.038s  ended oops[212]: 215 processes ended, 498 forks delayed and 8 denied

In the tables, `forks` counts those that a program asked for, `delayed` those that the governor held back, and `no room` those that found the table full. `waited` is the time lost to both. demo/ also has a leak of orphans beside a wide build, and a login to a full table.

Give `-` to read the script from standard input, and `--seed N` to draw other times from its ranges. The exit code is 1 for a mistake in the script, 2 for a wrong option or an unreadable file, and 3 if the report couldn't be written.

## Scripts

    slots 1024          # the size of the process table, up to 4194304
    reserve 8           # how many slots are kept for login
    stop 5m             # when to stop, if anything is still running (these three are the defaults)

    at 0s start make    # start an ordinary process
    at 2s login cc      # start the owner's login

    program make
      repeat 100        # with no number, it repeats forever
        wait 7          # until at most 7 children are left
        fork cc         # start a child that runs cc
      end
      wait              # until no children are left
    end                 # the process exits here

    program cc
      work 100ms..2s    # one time, or a range to draw from
    end

## How it decides

Every process founds a branch, which holds all its descendants. Each branch counts its births and deaths, and the counts halve every 10 seconds. *Growth* is births less deaths, so a build that finishes jobs as fast as it starts them has none. *Room* is the number of free ordinary slots.

| A branch is slowed when | It's condemned after ten strikes, if |
|-|-|
| **It's copying itself:** its founder's program was born in it twice of late, and its growth is a 16th of the room. The eldest such ancestor is blamed. | (always) |
| **Its founder keeps starting children:** its growth is a quarter of the room, leaving out large or old children, who answer for themselves. | a review finds no ordinary slot free and it holds a 16th of them, or three branches in it are slowed or were ended |
| **The table is full,** it's the smallest branch that holds half of the ordinary slots, and one of its own members asks for a fork. It, or a branch around it, has to have taken half of the table in the last hours. | the table stays full |

A slowed branch's forks wait their turn, at a pace that drops with the room. It's reviewed every second, and gets a strike if it has grown anyway, or is still forking at a full table. It's released once its growth has faded. A condemned branch's forks are denied while its processes are ended.

A fork from outside the branch that's to blame for a full table just finds no room, and is tried again for as long as the table stays full.

A fork looks at no more than 64 ancestors. A run takes about 350 bytes a slot. A build of four million forks is simulated in under two seconds, a bomb on the largest table in about half a minute, and a leak that fills that table in about two minutes.

## What it can't tell apart

- A build that fills the table can't be told from a leak, and is ended like one. So a leak fills the table before it's ended, and other work may be short of room until then.
- A copy is a descendant that runs the same program. That wouldn't tell a real recursive make from a bomb.

## What's proved

- Only the owner's login and its descendants ever hold a reserved slot. A login is refused only if they hold all of them.
- A new process never takes another's slot.
- A process that the governor finds to be in a condemned branch gets no child, and the governor ends no other process. That it finds the right ones is only tested.
- The rule for a review never condemns before the tenth strike. While an ordinary slot is free, it never condemns a branch that wasn't slowed for copying itself, unless three branches in it are slowed or were ended. The same goes for a branch that holds less than a 16th of the ordinary slots. The evidence that's given to that rule is only tested.
- The governor allocates no memory after it's created.

## What's only tested

- An orphan stays in its branches, and exactly the descendants of a condemned founder are denied and ended. Random runs are compared with a model that forgets no ancestor.
- A full table is only blamed on the smallest branch that holds half of the ordinary slots, when one of its own members asks. That model checks each such blame, and that a branch that's condemned to make room holds a 16th of a full table.
- The records never run out. That's also checked at every birth.
- Who is blamed: bombs, chains, leaks and pyramids are run beside builds, shells and editors.
- The fading counts, against exact decay, and the script reader, the simulated machine and the report.
