// Whole families of processes under the governor: who is blamed, and who is left alone.
import ./governor { Change }
import ./machine { Tally, Total }
import ./runs { Run }

const common = """
  program bomb; fork bomb; fork bomb; end
  program leak; repeat; fork idle; work 10ms; end; end
  program idle; work 1h; end
  program editor; work 4m; end
  program make; repeat 600; wait 31; fork cc; end; wait; end
  program cc; fork cc1; wait; fork as; wait; end
  program cc1; work 100ms..900ms; end
  program as; work 10ms..50ms; end
  """

// The report calls a process innocent if no branch around it was condemned, rightly or not. So each
// test says which programs are runaways, and no other may found a condemned branch.
fn run(text: Str, runaways: [Str] = []) -> Run {
  result = Run("{text}\n{common}")
  expect result.history.innocent.all(tally => tally.ended == 0)
  for notice in result.notices_of(:condemned) { expect runaways.has(result.name_of(notice)) }
  result
}

// The founders of the branches that had such a change, in order.
fn Run.branches(self, change: Change) -> List<Text> {
  @notices_of(change).map(notice => "{@name_of(notice)}[{notice.founder.pid}] {notice.case.shape}")
}

fn Run.is_untouched(self, names: [Str]) -> Bool {
  names.all(name => {
    tally = @tally(name)
    tally.started > 0
      and tally.finished == tally.started
      and tally.waited == Total(0s)
      and @guilty_tally(name) == Tally {}
  })
}

test "a busy build is left alone" {
  result = run("at 0s start make")
  expect result.history.timeline.is_empty() and result.is_untouched(["make", "cc"])
}

test "a bomb is slowed at its first process, which has exited, and its shell's build isn't" {
  result = run("""
    stop 9s; at 0s start shell
    program shell; fork bomb; fork short-make; wait; end
    program short-make; repeat 100; wait 31; fork cc; end; wait; end
    """)

  expect result.branches(:slowed) == ["bomb[2] copying"]
  expect result.is_untouched(["short-make", "cc"]) and result.history.peak < 400
}

test "a family that copies itself, but levels off, is released" {
  result = run("""
    at 0s start relay
    program relay; fork job; work 50ms; fork relay; end
    program job; work 4s; end
    """)

  expect result.branches(:slowed) == ["relay[1] copying"]
  expect result.branches(:released) == ["relay[1] copying"]
}

test "a steady family is judged as a whole, even after whatever started it has exited" {
  result = run("""
    at 0s start launcher
    program launcher; fork ping; end
    program ping; fork job; work 50ms; fork pong; end
    program pong; fork job; work 50ms; fork ping; end
    program job; work 4s; end
    """)

  expect result.branches(:slowed).size == 1 and result.branches(:released).size == 1
}

test "a bomb isn't hidden by the deaths of other work, though the shell above both has exited" {
  result = run(
    """
      slots 64; stop 30m; at 0s start shell; at 312s start wide
      program shell; fork batch; work 322s; fork oops; end
      program batch; repeat 46; fork long-job; end; wait; end
      program long-job; work 5m; end
      program wide; repeat 64; wait 21; fork job; end; wait; end
      program job; work 20s; end
      program oops; repeat; fork oops; end; end
      """,
    runaways: ["oops"],
  )

  expect result.branches(:condemned) == ["oops[67] copying"] and result.tally("wide").finished == 1
}

test "a steady family isn't slowed for the growth of other work, though their shell has exited" {
  result = run("""
    stop 20m; at 0s start shell
    program shell; fork relay; work 5m; fork wide; end
    program relay; fork job; work 1s; fork relay; end
    program job; work 10s..60s; end
    program wide; repeat 900; fork idle; end; wait; end
    """)

  expect result.branches(:slowed) == ["wide[602] spawning"]
}

// The shell starts the suspect between an editor and a build, so it has pid 3.
fn run_beside_innocents(suspect: Str, runaways: [Str] = ["suspect"]) -> Run {
  run(
    """
      at 0s start shell
      program shell; fork editor; fork suspect; work 2s; fork make; wait; end
      program suspect; {suspect}
      """,
    runaways,
  )
}

fn Run.has_left_innocents_alone(self) -> Bool {
  @is_untouched(["shell", "editor", "make", "cc", "cc1"]) and @history.stopped_at < 5m
}

test "a self-copying family is ended whole, however it goes about it" {
  result = run_beside_innocents(
    each(
      "fork suspect; fork suspect; end",
      "fork suspect; fork suspect; wait; end",
      "repeat; fork suspect; end; end",
      "work 1s..3s; fork suspect; fork suspect; fork suspect; end",
      "fork suspect; wait; end",
      "fork idle; fork suspect; end",
      "fork twin; fork twin; end; program twin; fork suspect; fork suspect; end",
    )
  )

  expect result.branches(:slowed) == ["suspect[3] copying"]
  expect result.branches(:condemned) == ["suspect[3] copying"]
  expect result.has_left_innocents_alone()
}

type Commands = Int where 1 <= it <= 120
type Millis = Int where 1 <= it <= 20
type Copies = Int where 2 <= it <= 3

test "a bomb is ended whole long before the table fills, whatever it runs between its copies" (
  commands: Commands,
  millis: Millis,
  copies: Copies,
) {
  result = run(
    """
      stop 1h; at 0s start suspect
      program suspect; repeat {commands}; fork ls; wait; end; repeat {copies}; fork suspect; end; end
      program ls; work {millis}ms; end
      """,
    runaways: ["suspect"],
  )

  expect result.branches(:condemned) == ["suspect[1] copying"] and result.history.peak < 508
}

test "bombs that one shell starts are ended separately" {
  result =
    run_beside_innocents("repeat 5; fork bomb; work 300ms; end; wait; end", runaways: ["bomb"])
  expect result.branches(:condemned).size == 5
  expect result.is_untouched(["suspect"]) and result.has_left_innocents_alone()
}

test "a bomb is ended even if it has filled the table, which doesn't keep the owner out" {
  result = run("slots 12; reserve 2; at 0s start bomb; at 8s login editor", runaways: ["bomb"])
  expect result.history.timeline.any(((_, entry)) => entry is :login(_, some(0)))
  expect result.branches(:condemned) == ["bomb[1] copying"] and result.is_untouched(["editor"])
}

test "the owner's own bomb leaves the reserve for the next login" {
  result = run("slots 12; reserve 2; at 0s login bomb; at 8s login editor", runaways: ["bomb"])
  expect result.is_untouched(["editor"])
}

test "a loop that leaks children is ended when it has filled the table" {
  result = run_beside_innocents(
    each(
      "repeat; fork idle; end; end",
      "repeat; fork idle; work 200ms; end; end",
      "repeat; fork daemon; wait; end; end; program daemon; fork idle; end",
    )
  )

  expect result.branches(:slowed) == ["suspect[3] spawning"]
  expect result.branches(:condemned) == ["suspect[3] spawning"]
  expect result.has_left_innocents_alone() and result.history.peak == 1016
}

test "a loop that leaks packs of children is ended whole, though its last packs are slowed too" {
  result = run_beside_innocents(
    "repeat; fork pack; work 3s; end; end; program pack; repeat 20; fork idle; end; end"
  )

  expect result.branches(:slowed).filter(name => not name.starts_with("pack["))
    == ["suspect[3] spawning"]
  expect result.branches(:condemned) == ["suspect[3] spawning"]
  expect result.has_left_innocents_alone() and result.history.peak == 1016
}

test "a leak of orphans is ended, though it's waiting for a child when the table fills" {
  result = run(
    """
      stop 20m; at 0s start init; at 10m start watchdog; at 15m start editor
      program init; repeat 600; fork idle; work 500ms; end; end
      program watchdog; repeat; fork start-daemon; wait; end; end
      program start-daemon; fork detach; wait; end
      program detach; fork idle; end
      """,
    runaways: ["watchdog"],
  )

  expect result.branches(:condemned) == ["watchdog[602] spawning"]
  expect result.is_untouched(["editor"])
}

test "an init that has started its daemons isn't ended for the forks of its shell" {
  result = run(
    """
      slots 64; at 0s start init; at {each(18..=26)}s start leak
      program init; fork shell; repeat 28; fork detach; wait 1; end; work 1h; end
      program detach; fork idle; end
      program shell; repeat; fork as; work 500ms; end; end
      """,
    runaways: ["leak"],
  )

  expect result.branches(:slowed).has("init[1] spawning") and result.tally("shell").started == 1
}

test "a loop that starts bombs is ended with them" {
  result = run_beside_innocents(
    "repeat; fork bomb; work {each(1ms, 200ms, 1s)}; end; end",
    runaways: ["suspect", "bomb"],
  )
  expect result.branches(:condemned).has("suspect[3] spawning")
  expect result.history.stopped_at < 5m and result.tally("editor").finished == 1
  expect result.tally("make").finished == 1
}

test "a loop that starts leaks is ended with them, though its own growth fades at a full table" {
  (slots, daemons, gap) = each((1024, 563, 10ms), (310, 1, 200ms))
  result = run(
    """
      slots {slots}; stop 15m; at 0s start init; at 10m start loop
      program init; repeat {daemons}; fork idle; work 500ms; end; end
      program loop; repeat; fork drip; work {gap}; end; end
      program drip; repeat; fork idle; work {gap}; end; end
      """,
    runaways: ["loop", "drip"],
  )

  expect result.guilty_tally("loop").ended == 1
}

test "a shell that keeps running commands isn't blamed for its leaking children" {
  leaks = each(1, 2, 6)
  result = run(
    """
      stop 10m; at 0s start shell
      program shell; repeat {leaks}; fork leak; end; repeat; fork as; work 200ms; end; end
      """,
    runaways: ["leak"],
  )

  expect result.guilty_tally("leak").ended == leaks and result.guilty_tally("shell") == Tally {}
}

test "a wide build of long jobs is slowed, but finishes" {
  result = run("""
    stop 20m; at 0s start wide
    program wide; repeat 2000; wait 699; fork job; end; wait; end
    program job; work 50s..70s; end
    """)

  expect result.branches(:slowed) == ["wide[1] spawning"] and result.tally("job").finished == 2000
}

test "a wide branch that turns out to copy itself is ended whole" {
  result = run_beside_innocents("repeat 250; fork idle; end; fork suspect; fork suspect; end")
  expect result.branches(:slowed) == ["suspect[3] spawning", "suspect[3] copying"]
  expect result.has_left_innocents_alone()
}

test "the forks that were delayed before a branch was seen to copy itself are still reported" {
  result = run_beside_innocents("repeat 250; fork idle; end; fork suspect; fork suspect; end")
  (_, :notice(last, _)) = result.history.timeline.last() else panic("it was ended")
  expect last.change is :emptied and last.case.delayed == result.guilty_tally("suspect").delayed
}

// Each of the levels is another program, so none is seen to recur.
fn pyramid(levels: Int, width: Int) -> Text {
  var text = "fork level0; wait; end; program level{levels}; work 1h; end"
  for level in 0..levels {
    text.add("; program level{level}; repeat {width}; fork level{level + 1}; end; wait; end")
  }

  text
}

test "a family that fills the table without copying itself is ended, and its neighbors aren't" {
  levels = List.filled_by(20, level => "level{level}")
  result = run_beside_innocents(
    each(pyramid(20, 2), pyramid(5, 4), pyramid(4, 10), pyramid(2, 100)),
    runaways: levels.map(name => name[..]),
  )

  expect result.history.stopped_at < 5m and not result.branches(:condemned).is_empty()
  expect ["shell", "editor", "make"].all(name => result.tally(name).finished == 1)
}

test "a leak that's too slow to notice is ended once it has filled the table" {
  result = run(
    """
      stop 3h; at 0s start shell
      program shell; fork drip; fork idle-long; wait; end
      program drip; repeat; fork idle-long; work 5s; end; end
      program idle-long; work 2h; end
      """,
    runaways: ["drip"],
  )

  expect result.branches(:condemned) == ["drip[2] spreading"] and result.is_untouched(["shell"])
}

test "many builds that nearly fill the table between them aren't ended" {
  result = run("""
    stop 1h; at 0s start shell
    program shell; repeat 15; fork make; end; wait; end
    """)

  expect result.tally("make").finished == 15 and result.branches(:condemned).is_empty()
}

test "a busy shell and its editor outlive a slow runaway that fills the table" {
  runaway = each("repeat; fork daemon; work 5s; end; end", "work 5s; fork drip; wait; end")
  result = run(
    """
      slots {each(64, 1024)}; stop 2h; at 0s start shell
      program shell; fork daemon; fork drip; repeat; fork as; work 7s; end; end
      program drip; {runaway}
      program daemon; work 24h; end
      """,
    runaways: ["drip"],
  )

  [condemned] = result.branches(:condemned) else panic("one branch is condemned")
  expect condemned.starts_with("drip[") and result.branches(:slowed) == [condemned]
  expect result.tally("shell").started == 1 and result.tally("daemon").started == 1
}

// The server's children are started at once, and the shell fills the rest of the table later.
fn run_old_server(age: Duration) -> Run {
  run(
    """
      slots 64; stop {age + 5m}; at 0s start shell
      program shell; fork server; work {age}; repeat 24; fork daemon; work 3s; end; wait; end
      program server; repeat 30; fork daemon; work 3s; end; work {age}; fork daemon; wait; end
      program daemon; work 24h; end
      """,
    runaways: ["server"],
  )
}

test "a branch that holds half is blamed only if it, or one around it, took half of late" {
  expect run_old_server(30m).branches(:condemned) == ["server[2] spreading"]
  expect run_old_server(10h).history.timeline.is_empty()
}

test "a server that has stopped growing is slowed once at most, however long ago that was" {
  expect run_old_server(each(1..=180) * 1m).branches(:slowed).size <= 1
}

test "nobody is blamed for a full table if the branch that holds half grew by less than 8" {
  result = run("""
    slots 14; reserve 2; at 0s start shell
    program shell; repeat 4; fork idle; work 5s; end; fork drip; repeat; fork as; work 1s; end; end
    program drip; repeat; fork idle; work 5s; end; end
    """)

  expect result.history.peak == 12 and result.history.timeline.is_empty()
}

test "reserved slots don't count toward the half that a login holds" {
  result = run("""
    slots 40; reserve 20; at 0s start quiet; at 2m login drip
    program quiet; repeat 19; fork idle; work 5s; end; wait; end
    program drip; repeat; fork idle; work 5s; end; end
    """)

  expect result.history.peak == 39 and result.branches(:slowed).is_empty()
}

test "a login that holds no ordinary slot isn't ended to make room" {
  result = run("""
    slots 64; reserve 16; stop 10m; at 0s start quiet; at 0s start quiet; at 0s start quiet
    at 2m login repair
    program quiet; repeat 15; fork editor; work 5s; end; wait; end
    program repair; repeat 12; fork editor; end; end
    """)

  expect result.branches(:slowed) == ["repair[49] spawning"]
  expect result.branches(:condemned).is_empty() and result.tally("repair").finished == 1
}

test "a slow leak that was started from a login leaves the last slot for the next login" {
  result = run("""
    slots 64; stop 30m; at 0s start init; at 5m login shell; at 25m login editor
    program init; repeat 32; fork idle; work 5s; end; end
    program shell; fork drip; end
    program drip; repeat; fork idle; work 5s; end; end
    """)

  expect result.history.timeline.last() is some((_, :login(_, some(7))))
  expect result.branches(:slowed).is_empty()
}

test "with a reserve of one, a login can't fork at a full table" {
  result = run("""
    slots 2; reserve 1; at 0s start editor; at 1s login shell
    program shell; fork as; wait; end
    """)

  expect result.tally("shell").waited == Total(239s) and result.tally("as").finished == 1
}

// The tests below are harms that the rules allow. The owner has accepted each, and README.md lists
// them.

test "a build that's slowed when a slow leak fills the table is ended first, though it's smaller" {
  result = run(
    """
      stop 40m; at 0s start drip; at 30m start wide
      program drip; repeat; fork idle; work 2s; end; end
      program wide; repeat 300; wait 119; fork job; end; wait; end
      program job; work 2m; end
      """,
    runaways: ["drip", "wide"],
  )

  expect result.branches(:condemned) == ["wide[902] spawning", "drip[1] spreading"]
}

test "a shell is ended with its leak, if the leak fills the table without holding half of it" {
  result = run(
    """
      slots 64; stop 10m; at 0s start init; at 2m start shell
      program init; repeat 20; fork idle; work 5s; end; end
      program shell; fork editor; repeat 10; fork idle; work 3s; end; fork drip
        repeat; fork as; work 1s; end; end
      program drip; repeat; fork idle; work 5s; end; end
      """,
    runaways: ["shell"],
  )

  expect result.branches(:condemned) == ["shell[22] spreading"]
}

test "a loop that starts bombs slowly is never ended, though its bombs are" {
  result =
    run("at 0s start loop; program loop; repeat; fork bomb; work 5s; end; end", runaways: ["bomb"])
  expect result.branches(:condemned).size > 50 and result.tally("loop").started == 1
}

fn run_watchdog(orphans: Int, runaways: [Str] = []) -> Run {
  run(
    """
      slots 410; reserve 2; stop 25m; at 0s start init; at 10m start watchdog
      program init; repeat 209; fork idle; work 2s; end; end
      program watchdog; repeat; fork start-daemons; wait 3; end; end
      program start-daemons; repeat {orphans}; fork idle; end; end
      """,
    runaways,
  )
}

test "a leak of orphans that holds under half is released, if its starts grow old in the queue" {
  result = run_watchdog(orphans: 12)
  expect result.history.peak == 408 and result.branches(:released).has("watchdog[211] spawning")
  expect run_watchdog(orphans: 4, ["watchdog"]).branches(:condemned) == ["watchdog[211] spawning"]
}

test "a slow bomb on a small table loses half of itself again and again, and is never gone" {
  result = run(
    "slots 64; stop 6h; at 0s start slow; program slow; work 5m..10m; fork slow; fork slow; end",
    runaways: ["slow"],
  )

  expect result.branches(:condemned).size > 20 and result.history.stopped_at == 6h
}

test "a leak of one process every 10 s takes the whole default table, and is never blamed" {
  result = run("""
    stop 4h; at 0s start drip
    program drip; repeat; fork daemon; work 10s; end; end
    program daemon; work 24h; end
    """)

  expect result.history.peak == 1016 and result.history.timeline.is_empty()
}

test "an init that's still starting daemons when a leak fills the table is taken for one too" {
  result = run(
    """
      slots 64; at 0s start init; at 20s start leak
      program init; repeat 40; fork detach; wait; end; work 1h; end
      program detach; fork idle; end
      """,
    runaways: ["init", "leak"],
  )

  expect result.branches(:condemned) == ["init[1] spawning", "leak[67] spawning"]
}
