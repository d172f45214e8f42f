import ./fading { Reading }
import ./governor { Change }
import ./policy { Case, Findings, Space }

type Count = Int where 1 <= it <= 20
type Years = Int where 1 <= it <= 30_000

test "the mean run of equal jobs is the run of one, however many and however long" (
  count: Count,
  years: Years,
) {
  starts = "at 0s start job\n".repeat(count)
  parsed = script.parse("stop 31000y\n{starts}program job\nwork {years}y\nend")
  report = text(parsed, machine.run(parsed, seed: 1))
  expect report.lines().last()?.words().get(5) == "{years * 365 * 24 * 3600}.001s"
}

test "the time that forks waited is their whole total, however many and however long" (
  count: Count,
  years: Years,
) {
  var tally = Tally {}
  for _ in 0..count { tally.waited.add(years * 365 * 24h) }
  expect row("job", tally).last() == "{count * years * 365 * 24 * 3600}.000s"
}

// The first line of the notice that a review's verdict leads to, if it closes or condemns the case.
fn line_after_review(case: Case, found: Findings) -> Text? {
  var reviewed = case
  change: Change = match reviewed.review(found, case.last_pressed) {
    :release => :released
    :condemn | :condemn_for_room => :condemned
    :keep | :strike | :reprieve => return none
  }

  notice = Notice {
    change,
    case: reviewed.summary(),
    founder: Founder { pid: 1, program: 0 },
    counts: Reading { births: 0, deaths: 0, copies: 0, growth: 0, long_growth: 0 },
    live: found.live,
    room: found.space.room,
  }

  parsed = script.parse("slots {found.space.slots + 8}\nprogram job\nend")
  describe_notice(parsed, notice, []).cut('\n').0
}

test "the reason for a release or a condemnation is what the review found" {
  shape = each(Shape.all)
  (slots, room) = each((63, 0), (63, 1), (63, 7), (63, 8), (64, 8), (64, 9), (64, 64))
  growth = each(0, 40)
  live = each(40, 41)
  strikes = each(0, 9, 14)
  case = Case { branch: 1, shape, peak: 40, last_pressed: 1m, strikes }
  space = Space { slots, room }
  (inner_cases, inner_runaways) = each((0, 0), (3, 0), (3, 3))
  found = Findings { size: live, growth, live, held: live, inner_cases, inner_runaways, space }
  line = line_after_review(case, found) else return

  if line.starts_with("condemned") {
    reason = if shape is :spreading {
      "asking for forks at a full table"
    } else {
      "growing while slowed"
    }

    expect line == "condemned job[1]: it kept {reason}, at {strikes + 1} reviews"
    expect room == 0 or (shape is not :spreading and live > case.peak)
  } else if shape is :spreading and room * 8 > slots {
    expect line == "released job[1]: the table has room again, with {live} alive; 0 forks delayed"
  } else {
    expect line == "released job[1]: its growth has faded, with {live} alive; 0 forks delayed"
    expect growth == 0
  }
}

type Second = Int where 0 <= it <= 6
type How = start | login | queue

test "every start, login and queue ran, got no slot, or is listed last as never having happened" (
  launches: List<(Second, How)>,
  stop: Second,
) {
  var source = "slots 3\nreserve 1\nstop {stop}s\n"
  for i, (due, how) in launches {
    source.add("at {due}s {how} job{i}\nprogram job{i}\nwork 1500ms\nend\n")
  }

  parsed = script.parse(source)
  history = machine.run(parsed, seed: 1)
  lines = timeline(parsed, history).lines().map(line => "{line.trim()}")

  var missed = List<Text>()
  for second in stop..=6 {
    for i, (due, how) in launches {
      if due == second {
        missed.push("{stop}.000s  {how} of job{i} never happened: it was due at {due}.000s")
      }
    }
  }

  expect lines.last_items(missed.size) == missed
  for i, tally in history.innocent {
    fates = ["couldn't start", "was refused", "never got a slot", "never happened"]
    expect tally.started + lines.count(line => fates.any(fate => line.contains(" job{i} {fate}")))
      == 1
  }
}

type Seconds = Int where 1 <= it <= 4
type Room = Int where 1 <= it <= 3

// The timeline of jobs that are all queued, worked out a second at a time from README.md's rules.
// Each is a time that it's due and a time that it holds its slot.
fn plain_timeline(jobs: [(Second, Seconds)], ordinary: Int, stop: Int) -> List<Text> {
  var lines = List<Text>(), exits = List<Int>(), waiting = List<Int>()
  for now in 0..stop {
    for i, (due, span) in jobs {
      if due != now { continue }
      if exits.count(exit => exit >= now) < ordinary {
        exits.push(now + span)
      } else {
        waiting.push(i)
        lines.push("{now}.000s  job{i} is waiting for a slot")
      }
    }

    for _ in 0..min(exits.count(exit => exit == now), waiting.size) {
      i = waiting.remove(0)
      (due, span) = jobs[i]
      exits.push(now + span)
      lines.push("{now}.000s  job{i}[{exits.size}] started after waiting {now - due}.000s")
    }
  }

  for i in waiting {
    lines.push("{stop}.000s  job{i} never got a slot: it had waited since {jobs[i].0}.000s")
  }

  lines
}

test "queued jobs wait, start and are given up on just as in a plain model" (
  jobs: List<(Second, Seconds)>,
  ordinary: Room,
) {
  stop = each(7, 12)
  var source = "slots {ordinary + 1}\nreserve 1\nstop {stop}s\n"
  for i, (due, span) in jobs {
    // With the millisecond that it takes to start, each exits just as others are due.
    source.add("at {due}s queue job{i}\nprogram job{i}\nwork {span * 1000 - 1}ms\nend\n")
  }

  parsed = script.parse(source)
  lines = timeline(parsed, machine.run(parsed, seed: 1)).lines().map(line => "{line.trim()}")
  expect lines.filter(line => line != "Timeline") == plain_timeline(jobs, ordinary, stop)
}
