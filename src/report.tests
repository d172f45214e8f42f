import ./fading { Reading }
import ./governor { Change }
import ./policy { Case, Findings, Space }

type Count = Int where 1 <= it <= 20
type Years = Int where 1 <= it <= 30_000

test "the mean run of equal jobs is the run of one, however many and however long" (
  count: Count,
  years: Years,
) {
  starts = "at 0s start job\n".repeat(count)
  parsed = script.parse("stop 31000y\n{starts}program job\nwork {years}y\nend")
  report = text(parsed, machine.run(parsed, seed: 1))
  expect report.lines().last()?.words().get(5) == "{years * 365 * 24 * 3600}.001s"
}

test "the time that forks waited is their whole total, however many and however long" (
  count: Count,
  years: Years,
) {
  var tally = Tally {}
  for _ in 0..count { tally.waited.add(years * 365 * 24h) }
  expect row("job", tally).last() == "{count * years * 365 * 24 * 3600}.000s"
}

// The first line of the notice that a review's verdict leads to, if it closes or condemns the case.
fn line_after_review(case: Case, found: Findings) -> Text? {
  change: Change = match case.verdict(found, case.last_pressed) {
    :release => :released
    :condemn | :condemn_for_room => :condemned
    :keep | :strike | :reprieve => return none
  }

  notice = Notice {
    change,
    case: Case { ..case, strikes: case.strikes + Int(change is :condemned) },
    founder: Founder { pid: 1, program: 0 },
    counts: Reading { births: 0, deaths: 0, copies: 0, growth: 0, long_growth: 0 },
    live: found.live,
    room: found.space.room,
  }

  parsed = script.parse("slots {found.space.slots + 8}\nprogram job\nend")
  describe_notice(parsed, notice, []).cut('\n').0
}

test "the reason for a release or a condemnation is what the review found" {
  shape = each(Shape.all)
  (slots, room) = each((63, 0), (63, 1), (63, 7), (63, 8), (64, 8), (64, 9), (64, 64))
  growth = each(0, 40)
  live = each(40, 41)
  strikes = each(0, 9, 14)
  case = Case { branch: 1, shape, peak: 40, last_pressed: 1m, strikes }
  space = Space { slots, room }
  found = Findings { size: live, growth, live, held: live, inner_cases: each(0, 3), space }
  line = line_after_review(case, found) else return

  if line.starts_with("condemned") {
    reason = if shape is :spreading {
      "asking for forks at a full table"
    } else {
      "growing while slowed"
    }

    expect line == "condemned job[1]: it kept {reason}, at {strikes + 1} reviews"
    expect room == 0 or (shape is not :spreading and live > case.peak)
  } else if shape is :spreading and room * 8 > slots {
    expect line == "released job[1]: the table has room again, with {live} alive; 0 forks delayed"
  } else {
    expect line == "released job[1]: its growth has faded, with {live} alive; 0 forks delayed"
    expect growth == 0
  }
}

type Second = Int where 0 <= it <= 6
type How = start | login

test "every start and login ran, was refused, or is listed last as never having happened" (
  launches: List<(Second, How)>,
  stop: Second,
) {
  var source = "slots 3\nreserve 1\nstop {stop}s\n"
  for i, (due, how) in launches {
    source.add("at {due}s {how} job{i}\nprogram job{i}\nwork 1500ms\nend\n")
  }

  parsed = script.parse(source)
  history = machine.run(parsed, seed: 1)
  lines = timeline(parsed, history).lines().map(line => "{line.trim()}")

  var missed = List<Text>()
  for second in stop..=6 {
    for i, (due, how) in launches {
      if due == second {
        missed.push("{stop}.000s  {how} of job{i} never happened: it was due at {due}.000s")
      }
    }
  }

  expect lines.last_items(missed.size) == missed
  for i, tally in history.innocent {
    fates = ["couldn't start", "was refused", "never happened"]
    expect tally.started + lines.count(line => fates.any(fate => line.contains(" job{i} {fate}")))
      == 1
  }
}
