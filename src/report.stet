// Turns the history of a run into text.
import unicode { Align }
import ./governor { Notice }
import ./lineage { BranchName, Founder }
import ./machine { Ancestor, Entry, History, Listing, Outcome, Tally }
import ./policy { Shape, Space }
import ./script { Command, Script }

pub fn text(script: Script, history: History) -> Text {
  sections = [
    heading(script, history),
    timeline(script, history),
    programs("Innocent work", script, history.innocent),
    programs("In condemned branches", script, history.guilty),
  ]
  sections.filter(section => not section.is_empty()).join("\n")
}

fn heading(script: Script, history: History) -> Text {
  "{script.slots} slots, {script.reserved} reserved for login. "
    + "Ran for {seconds(history.stopped_at)}, with at most {processes(history.peak)} at once.\n"
}

fn timeline(script: Script, history: History) -> Text {
  if history.timeline.is_empty() { return "" }
  var out = "Timeline\n"
  for (at, entry) in history.timeline {
    for index, line in describe(script, at, entry).lines() {
      out.add("{(if index == 0 { seconds(at) } else { "" }).pad_start(10)}  {line}\n")
    }
  }

  out
}

fn describe(script: Script, at: Duration, entry: Entry) -> Text {
  match entry {
    :login(program, slot) => {
      outcome = match slot {
        some(given) if given < script.reserved => "got a reserved slot"
        some(_) => "got an ordinary slot"
        none => "was refused, as earlier logins hold every reserved slot"
      }

      "login of {script.programs[program].name} {outcome}"
    }
    :no_room_to_start(program) => "{script.programs[program].name} couldn't start: no room"
    :waiting(job) => "{script.programs[job.program].name} is waiting for a slot"
    :started_after_waiting(job, pid) => {
      name = name_of(script, Founder { pid, program: job.program })
      "{name} started after waiting {seconds(at - job.at)}"
    }
    :never_got_slot(job) => {
      name = script.programs[job.program].name
      "{name} never got a slot: it had waited since {seconds(job.at)}"
    }
    :command(command, asker, outcome) =>
      "{spell(script, command)} by {name_of(script, asker)}{describe_outcome(script, outcome)}"
    :missed(launch) => {
      name = script.programs[launch.program].name
      "{launch.kind} of {name} never happened: it was due at {seconds(launch.at)}"
    }
    :notice(notice, line) => describe_notice(script, notice, line)
  }
}

fn spell(script: Script, command: Command) -> Text {
  match command {
    :top => "top"
    :kill(name) => "kill {spell_name(script, name)}"
    :spare(name) => "spare {spell_name(script, name)}"
  }
}

fn spell_name(script: Script, name: BranchName) -> Text {
  script.programs[name.program].name + if name.pid is some(pid) { "[{pid}]" } else { "" }
}

fn describe_outcome(script: Script, outcome: Outcome) -> Text {
  match outcome {
    :refused => " was refused: it isn't a login"
    :listed(listing) => ": {describe_listing(script, listing)}"
    :ended(count) => ": {processes(count)} ended"
    :spared(count) => ": {processes(count)} spared"
  }
}

fn describe_listing(script: Script, listing: Listing) -> Text {
  counts = listing.programs.map(((program, count)) => "{script.programs[program].name} {count}")
  var out = "{listing.live} alive, room for {listing.room} more\n  programs: {counts.join(", ")}"
  for branch in listing.branches {
    out.add("\n  {ancestry(script, branch.line)}: {branch.live} alive")
    if branch.case is some(case) {
      out.add(if case.is_condemned { ", condemned" } else { ", slowed" })
    }

    if branch.holds_spared { out.add(", spared") }
  }

  out
}

fn describe_notice(script: Script, notice: Notice, line: [Ancestor]) -> Text {
  case = notice.case
  name = name_of(script, notice.founder)
  delayed = "{case.delayed.with_noun("fork", "forks")} delayed"
  match notice.change {
    :slowed => "slowed {name}: {accusation(case.shape)}\n"
      + "  branch: {ancestry(script, line)}\n  evidence: {evidence(notice)}"
    :released => {
      space = Space { slots: script.slots - script.reserved, room: notice.room }
      reason = if policy.has_room_again(case.shape, space) {
        "the table has room again"
      } else {
        "its growth has faded"
      }

      "released {name}: {reason}, with {notice.live} alive; {delayed}"
    }
    :kept => "kept {name}: it holds a spared process"
    :condemned => "condemned {name}: {offense(case.shape)}, at {case.strikes} reviews\n"
      + "  evidence: {evidence(notice)}"
    :emptied if case.is_condemned =>
      "ended {name}: {processes(case.ended)} ended, {delayed} and {case.denied} denied"
    :emptied => "{name} is gone: {delayed}"
  }
}

table accusation(shape: Shape) -> Str {
  :copying   => "it's copying itself"
  :spawning  => "it starts children faster than they finish"
  :spreading => "the table is full, and it took most of it"
}

// What a branch got its strikes for.
table offense(shape: Shape) -> Str {
  :copying or :spawning => "it kept growing while slowed"
  :spreading            => "it kept asking for forks at a full table"
}

fn evidence(notice: Notice) -> Text {
  counts = notice.counts
  if notice.case.shape is :spreading {
    return "it grew by {counts.long_growth} in the last hours; {notice.live} alive, room for {notice.room} more"
  }

  "{counts.births} recent births ({counts.copies} of them copies), {counts.deaths} recent deaths; "
    + "{notice.live} alive, room for {notice.room} more"
}

fn ancestry(script: Script, line: [Ancestor]) -> Text {
  line
    .map(each => name_of(script, each.founder) + if each.has_exited { " (exited)" } else { "" })
    .join(" > ")
}

fn name_of(script: Script, founder: Founder) -> Text {
  "{script.programs[founder.program].name}[{founder.pid}]"
}

fn programs(title: Str, script: Script, tallies: [Tally]) -> Text {
  var rows: List<List<Text>> = [
    [
      "program", "started", "finished", "ended", "running", "mean run", "forks", "delayed",
      "no room", "waited",
    ],
  ]

  for program, tally in tallies {
    if tally.started > 0 { rows.push(row(script.programs[program].name, tally)) }
  }

  if rows.size == 1 { return "" }
  "{title}\n"
    + unicode.format_table(rows, [Align.left] + List.filled(rows[0].size - 1, Align.right))
}

fn row(name: Str, tally: Tally) -> List<Text> {
  [
    name,
    "{tally.started}",
    "{tally.finished}",
    "{tally.ended}",
    "{tally.running()}",
    if tally.finished == 0 {
      "-"
    } else {
      micros_as_seconds(tally.run_time.micros / tally.finished)
    },
    "{tally.forks}",
    "{tally.delayed}",
    "{tally.no_room}",
    micros_as_seconds(tally.waited.micros),
  ]
}

fn processes(count: Int) -> Text { count.with_noun("process", "processes") }
fn seconds(span: Duration) -> Text { micros_as_seconds(span.micros()) }

fn micros_as_seconds(micros: i128) -> Text {
  "{micros / 1_000_000}.{Int(micros / 1000 % 1000).zero_pad(3)}s"
}
