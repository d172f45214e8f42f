// Helpers for the tests that run a script.
import ./governor { Change, Notice }
import ./machine { History, Tally }
import ./script { Script }

// The scripts in tests have a semicolon for a line break, so that a program fits on one line.
pub fn with_line_breaks(text: Str) -> Text { text.replace(";", "\n") }

// A script, and what happened when it ran.
pub data Run { script: Script, history: History }

pub fn Run.new(text: Str, seed: u64 = 1) -> Run {
  parsed = script.parse(with_line_breaks(text))
  Run { script: parsed, history: machine.run(parsed, seed) }
}

fn Run.number(self, name: Str) -> Size {
  @script.programs.find_where(code => code.name == name) else panic("no {name}")
}

// A program's processes outside every condemned or killed branch, and those inside one.
pub fn Run.tally(self, name: Str) -> Tally { @history.innocent[@number(name)] }
pub fn Run.guilty_tally(self, name: Str) -> Tally { @history.guilty[@number(name)] }

// The governor's notices in order, each with its time.
pub fn Run.notices(self) -> List<(Duration, Notice)> {
  @history.timeline.filter_map(((at, entry)) => {
    :notice(notice, _) = entry else return none
    (at, notice)
  })
}

pub fn Run.notices_of(self, change: Change) -> List<Notice> {
  @notices().map(((_, notice)) => notice).filter(notice => notice.change == change)
}

// The program that the branch's founder ran.
pub fn Run.name_of(self, notice: Notice) -> Str { @script.programs[notice.founder.program].name }
