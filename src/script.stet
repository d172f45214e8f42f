// Reads a script, which describes a machine and the programs that run on it. README.md has the
// format.
import time
import ./lineage { BranchName, Program }
import ./process_table

// The steps that only a login's own process may use.
pub type Command = top | kill(BranchName) | spare(BranchName)

// A loop's level is the number of loops around it, and says which counter it uses.
pub type Step =
  | fork(Program)
  | work(shortest: Duration, longest: Duration)
  | wait(children_left: Int)
  | command(Command)
  | begin_loop(level: Size, times: Int)
  | end_loop(level: Size, first_step: Size)
  | jump(Size)

pub data Code { name: Text, steps: List<Step> = [] }
pub type LaunchKind = start | login | queue
pub data Launch { at: Duration, program: Program, kind: LaunchKind }

pub data Script {
  slots: Size = 1024,
  reserved: Size = 8,
  stop: Duration = 5m,
  programs: List<Code> = [],
  launches: List<Launch> = [],  // These are in order of time, and then of the script.
  loop_levels: Size = 0,
}

pub table Problem | message: LogLine {
  bad_line        | "expected slots N, reserve N, stop TIME, program NAME or at TIME start|login|queue NAME"
  bad_step        | "expected fork NAME, work TIME, wait [N], top, kill NAME, spare NAME, repeat [N] or end"
  bad_name        | "a name is made of letters, digits, dots, dashes and underscores"
  bad_pid         | "expected a name, or a name and a pid such as deploy[2]"
  bad_number      | "expected a whole number"
  bad_time        | "expected a time such as 250ms, 10s or 2m"
  bad_work        | "work takes a time above 0, or a rising range such as 1s..3s"
  bad_slots       | "slots has to be from 2 to 4194304"
  bad_reserve     | "reserve has to be at least 1, and less than slots"
  no_repeats      | "repeat takes a number above 0"
  timeless_loop   | "a loop needs a fork or some work in it"
  unknown_program | "no program has that name"
  name_in_use     | "another program has that name"
  set_twice       | "this was set on an earlier line"
  missing_end     | "this has no end"
}

pub data Mistake { line: Int, problem: Problem }

data Loop { line: Int, first_step: Size, is_endless: Bool }

type Parser {
  script: Script = Script {},
  numbers: Map<Text, Program> = Map(),
  setting_lines: Map<Text, Int> = Map(),
  program_line: Int? = none,  // Where the open program began.
  loops: List<Loop> = [],
}

pub fn parse(text: Str) -> Script {
  lines = text.lines().map(line => line.cut('#').0.words().list())
  var parser = Parser {}

  // A program can be named above its definition, so they're all numbered first.
  for words in lines {
    if words is ["program", name] {
      _ = parser.numbers.get_or_insert(name, u32(parser.numbers.size))
    }
  }

  for index, words in lines {
    if words.is_empty() { continue }
    parser.read_line(index + 1, words) catch problem { fail Mistake { line: index + 1, problem } }
  }

  parser.finish()
}

fn Parser.read_line(edit self, line: Int, words: [Str]) {
  if @program_line is not none { return @read_step(line, words) }

  if words is ["slots" | "reserve" | "stop", _] {
    if @setting_lines.has(words[0]) { fail Problem.set_twice }
    @setting_lines[words[0]] = line
  }

  match words {
    ["slots", count] => {
      @script.slots = read_number(count)
      if not 2 <= @script.slots <= process_table.max_slots { fail Problem.bad_slots }
    }
    ["reserve", count] => @script.reserved = read_number(count)
    ["stop", at] => @script.stop = read_time(at)
    ["at", at, verb, name] => {
      kind = LaunchKind.from_name(verb) else fail Problem.bad_line
      @script.launches.push(Launch { at: read_time(at), program: @find_program(name), kind })
    }
    ["program", name] => {
      if not name.bytes.all(c => c.is_letter() or c.is_digit() or c is '.' | '-' | '_') {
        fail Problem.bad_name
      }

      if @find_program(name) < @script.programs.size { fail Problem.name_in_use }
      @script.programs.push(Code { name })
      @program_line = line
    }
    else => fail Problem.bad_line
  }
}

fn Parser.read_step(edit self, line: Int, words: [Str]) {
  match words {
    ["fork", name] => @add(:fork(@find_program(name)))
    ["work", span] => @add(read_work(span))
    ["wait"] => @add(:wait(0))
    ["wait", count] => @add(:wait(read_number(count)))
    ["top"] => @add(:command(:top))
    ["kill", name] => @add(:command(:kill(@read_branch_name(name))))
    ["spare", name] => @add(:command(:spare(@read_branch_name(name))))
    ["repeat"] => @loops.push(Loop { line, first_step: @steps().size, is_endless: true })
    ["repeat", count] => {
      times = read_number(count)
      if times == 0 { fail Problem.no_repeats }
      @add(:begin_loop(@loops.size, times))
      @loops.push(Loop { line, first_step: @steps().size, is_endless: false })
      @script.loop_levels = max(@script.loop_levels, @loops.size)
    }
    ["end"] => @read_end()
    else => fail Problem.bad_step
  }
}

fn Parser.read_end(edit self) {
  Loop { first_step, is_endless, .. } = @loops.pop() else {
    @program_line = none
    return
  }

  // Such a loop could spin without the clock ever moving.
  if not @steps()[first_step..].any(step => step is :fork(_) | :work(_, _)) {
    fail Problem.timeless_loop
  }

  @add(if is_endless { :jump(first_step) } else { :end_loop(@loops.size, first_step) })
}

fn Parser.steps(self) -> edit List<Step> { @script.programs[@script.programs.size - 1].steps }
fn Parser.add(edit self, step: Step) { @steps().push(step) }

fn Parser.find_program(self, name: Str) -> Program {
  @numbers.get(name) else fail Problem.unknown_program
}

fn Parser.read_branch_name(self, word: Str) -> BranchName {
  (name, bracketed) = word.cut('[')
  program = @find_program(name)
  rest = bracketed else return BranchName { program }
  digits = rest.strip_suffix("]") else fail Problem.bad_pid
  BranchName { program, pid: digits.parse_digits(10) else fail Problem.bad_pid }
}

fn Parser.finish(take self) -> Script {
  if (@loops.last()?.line else @program_line) is some(line) {
    fail Mistake { line, problem: :missing_end }
  }

  if not 1 <= @script.reserved < @script.slots {
    line = @setting_lines.get("reserve") else @setting_lines.get("slots")
    fail Mistake { line: line else panic("the defaults agree"), problem: :bad_reserve }
  }

  @script.launches.sort_by(launch => launch.at)
  @script
}

fn read_number(word: Str) -> Size {
  digits = word.parse_digits(10) else fail Problem.bad_number
  Size.of(digits) else fail Problem.bad_number
}

fn read_time(word: Str) -> Duration {
  if time.parse_duration(word) is some(span) and span >= 0s { return span }
  fail Problem.bad_time
}

fn read_work(word: Str) -> Step {
  // A third dot would be read as the second time's decimal point.
  if word.contains("...") { fail Problem.bad_work }

  (first, second) = word.cut_text("..")
  shortest = read_time(first)
  longest = read_time(second else first)
  if not 0s < shortest <= longest { fail Problem.bad_work }
  :work(shortest, longest)
}
