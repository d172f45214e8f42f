// forkguard [--seed N] SCRIPT
import cli
import io
import ./machine
import ./report
import ./script

// Runs a script's process families under a fork governor, on a simulated machine, and reports what
// the governor did.
data Options {
  script: cli.FileOrDash,
  seed: u64 = 1,  // choose other times from the script's ranges
}

Options is cli.Cli { script as "SCRIPT", seed as "--seed N" }

fn main() -> u8 {
  options = cli.read<Options>("forkguard") catch e { return cli.report(e) }
  bytes = io.reader_or_stdin(options.script.path()).read_all() catch e {
    return io.report(2, "forkguard: {e}")
  }

  parsed = script.parse(bytes.utf8_lossy()) catch mistake {
    return io.report(1, "forkguard: line {mistake.line}: {mistake.problem.message}")
  }

  history = machine.run(parsed, options.seed)
  io.write_stdout(report.text(parsed, history)) catch e {
    return io.report(3, "forkguard: the report is incomplete: {e}")
  }

  0
}
