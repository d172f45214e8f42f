import ./runs { with_line_breaks }

const sample = """
  slots 64  # A comment.
  reserve 2
  stop 1m

  at 5s login cc
  at 0s start make

  program make
    repeat
      repeat 3
        wait 1
        fork cc
      end
      wait
    end
  end

  program cc
    work 50ms..1.5s
  end
  """

test "a script's settings, launches and steps" {
  make: List<Step> = [:begin_loop(1, 3), :wait(1), :fork(1), :end_loop(1, 1), :wait(0), :jump(0)]
  expect parse(sample) == Script {
    slots: 64,
    reserved: 2,
    stop: 1m,
    programs: [Code { name: "make", steps: make }, Code { name: "cc", steps: [:work(50ms, 1.5s)] }],
    launches: [
      Launch { at: 0s, program: 0, kind: :start },
      Launch { at: 5s, program: 1, kind: :login },
    ],
    loop_levels: 2,
  }
}

fn mistake_in(text: Str) -> (Int, Problem)? {
  _ = parse(with_line_breaks(text)) catch mistake { return (mistake.line, mistake.problem) }
  none
}

test mistake_in {
  ""                                     => none
  "fork a"                               => (1, :bad_line)
  "program a; spawn a; end"              => (2, :bad_step)
  "program a/b; end"                     => (1, :bad_name)
  "slots -4"                             => (1, :bad_number)
  "slots 99999999999999999999"           => (1, :bad_number)
  "stop -1s"                             => (1, :bad_time)
  "program a; work 0s; end"              => (2, :bad_work)
  "program a; work 2s..1s; end"          => (2, :bad_work)
  "program a; work 100ms...3s; end"      => (2, :bad_work)
  "slots 4194304"                        => none
  "slots 4194305"                        => (1, :bad_slots)
  "; slots 8"                            => (2, :bad_reserve)
  "slots 8; reserve 0"                   => (2, :bad_reserve)
  "program a; repeat 0; end; end"        => (2, :no_repeats)
  "program a; repeat; wait; end; end"    => (4, :timeless_loop)
  "program a; repeat; top; end; end"     => (4, :timeless_loop)
  "program a; top 5; end"                => (2, :bad_step)
  "program a; kill; end"                 => (2, :bad_step)
  "program a; kill b; end"               => (2, :unknown_program)
  "program a; kill b[1]; end"            => (2, :unknown_program)
  "program a; kill a[one]; end"          => (2, :bad_pid)
  "program a; kill a[]; end"             => (2, :bad_pid)
  "program a; kill a[1; end"             => (2, :bad_pid)
  "program a; kill a[-1]; end"           => (2, :bad_pid)
  "program a; kill a[1][2]; end"         => (2, :bad_pid)
  "program a; repeat; kill a; end; end"  => (4, :timeless_loop)
  "program a; spare b; end"              => (2, :unknown_program)
  "program a; spare a[1.5]; end"         => (2, :bad_pid)
  "program a; repeat; spare a; end; end" => (4, :timeless_loop)
  "at soon run a"                        => (1, :bad_line)
  "at 1s queue a"                        => (1, :unknown_program)
  "at 1s start a"                        => (1, :unknown_program)
  "program a; end; program a; end"       => (3, :name_in_use)
  "stop 1s; stop 2s"                     => (2, :set_twice)
  "program a; repeat; fork a"            => (2, :missing_end)
  "program a; repeat; fork a; end"       => (1, :missing_end)
}

test "a damaged script is read or refused, without a panic" (position: u16, new_byte: u8?) {
  var bytes = copy sample.bytes
  index = Int(position) % bytes.size
  if new_byte is some(byte) { bytes[index] = byte } else { bytes.truncate(index) }
  text = bytes.utf8_lossy()
  _ = parse(text) catch mistake {
    expect 1 <= mistake.line <= text.lines().size
    return
  }
}

test "a range is read as it was written or is refused, however it's punctuated" (
  low: u8,
  extra: u8,
) {
  between = each("..", ".", "...", "....", "-", ",", " .. ", ".. ", "..=", "..<")
  shortest = (Int(low) + 1) * 1ms
  longest = (Int(extra) + 1) * 1s
  parsed = parse("program a\nwork {shortest.ms()}ms{between}{longest.seconds()}s\nend") catch _ {
    expect between != ".."
    return
  }

  expect parsed.programs[0].steps == [:work(shortest, longest)]
}
