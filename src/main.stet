// lineup [SCENARIO] [--seed N] [--until TIME]
import cli
import io
import ./machine { Time }
import ./report { report }
import ./scenario { parse }
import ./simulation { Simulation }

// Simulates a recording session, and prints each marker's possible samples on every workstation.
//
// SCENARIO, or standard input, has lines like these. What's in brackets is optional, and shows the
// default. Drift is in parts per million, and loss is in percent.
//   session LENGTH [--interval 1s]
//   machine NAME [--rate 48000] [--drift 0] [--start 0s]
//   link NAME NAME [--delay 200us] [--return-delay DELAY] [--jitter 0s] [--loss 0]
//   restart NAME --at TIME [--down 0s]
//   marker NAME --on MACHINE --at TIME
data Options {
  scenario: cli.FileOrDash?,
  seed: Int = 1,  // chooses the jitter, the losses and when each machine pings
  until: Time?,   // stop the session early, to see what was known by then
}

Options is cli.Cli { scenario as "SCENARIO", until as "--until TIME" }

fn main() -> u8 {
  options = cli.read<Options>("lineup") catch e { return cli.report(e) }
  input = io.reader_or_stdin(options.scenario?.path()).read_all() catch e {
    return io.report(2, "lineup: {e}")
  }

  text = input.utf8() else return io.report(1, "lineup: the scenario isn't UTF-8 text")
  scenario = parse(text) catch e { return io.report(1, "lineup: {e}") }

  end = options.until else scenario.length
  if end > scenario.length {
    return io.report(2, "lineup: --until is after the session's end, at {scenario.length}")
  }

  var simulation = Simulation.new(scenario, options.seed)
  simulation.run_until(end)
  io.with_stdout(print => print(report(simulation))) catch e {
    return io.report(3, "lineup: the output is incomplete: {e}")
  }

  0
}
