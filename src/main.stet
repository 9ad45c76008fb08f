// lineup [SCENARIO] [--seed N] [--until TIME]
// lineup --log [LOG...] [--without NAME]...
import cli
import io
import system
import ./machine { Time }
import ./scenario { parse }
import ./session { LogFile, read_session, unended_lines }
import ./session_report { report_session }
import ./simulation { Simulation }
import ./simulation_report { report_simulation }

// Prints each marker's possible samples on every workstation, in a simulated or a real session.
//
// A scenario to simulate is one FILE, or standard input, with lines like these. What's in brackets
// is optional, and shows the default. Drift is in parts per million, and loss is in percent.
//   session LENGTH [--interval 1s]
//   machine NAME [--rate 48000] [--drift 0] [--start 0s]
//   link NAME NAME [--delay 200us] [--return-delay DELAY] [--jitter 0s] [--loss 0]
//   restart NAME --at TIME [--down 0s]
//   marker NAME --on MACHINE --at TIME
//
// With --log, every FILE, or else standard input, is part of one log, with lines like these.
//   machine NAME [--rate 48000]
//   message FROM RUN SAMPLE TO RUN SAMPLE
//   stop MACHINE RUN SAMPLE
//   marker NAME MACHINE RUN SAMPLE
data Options {
  files: List<cli.FileOrDash>,
  seed: Int?,           // chooses the jitter, the losses and when each machine pings (default 1)
  until: Time?,         // stop the session early, to see what was known by then
  log: Bool,            // line up a real session from its logs
  without: List<Text>,  // ignore the logged messages to and from this machine
}
  where log or files.size <= 1, "only --log takes more than one file",
    not log or (seed is none and until is none), "--log can't be used with --seed or --until",
    log or without.is_empty(), "--without needs --log"

Options is cli.Cli {
  files as "FILE", until as "--until TIME", without as "--without NAME"
}

fn main() -> u8 {
  options = cli.read<Options>("lineup") catch e { return cli.report(e) }
  if options.log { run_log(options) } else { run_scenario(options) }
}

fn run_scenario(options: Options) -> u8 {
  input = io.reader_or_stdin(options.files.first()?.path()).read_all() catch e {
    return io.report(2, "lineup: {e}")
  }

  text = input.utf8() else return io.report(1, "lineup: the scenario isn't UTF-8 text")
  scenario = parse(text) catch e { return io.report(1, "lineup: {e}") }

  end = options.until else scenario.length
  if end > scenario.length {
    return io.report(2, "lineup: --until is after the session's end, at {scenario.length}")
  }

  var simulation = Simulation.new(scenario, options.seed else 1)
  simulation.run_until(end)
  print_report(report_simulation(simulation), contradictions: [])
}

fn run_log(options: Options) -> u8 {
  files = read_logs(options.files) catch e { return io.report(2, "lineup: {e}") }
  for source in unended_lines(files) {
    warning = "warning: this last line has no line ending, so it may be cut short"
    _ = complain(0, "{source.describe(files)}: {warning}")
  }

  var session = read_session(files) catch e {
    return complain(1, "{e.source.describe(files)}: {e.message}")
  }

  for name in options.without {
    if not session.leave_out(name) { return complain(2, "--without: there's no machine {name}") }
  }

  found = report_session(session, files)
  print_report(found.text, found.contradictions)
}

fn read_logs(files: [cli.FileOrDash]) -> List<LogFile> {
  if files.is_empty() {
    return [LogFile { name: "standard input", bytes: io.read_stdin() }]
  }

  files.map(file => {
    name: Text = if file.path() is none { "standard input" } else { file.text() }
    LogFile { name, bytes: io.reader_or_stdin(file.path()).read_all() }
  })
}

fn print_report(text: Str, contradictions: [Text]) -> u8 {
  io.with_stdout(print => print(text)) catch e {
    return io.report(3, "lineup: the output is incomplete: {e}")
  }

  var exit_code: u8 = 0
  for contradiction in contradictions { exit_code = complain(4, contradiction) }
  exit_code
}

fn complain(exit_code: u8, message: Str) -> u8 {
  io.report(exit_code, "lineup: {system.unquoted_line(message)}")
}
