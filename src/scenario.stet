// Reads the description of a session. Each line is written like a command, in any order.
import cli
import system
import ./counters { Rate }
import ./lines { Name, split_lines, words_before_comment }
import ./machine { Drift, Machine, Time }

pub type Interval = Time where it > 0s, "must be more than 0s"
pub type Percent = Decimal(3)
pub type Loss = Percent where 0 <= it <= 100

// One direction of a link. Machines are given by their place in `Scenario.machines`.
pub data Lane { from: Size, to: Size, delay: Time, jitter: Time, loss: Loss }
pub data Link { out: Lane, back: Lane }
pub data Marker { name: Text, machine: Size, time: Time }

pub data Scenario {
  length: Time,
  interval: Interval,
  machines: List<Machine> = [],
  links: List<Link> = [],
  markers: List<Marker> = [],  // in order of time
}

pub data Mistake { line: Int?, message: Text }

pub Mistake is Shown {
  fn text(self) -> LogLine {
    message = system.unquoted_line(@message)
    if @line is some(line) { "line {line}: {message}" } else { message }
  }
}

type Statement =
  | session(length: Time, SessionOptions)
  | machine(name: Name, MachineOptions)
  | link(from: Name, to: Name, LinkOptions)
  | restart(machine: Name, RestartOptions)
  | marker(name: Name, MarkerOptions)

data SessionOptions { interval: Interval = 1s }
data MachineOptions { rate: Rate = 48_000, drift: Drift = 0, start: Time = 0s }
data LinkOptions { delay: Time = 200us, return_delay: Time?, jitter: Time = 0s, loss: Loss = 0 }
data RestartOptions { at: Time, down: Time = 0s }
data MarkerOptions { on: Name, at: Time }

Statement is cli.Cli

// Each statement is applied after all that it can depend on. Of two restarts at one instant, the
// quicker goes first, since the machine has to be on again for the other.
fn Statement.order(self) -> (Int, Duration, Duration) {
  match self {
    :session(_, _) => (0, 0s, 0s)
    :machine(_, _) => (1, 0s, 0s)
    :link(_, _, _) => (2, 0s, 0s)
    :restart(_, options) => (3, options.at, options.down)
    :marker(_, options) => (4, options.at, 0s)
  }
}

data Line { number: Int, statement: Statement }
type Refusal { message: Text }

pub fn parse(text: Str) -> Scenario {
  lines = read_lines(text).sorted_by(line => line.statement.order())
  some(Line { statement: :session(length, options), .. }) = lines.first()
    else fail Mistake { line: none, message: "there's no session line, such as: session 10m" }

  var scenario = Scenario { length, interval: options.interval }
  for line in lines[1..] {
    scenario.apply(line.statement) catch e {
      fail Mistake { line: line.number, message: e.message }
    }
  }

  scenario
}

fn read_lines(text: Str) -> List<Line> {
  var lines = List<Line>()
  for index, line in split_lines(text.trim_prefix("\u{feff}")) {
    words = words_before_comment(line.utf8() else panic("no line ends inside a character"))
    if words.is_empty() { continue }
    statement = cli.parse<Statement>("scenario", words) catch e {
      fail Mistake { line: index + 1, message: "{e}" }
    }

    lines.push(Line { number: index + 1, statement })
  }

  lines
}

fn Scenario.apply(edit self, statement: Statement) {
  match statement {
    :session(_, _) => refuse("there's already a session line")
    :machine(name, options) => @add_machine(name, options)
    :link(from, to, options) => @add_link(from, to, options)
    :restart(name, options) => @add_restart(name, options)
    :marker(name, options) => {
      machine = @running_machine(options.on, options.at)
      @markers.push(Marker { name, machine, time: options.at })
    }
  }
}

fn Scenario.add_machine(edit self, name: Str, options: MachineOptions) {
  if @machines.any(machine => machine.name == name) { refuse("there's already a machine {name}") }
  @check_in_session(options.start)
  @machines.push(Machine.new(name, options.rate, options.drift, options.start))
}

fn Scenario.add_link(edit self, from_name: Str, to_name: Str, options: LinkOptions) {
  from = @machine_named(from_name)
  to = @machine_named(to_name)
  if from == to { refuse("{from_name} can't be linked to itself") }
  if @links.any(link => [(from, to), (to, from)].has((link.out.from, link.out.to))) {
    refuse("{from_name} and {to_name} are already linked")
  }

  out = Lane { from, to, delay: options.delay, jitter: options.jitter, loss: options.loss }
  back = Lane { ..out, from: to, to: from, delay: options.return_delay else options.delay }
  @links.push(Link { out, back })
}

// Restarts are added in order of time, so this always ends the machine's latest run.
fn Scenario.add_restart(edit self, name: Str, options: RestartOptions) {
  machine = @running_machine(name, options.at)
  @machines[machine].restart(options.at, options.down)
}

fn Scenario.running_machine(self, name: Str, time: Time) -> Size {
  machine = @machine_named(name)
  @check_in_session(time)
  if @machines[machine].position(time) is none { refuse("{name} is off at {time}") }
  machine
}

fn Scenario.machine_named(self, name: Str) -> Size {
  @machines.find_where(machine => machine.name == name) else refuse("there's no machine {name}")
}

fn Scenario.check_in_session(self, time: Time) {
  if time > @length { refuse("{time} is after the session's end, at {@length}") }
}

fn refuse(message: Str) -> never { fail Refusal { message } }
