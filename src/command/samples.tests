// The inputs that more than one file of the command's tests uses.

// With no drift or jitter, a delay of 1 ms is 48 samples each way. Rounding adds a little, and so
// does reaching past a run's first or last exchange.
pub const scenario_text = """
  session 1m
  machine desk
  machine booth --start 2s
  machine attic
  link desk booth --delay 1ms
  restart booth --at 30s
  marker early --on desk --at 1s
  marker verse --on booth --at 12s
  marker glitch --on desk --at 30s
  """

pub const desk_and_booth = """
  machine desk
  machine booth
  """

// Two round trips with the booth's first run, whose counter matches the desk's. Each message takes
// 10 samples.
pub const first_run_trips = """
  message desk 1 100000 booth 1 100010
  message booth 1 100010 desk 1 100020
  message desk 1 900000 booth 1 900010
  message booth 1 900010 desk 1 900020
  """

// The same for the booth's second run, which began at the desk's 1,480,000.
pub const second_run_trips = """
  message desk 1 1500000 booth 2 20010
  message booth 2 20010 desk 1 1500020
  message desk 1 3000000 booth 2 1520010
  message booth 2 1520010 desk 1 3000020
  """

// With no stop, the booth's first run crashed, and its highest sample is 900,010.
pub const power_cut_log = "{desk_and_booth}\n{first_run_trips}\n{second_run_trips}"

// Two pairs of steady machines, with no link between the pairs.
pub const studio_log = """
  machine desk
  machine booth
  machine hall
  machine loft
  message desk 1 100000 booth 1 100010
  message booth 1 100010 desk 1 100020
  message desk 1 900000 booth 1 900010
  message booth 1 900010 desk 1 900020
  message hall 1 100000 loft 1 50005
  message loft 1 50005 hall 1 100010
  message hall 1 900000 loft 1 850005
  message loft 1 850005 hall 1 900010
  marker verse booth 1 500000
  marker bell hall 1 500000
  """

// The truck's clock wanders. It's 500 samples ahead of the desk's in the middle round trip alone.
pub const truck_log = """
  machine truck
  message desk 1 100000 truck 1 100010
  message truck 1 100010 desk 1 100020
  message desk 1 500000 truck 1 500510
  message truck 1 500510 desk 1 500020
  message desk 1 900000 truck 1 900010
  message truck 1 900010 desk 1 900020
  """

// One machine's own log, which has only the messages that it received.
pub const desk_log = """
  # What the desk heard
  machine desk
  machine booth
  message booth 1 384034 desk 1 480020
  message booth 1 4704250 desk 1 4800020
  marker chorus desk 1 2400000
  """

// Every kind of line, shuffled and with repeats. The booth restarts, and nothing reaches the van.
pub const restart_log = """
  marker late desk 1 2000000
  message stage 1 5980020 desk 1 3000020
  message booth 2 1520010 desk 1 3000020
  message desk 1 3000000 booth 2 1520010
  machine van --rate 44100
  machine stage --rate 96000
  message desk 1 100000 booth 1 100010
  message booth 1 100010 desk 1 100020
  marker gap stage 1 2380000
  message desk 1 900000 booth 1 900010
  message booth 1 900010 desk 1 900020
  stop booth 1 1000000
  message desk 1 1500000 booth 2 20010
  message booth 2 20010 desk 1 1500020
  machine desk
  machine booth
  message desk 1 100000 stage 1 180020
  message stage 1 180020 desk 1 100020
  message desk 1 3000000 stage 1 5980020
  marker edge desk 1 999995
  marker late desk 1 2000000 # said twice
  stop booth 1 1000000
  message desk 1 100000 booth 1 100010
  marker solo stage 1 980000
  """
