// The inputs that more than one file of the command's tests uses.

// With no drift or jitter, a delay of 1 ms is 48 samples each way. Rounding adds a little, and so
// does reaching past a run's first or last exchange.
pub const scenario_text = """
  session 1m
  machine desk
  machine booth --start 2s
  machine attic
  link desk booth --delay 1ms
  restart booth --at 30s
  marker early --on desk --at 1s
  marker verse --on booth --at 12s
  marker glitch --on desk --at 30s
  """
