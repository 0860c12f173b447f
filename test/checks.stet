// How the scripts in this folder time their work, and fail. It has no main, so it isn't one itself.

pub data Wrong { what: Text }

pub fn check(is_right: Bool, what: Str) {
  if not is_right { fail Wrong { what } }
}

pub fn check_time(name: Str, taken: Duration, limit: Duration) {
  check(taken <= limit, "the time for {name}")
}

pub type Stopwatch { name: Str, start: MonotonicTime }

pub fn Stopwatch.new(name: Str) -> Stopwatch { Stopwatch { name, start: Clock.monotonic() } }

// Prints how long the work has taken, and returns that. A refusal has no sweeps.
pub fn Stopwatch.report(self, sweeps: Int? = none) -> ignorable Duration {
  taken = Clock.monotonic() - @start
  work = if sweeps is some(count) { "{count} sweeps in " } else { "" }
  Console.print("{@name}: {work}{taken.ms()} ms")
  taken
}
