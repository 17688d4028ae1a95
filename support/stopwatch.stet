// The timer of the benchmarks, and of the scripts that limit a call's time.

// Keeps the time of each call, under a name.
pub type Stopwatch { laps: Map<Text, List<Duration>> }

pub fn Stopwatch.new() -> Stopwatch { Stopwatch { laps: Map() } }

pub fn Stopwatch.time<T, E>(edit self, name: Str, work: fn() -> T fails E) -> T fails E {
  start = Clock.monotonic()
  answer = work()
  lap = Clock.monotonic() - start
  @laps.get_or_insert(name, []).push(lap)
  answer
}

// They're in the order that they were first timed.
pub fn Stopwatch.names(self) -> List<Text> { @laps.keys() }

pub fn Stopwatch.total(self, name: Str) -> Duration {
  var total = 0s
  for lap in @laps_of(name) { total += lap }
  total
}

pub fn Stopwatch.best(self, name: Str) -> Duration {
  @laps_of(name).min() else panic("each name has a lap")
}

fn Stopwatch.laps_of(self, name: Str) -> [Duration] {
  @laps.get(name) else panic("nothing was timed as {name}")
}

pub fn milliseconds(time: Duration) -> F64 { time.float_seconds() * 1000.0 }
