// Adds up the time that each part of some work takes.

pub data Stopwatch { last: MonotonicTime, parts: Map<Text, Duration> = Map() }

pub fn Stopwatch.lap(edit self, part: Str) {
  now = Clock.monotonic()
  @parts.get_or_insert(part, 0s) += now - @last
  @last = now
}

pub fn Stopwatch.log(self, rounds: Int) {
  for part, time in @parts { Log.line("{part}: {time.micros() / rounds} us a round") }
}
