// The clock for the timed scripts. This file has no main, so it isn't one of them.

// Adds up the time of some calls, which may take a second in all.
pub type Stopwatch { title: Text, elapsed: Duration = 0s, call_count: Int = 0 }

pub fn Stopwatch.new(title: Str) -> Stopwatch { Stopwatch { title } }

// Returns the call's answer, or panics if the second has now run out.
pub fn Stopwatch.time<T, E>(edit self, call: fn() -> T fails E) -> T fails E {
  start = Clock.monotonic()
  answer = call()
  @elapsed += Clock.monotonic() - start
  @call_count += 1
  if @elapsed >= 1s { panic("{@title} had taken {@elapsed} by call {@call_count}") }
  answer
}
