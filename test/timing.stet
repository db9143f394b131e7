// Times the parts of a script. Each script has its own limit, and prints how long each part took.

pub data Timer { too_slow: Duration }

// Returns the work's answer, and panics if that took too long.
pub fn Timer.time<T, E>(self, label: Str, work: fn() -> T fails E) -> T fails E {
  started = Clock.monotonic()
  answer = work()
  elapsed = Clock.monotonic() - started
  Console.print("{label}: {elapsed}")
  if elapsed > @too_slow { panic("too slow: {label}") }
  answer
}

// The same, for work that says whether its answer was right.
pub fn Timer.check<E>(self, label: Str, work: fn() -> Bool fails E) fails E {
  if not @time(label, work) { panic("wrong answer: {label}") }
}
