// Definitions and lemmas for the proof that a search misses no meeting.

part of search

pub spec fn is_in_any(runs: [Span], n: Int) -> Bool {
  any run in runs { run.start <= n < run.end }
}

pub spec fn are_runs_in(runs: [Span], pattern: Pattern, span: Span) -> Bool {
  every run in runs {
    run.start < run.end and run.is_inside(span) and pattern.fills(run)
  }
}

pub spec fn hold_meetings(runs: [Span], pattern: Pattern, other: Pattern, span: Span) -> Bool {
  every n in span.start..span.end {
    if pattern.holds(n) and other.holds(n) { is_in_any(runs, n) }
  }
}

// Where the last repeat of the run that starts at or before n does start.
spec fn start_of_repeat(run: Span, n: Int, period: Int) -> Int { n - modulo(n - run.start, period) }

// Whether n is in a repeat of the run that starts in a repeat of the target.
spec fn is_aimed_at(run: Span, period: Int, target: Span, target_period: Int, n: Int) -> Bool {
  run.repeats_at(n, period) and target.repeats_at(start_of_repeat(run, n, period), target_period)
}

proof fn widened_has_start(run: Span, widened: Span, n: Int, start: Int, period: Int) {
  require run.repeats_at(n, period),
    widened.end == run.end,
    0 <= n - start <= run.start - widened.start
  claim widened.repeats_at(modulo(start, period), period)

  place = run.place_of(n, period) - (n - start)
  sum_is_multiple(start - place, start - modulo(start, period), period)
}

proof fn target_has_start(starts: Pattern, targets: [Span], start: Int, period: Period) {
  require period % starts.period == 0
  require any target in targets { target.repeats_at(modulo(start, period), starts.period) }
  claim any target in targets { target.repeats_at(start, starts.period) }

  multiple_of_multiple(start - modulo(start, period), period, starts.period)
  prove every target in targets {
    target.repeats_at(start, starts.period)
      == target.repeats_at(modulo(start, period), starts.period)
  } by {
    same_remainder(start - target.start, modulo(start, period) - target.start, starts.period)
  }
}

proof fn first_repeat_is_early(run: Span, from: Int, n: Int, period: Int) {
  require run.repeats_at(n, period), from <= n
  claim quotient(from - run.end, period) < quotient(n - run.start, period)
}

proof fn later_repeats_are_later(run: Span, laps: Int, n: Int, period: Int) {
  require run.repeats_at(n, period), quotient(n - run.start, period) >= laps
  claim n >= run.start + laps * period
  claim quotient(n - run.start, period) > laps or n < run.end + laps * period
}

proof fn repeat_is_filled(pattern: Pattern, run: Span, laps: Int, part: Span) {
  require pattern.fills(run)
  require run.start + laps * pattern.period <= part.start,
    part.end <= run.end + laps * pattern.period
  claim pattern.fills(part)

  prove every n in part.start..part.end { pattern.holds(n) } by {
    repeats_itself(pattern, n, n - laps * pattern.period)
  }
}

spec fn is_one_of(numbers: [i128], n: Int) -> Bool {
  any number in numbers { number == n }
}

spec fn Meetings.holds(self, n: Int) -> Bool {
  any end, start in @starts { start <= n < end }
}

spec fn Meetings.are_runs_in(self, pattern: Pattern, span: Span) -> Bool {
  every end, start in @starts {
    span.start <= start < end <= span.end and pattern.fills(Span { start, end })
  }
}

// Whether n is a repeat of the member that has moved from its place to one of these places.
spec fn is_on_place(
  member: Int,
  period: Int,
  place: Int,
  places: [Int],
  orbit_size: Int,
  n: Int,
) -> Bool {
  n == member + quotient(n - member, period) * period
    and quotient(n - member, period) >= 0
    and places.has(modulo(place + quotient(n - member, period), orbit_size))
}

proof fn meeting_is_in_orbit(moduli: Moduli, other: Pattern, span: Span, n: Int) {
  require moduli.right == other.period, other.holds(n), n >= span.start
  claim other.holds(modulo(n, other.period))
  claim n
    == span.place_of(n, moduli.left)
      + quotient(n - span.place_of(n, moduli.left), moduli.left) * moduli.left
  claim quotient(n - span.place_of(n, moduli.left), moduli.left) >= 0
  claim modulo(modulo(n, other.period), moduli.gcd)
    == modulo(span.place_of(n, moduli.left), moduli.gcd)
  claim moduli.place_of(modulo(n, other.period)) == modulo(
    moduli.place_of(span.place_of(n, moduli.left))
      + quotient(n - span.place_of(n, moduli.left), moduli.left),
    moduli.right / moduli.gcd,
  )

  member = span.place_of(n, moduli.left)
  steps = quotient(n - span.start, moduli.left)
  remainder_is(n - member, moduli.left, steps, 0)
  repeats_itself(other, n, modulo(n, other.period))
  moves_round_orbit(moduli, member, steps, modulo(n, other.period))
}
