// Intersects two patterns, and finds the result's shortest period before building it.
//
// Let g be the gcd of the two periods. By the Chinese remainder theorem, a member of one pattern
// coincides with a member of the other, some whole periods later, exactly when they have the same
// remainder by g. So only the remainders that both patterns have matter. Once each pattern has
// forgotten what it does on the other remainders, all three are decided by the intersection, and so
// repeat whenever it does. Its shortest period is then the least common multiple of theirs.

part proofs/joint_period, proofs/overlap

import ./multiples {
  Integer, modulo, multiple_of_multiple, product_is_multiple, quotient, same_remainder,
}
import ./pattern {
  Pattern, Period, has_a_member, have_joint_period, periods_are_multiples, repeat_is_member,
  repeats_itself,
}
import ./remainders {
  Moduli, agree_by_gcd, are_sorted_remainders, is_listed, lcm, multiple_of_both, places_in,
}
import ./span { Span, place_is_congruent }

// The intersection is of all three patterns.
pub type Overlap { shared_remainders: Pattern, left: Pattern, right: Pattern }
  claim @shared_remainders.is_empty() or any n: Integer {
    @shared_remainders.holds(n.value) and @left.holds(n.value) and @right.holds(n.value)
  }

pub spec fn Overlap.holds(self, n: Int) -> Bool {
  @shared_remainders.holds(n) and @left.holds(n) and @right.holds(n)
}

// Whether the distance is a multiple of all three periods.
pub spec fn Overlap.fits(self, distance: Int) -> Bool {
  distance % @shared_remainders.period == 0
    and distance % @left.period == 0
    and distance % @right.period == 0
}

// Takes time in proportion to the patterns' runs, whatever their periods are.
pub fn Overlap.of(left: Pattern, right: Pattern) -> Overlap {
  claim every n: Integer {
    result.holds(n.value) == (left.holds(n.value) and right.holds(n.value))
  }

  claim every distance: Integer {
    result.fits(distance.value) == have_joint_period(left, right, distance.value)
  }

  moduli = Moduli.new(left.period, right.period)
  shared_remainders = intersect(remainders_by(left, moduli.gcd), remainders_by(right, moduli.gcd))
  spec gcd = Gcd { value: moduli.gcd, left: moduli.left_factor(), right: moduli.right_factor() }

  proof shared_remainders_meet(shared_remainders, left, right, gcd)
  overlap = Overlap {
    left: sampled_at(left, shared_remainders),
    right: sampled_at(right, shared_remainders),
    shared_remainders,
  }

  prove every distance: Integer {
    overlap.fits(distance.value) == have_joint_period(left, right, distance.value)
  } by {
    periods_are_joint(overlap, left, right, gcd, distance.value)
  }

  overlap
}

pub fn Overlap.is_empty(self) -> Bool {
  claim result == every n: Integer { not @holds(n.value) }

  @shared_remainders.is_empty()
}

// The shortest period of the intersection.
pub fn Overlap.period(self) -> i128 {
  claim result >= 1
    and every distance: Integer { (distance.value % result == 0) == @fits(distance.value) }

  // The shared remainders' period divides that of the original left pattern, so this fits.
  lcm(Int(lcm(@shared_remainders.period, @left.period)), @right.period)
}

// Builds the intersection, in time that goes by its runs.
pub fn Overlap.pattern(self) -> Pattern {
  require @period() <= Int.max_value()
  claim every n: Integer { result.holds(n.value) == @holds(n.value) }

  intersect(intersect(@shared_remainders, @left), @right)
}

// The numbers that have the same remainder as some member.
pub fn remainders_by(pattern: Pattern, divisor: Period) -> Pattern {
  proved require pattern.period % divisor == 0
  claim divisor % result.period == 0
  claim every n: Integer {
    result.holds(n.value) == has_remainder(pattern, n.value, divisor)
  }

  if pattern.is_constant() { return Pattern.constant(not pattern.is_empty()) }

  runs = pattern.runs()
  prove every n: Integer {
    (any run in runs { run.repeats_at(n.value, divisor) })
      == has_remainder(pattern, n.value, divisor)
  } by {
    runs_have_remainders(pattern, runs, n.value, divisor)
  }

  Pattern.repeating(runs, divisor)
}

// The pattern that agrees with this one on the members of `samples`, and only changes at those.
fn sampled_at(pattern: Pattern, samples: Pattern) -> Pattern {
  proved require pattern.period % samples.period == 0
  claim is_sampled_at(result, pattern, samples)

  if samples.is_empty() { return samples }
  if pattern.is_constant() or samples.is_constant() { return pattern }

  runs = pattern.runs()
  moved = runs.map(run => Span {
    start: samples.first_from(run.start) else panic("samples has members"),
    end: samples.first_from(run.end) else panic("samples has members"),
  })

  prove every n: Integer {
    every at in 0..runs.size {
      if samples.holds(n.value) {
        moved[at].repeats_at(n.value, pattern.period)
          == runs[at].repeats_at(n.value, pattern.period)
      }
    }
  } by {
    moving_keeps_samples(samples, runs[at], moved[at], n.value, pattern.period)
  }

  prove every n: Integer {
    every run in runs {
      if run.repeats_at(n.value, pattern.period) { pattern.holds(n.value) }
    }
  } by {
    repeat_is_member(pattern, run, n.value, pattern.period)
  }

  prove every n: Integer {
    every span in moved {
      samples.holds(n.value)
        or span.repeats_at(n.value, pattern.period) == span.repeats_at(n.value - 1, pattern.period)
    }
  } by {
    changes_at_samples(samples, span, n.value, pattern.period)
  }

  sampled = Pattern.repeating(moved, pattern.period)
  prove every n: Integer {
    samples.holds(n.value) or sampled.holds(n.value) == sampled.holds(n.value - 1)
  }

  sampled
}

// The lcm of the periods has to fit in an Int.
fn intersect(left: Pattern, right: Pattern) -> Pattern {
  claim every n: Integer {
    result.holds(n.value) == (left.holds(n.value) and right.holds(n.value))
  }

  claim every common: Period {
    if common % left.period == 0 and common % right.period == 0 { common % result.period == 0 }
  }

  if left.is_constant() {
    return if left.is_empty() { left } else { right }
  }

  if right.is_constant() {
    return if right.is_empty() { right } else { left }
  }

  // Where two runs overlap, one of them starts inside the other.
  spans = overlaps_from_starts(left, right) + overlaps_from_starts(right, left)
  moduli = Moduli.new(left.period, right.period)
  period = Int(moduli.lcm())
  both = Pattern.repeating(spans, period)

  prove every n: Integer {
    every span in spans {
      if span.repeats_at(n.value, period) { left.holds(n.value) and right.holds(n.value) }
    }
  } by {
    repeat_is_member(left, span, n.value, period)
    repeat_is_member(right, span, n.value, period)
  }

  prove every n: Integer {
    every span in spans {
      if has_twin(span, n.value, left.period, right.period)
          or has_twin(span, n.value, right.period, left.period) {
        span.repeats_at(n.value, period)
      }
    }
  } by {
    twin_repeats(span, n.value, moduli)
  }

  prove every common: Period {
    if common % left.period == 0 and common % right.period == 0 { common % both.period == 0 }
  } by {
    multiple_of_both(moduli, common)
    multiple_of_multiple(common, period, both.period)
  }

  both
}

// The overlaps, over one common period, that begin where a run of `inner` starts inside a run of
// `outer`. It never looks at a pair of runs that doesn't give one.
fn overlaps_from_starts(outer: Pattern, inner: Pattern) -> List<Span> {
  proved require not inner.is_constant()
  claim every span in result { outer.fills(span) and inner.fills(span) }
  claim every n: Integer {
    every outer_run in outer.runs() {
      every inner_run in inner.runs() {
        if starts_inside(outer_run, inner_run, n.value, outer.period, inner.period) {
          any span in result { has_twin(span, n.value, outer.period, inner.period) }
        }
      }
    }
  }

  moduli = Moduli.new(outer.period, inner.period)
  outer_runs = outer.runs()
  inner_runs = inner.runs().sorted_by(run => Int(run.start) % moduli.gcd)
  remainders = inner_runs.map(run => Int(run.start) % moduli.gcd)

  var overlaps = List<Span>()
  for done, outer_run in outer_runs {
    invariant every n: Integer {
      every earlier in outer_runs[..done] {
        every inner_run in inner_runs {
          if starts_inside(earlier, inner_run, n.value, outer.period, inner.period) {
            any span in overlaps { has_twin(span, n.value, outer.period, inner.period) }
          }
        }
      }
    }

    overlaps.append(
      overlaps_in_run(
        moduli,
        outer_run,
        inner_runs,
        remainders,
        proof_only(outer),
        proof_only(inner),
      )
    )
  }

  overlaps
}

// Those that begin in the repeats of one outer run. The inner runs are sorted by the remainders of
// their starts, which are given too.
fn overlaps_in_run(
  moduli: Moduli,
  outer_run: Span,
  inner_runs: [Span],
  remainders: [Int],
  outer: ProofOnly<Pattern>,
  inner: ProofOnly<Pattern>,
) -> List<Span> {
  proved require moduli.left == outer.period and moduli.right == inner.period
  proved require outer.fills(outer_run) and every run in inner_runs { inner.fills(run) }
  proved require remainders.size == inner_runs.size
    and are_sorted_remainders(remainders, moduli.gcd)
  proved require every at in 0..remainders.size {
    remainders[at] == modulo(inner_runs[at].start, moduli.gcd)
  }

  claim every span in result { outer.fills(span) and inner.fills(span) }
  claim every n: Integer {
    every inner_run in inner_runs {
      if starts_inside(outer_run, inner_run, n.value, moduli.left, moduli.right) {
        any span in result { has_twin(span, n.value, moduli.left, moduli.right) }
      }
    }
  }

  places = places_in(outer_run, remainders, moduli.gcd)
  overlaps = places.map(((place, at)) => overlap_at(moduli, outer_run, inner_runs[at], place))
  prove every i in 0..places.size { outer.fills(overlaps[i]) and inner.fills(overlaps[i]) } by {
    copy_is_filled(outer, outer_run, places[i].0, overlaps[i])
    copy_is_filled(inner, inner_runs[places[i].1], inner_runs[places[i].1].start, overlaps[i])
  }

  prove every n: Integer {
    every at in 0..inner_runs.size {
      if starts_inside(outer_run, inner_runs[at], n.value, moduli.left, moduli.right) {
        any span in overlaps { has_twin(span, n.value, moduli.left, moduli.right) }
      }
    }
  } by {
    place = meeting_place(outer_run, inner_runs[at], n.value, moduli.left, moduli.right)
    place_has_remainder(moduli, outer_run, inner_runs[at], n.value)
    prove is_listed(places, place, at)
    prove every i in 0..places.size {
      if places[i].0 == place and places[i].1 == at {
        has_twin(overlaps[i], n.value, moduli.left, moduli.right)
      }
    } by {
      overlap_has_twin(moduli, outer_run, inner_runs[at], n.value, overlaps[i])
    }
  }

  overlaps
}

// The overlap where the inner run starts at this place in some repeat of the outer one.
fn overlap_at(moduli: Moduli, outer_run: Span, inner_run: Span, place: i128) -> Span {
  claim (result.start - place) % moduli.left == 0
    and (result.start - inner_run.start) % moduli.right == 0
  claim result.end - result.start == min(outer_run.end - place, inner_run.end - inner_run.start)

  start = moduli.solve(place, inner_run.start) else panic("the remainders by the gcd are equal")
  Span { start, end: start + min(outer_run.end - place, inner_run.end - inner_run.start) }
}
