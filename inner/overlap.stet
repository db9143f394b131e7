// Intersects two patterns, and finds the result's shortest period before building it.
//
// Let g be the gcd of the two periods. By the Chinese remainder theorem, a member of one pattern
// coincides with a member of the other, some whole periods later, exactly when they have the same
// remainder by g. So only the remainders that both patterns have matter. Once each pattern has
// forgotten what it does on the other remainders, all three are decided by the intersection, and so
// repeat whenever it does. Its shortest period is then the least common multiple of theirs.

import ./pattern { Pattern, Period }
import ./remainders { Moduli, lcm }
import ./span { Span }

// The intersection is of all three patterns.
pub type Overlap { shared_remainders: Pattern, left: Pattern, right: Pattern }

// Takes time in proportion to the patterns' runs, whatever their periods are.
pub fn Overlap.of(left: Pattern, right: Pattern) -> Overlap {
  gcd = left.period.gcd(right.period)
  shared_remainders = intersect(remainders_by(left, gcd), remainders_by(right, gcd))
  Overlap {
    left: sampled_at(left, shared_remainders),
    right: sampled_at(right, shared_remainders),
    shared_remainders,
  }
}

pub fn Overlap.is_empty(self) -> Bool { @shared_remainders.is_empty() }

// The shortest period of the intersection.
pub fn Overlap.period(self) -> i128 {
  // The shared remainders' period divides that of the original left pattern, so this fits.
  lcm(Int(lcm(@shared_remainders.period, @left.period)), @right.period)
}

// Builds the intersection, in time that goes by its runs.
pub fn Overlap.pattern(self) -> Pattern {
  require @period() <= Int.max_value()

  intersect(intersect(@shared_remainders, @left), @right)
}

// The numbers that have the same remainder as some member. The divisor divides the period.
fn remainders_by(pattern: Pattern, divisor: Period) -> Pattern {
  if pattern.is_constant() { pattern } else { Pattern.repeating(pattern.runs(), divisor) }
}

// The pattern that agrees with this one on the members of `samples`, and only changes at those.
fn sampled_at(pattern: Pattern, samples: Pattern) -> Pattern {
  if samples.is_empty() { return samples }
  if pattern.is_constant() or samples.is_constant() { return pattern }

  moved = pattern.runs().map(run => Span {
    start: samples.first_from(run.start) else panic("samples has members"),
    end: samples.first_from(run.end) else panic("samples has members"),
  })

  Pattern.repeating(moved, pattern.period)
}

// The lcm of the periods has to fit in an Int.
fn intersect(left: Pattern, right: Pattern) -> Pattern {
  if left.is_constant() {
    return if left.is_empty() { left } else { right }
  }

  if right.is_constant() {
    return if right.is_empty() { right } else { left }
  }

  // Where two runs overlap, one of them starts inside the other.
  spans = overlaps_from_starts(left, right) + overlaps_from_starts(right, left)
  Pattern.repeating(spans, Int(lcm(left.period, right.period)))
}

// The overlaps, over one common period, that begin where a run of `inner` starts inside a run of
// `outer`. It never looks at a pair of runs that doesn't give one.
fn overlaps_from_starts(outer: Pattern, inner: Pattern) -> List<Span> {
  moduli = Moduli.new(outer.period, inner.period)
  gcd = moduli.gcd
  var inner_runs = inner.runs()
  inner_runs.sort_by_int(run => Int(run.start) % gcd)

  var overlaps = List<Span>()
  for outer_run in outer.runs() {
    // Visit each place in the outer run that has the same remainder as an inner run's start.
    var base = outer_run.start - outer_run.start % gcd
    var at = inner_runs.partition_point(run => base + run.start % gcd < outer_run.start)
    loop {
      if at == inner_runs.size { (base, at) = (base + gcd, 0) }
      inner_run = inner_runs[at]
      place = base + inner_run.start % gcd
      if place >= outer_run.end { break }

      start = moduli.solve(place, inner_run.start) else panic("the remainders by gcd are equal")
      overlaps.push(Span { start, end: start + min(outer_run.end - place, inner_run.length()) })
      at += 1
    }
  }

  overlaps
}
