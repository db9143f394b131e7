// Finds where two patterns coincide between two ends, without building their intersection, whose
// period may be far longer than the span.

part proofs/search

import ./multiples {
  modulo, multiple_of_multiple, quotient, remainder_is, same_remainder, sum_is_multiple,
}
import ./pattern { Pattern, Period, repeats_itself }
import ./remainders {
  Count, Moduli, are_sorted_remainders, moves_round_orbit, places_in, steps_to_land,
}
import ./span { Span, place_is_congruent, place_is_first }

// About how many steps of a walk cost as much as one call of steps_to_land.
const steps_per_jump = 8

// The runs of `pattern` in the span that hold a member of `other`, in order, or none if there are
// more than `most`. A run is cut to fit the span, and may lack numbers that `other` lacks too.
pub fn runs_meeting(pattern: Pattern, other: Pattern, span: Span, most: Int) -> List<Span>? {
  claim if result is some(runs) {
    are_runs_in(runs, pattern, span) and hold_meetings(runs, pattern, other, span)
  }

  // Walking is quickest while the patterns meet often. Once it has wasted as much time as the
  // cheaper of the other two methods would take, that one does the rest.
  cost_of_jumps = i128(pattern.run_count()) * other.run_count() * steps_per_jump
  cost_of_orbits = pattern.members_per_period() + other.members_per_period()
  var patience = min(cost_of_jumps, cost_of_orbits)
  var found = List<Span>(), rest = span
  while pattern.first_run_in(rest) is some(run) and other.first_from(run.start) is some(member) {
    invariant rest.start >= span.start
      and rest.end == span.end
      and are_runs_in(found, pattern, span)
    invariant hold_meetings(found, pattern, other, Span {
      start: span.start,
      end: min(rest.start, span.end),
    })

    if member < run.end {
      if found.size >= most { return none }
      found.push(run)
    } else {
      patience -= 1
    }

    rest.start = max(member, run.end)
    if patience < 0 and not rest.is_empty() {
      room = most - found.size
      if cost_of_orbits < cost_of_jumps {
        return found + try runs_by_orbits(pattern, other, rest, room)
      }

      return found + try runs_by_jumps(pattern, other, rest, room)
    }
  }

  found
}

// The same, by jumping to the meetings of each pair of runs.
fn runs_by_jumps(pattern: Pattern, other: Pattern, span: Span, most: Int) -> List<Span>? {
  require not pattern.is_constant() and not other.is_constant()
  claim if result is some(runs) {
    are_runs_in(runs, pattern, span) and hold_meetings(runs, pattern, other, span)
  }

  var found = List<Span>()
  runs = pattern.runs()
  for done, run in runs {
    invariant are_runs_in(found, pattern, span)
    invariant every n in span.start..span.end {
      every earlier in runs[..done] {
        if earlier.repeats_at(n, pattern.period) and other.holds(n) { is_in_any(found, n) }
      }
    }

    found.append(try repeats_meeting(pattern, run, other, span, most - found.size))
  }

  found.sorted_by(run => run.start)
}

// The repeats of one run that meet the other pattern.
fn repeats_meeting(
  pattern: Pattern,
  run: Span,
  other: Pattern,
  span: Span,
  most: Int,
) -> List<Span>? {
  proved require pattern.fills(run) and run.start < run.end and not other.is_constant()
  claim if result is some(runs) {
    are_runs_in(runs, pattern, span) and every n in span.start..span.end {
      if run.repeats_at(n, pattern.period) and other.holds(n) { is_in_any(runs, n) }
    }
  }

  // These are the places where a run of this length can start, to hold a member of the other.
  other_runs = other.runs()
  widened = other_runs.map(each => Span { start: each.start - (run.length() - 1), end: each.end })
  starts = Pattern.repeating(widened, other.period)
  targets: List<Span> = if starts.is_constant() {
    [Span { start: 0, end: starts.period }]
  } else {
    starts.runs()
  }

  prove every n in span.start..span.end {
    every at in 0..other_runs.size {
      if run.repeats_at(n, pattern.period) and other_runs[at].repeats_at(n, other.period) {
        widened[at].repeats_at(
          modulo(start_of_repeat(run, n, pattern.period), other.period),
          other.period,
        )
      }
    }
  } by {
    widened_has_start(
      other_runs[at],
      widened[at],
      n,
      start_of_repeat(run, n, pattern.period),
      other.period,
    )
  }

  prove every n in span.start..span.end {
    if run.repeats_at(n, pattern.period) and other.holds(n) {
      any target in targets {
        target.repeats_at(start_of_repeat(run, n, pattern.period), starts.period)
      }
    }
  } by {
    prove starts.holds(modulo(start_of_repeat(run, n, pattern.period), other.period))
    target_has_start(starts, targets, start_of_repeat(run, n, pattern.period), other.period)
  }

  var found = List<Span>()
  for done, target in targets {
    invariant every n in span.start..span.end {
      every earlier in targets[..done] {
        if is_aimed_at(run, pattern.period, earlier, starts.period, n) and other.holds(n) {
          is_in_any(found, n)
        }
      }
    }

    found.append(
      try repeats_on_target(pattern, run, other, target, starts.period, span, most - found.size)
    )
  }

  found
}

// The repeats of a run that start in some repeat of the target, and meet the other pattern.
fn repeats_on_target(
  pattern: Pattern,
  run: Span,
  other: Pattern,
  target: Span,
  target_period: Period,
  span: Span,
  most: Int,
) -> List<Span>? {
  proved require pattern.fills(run) and run.start < run.end
  claim if result is some(runs) {
    are_runs_in(runs, pattern, span) and every n in span.start..span.end {
      if is_aimed_at(run, pattern.period, target, target_period, n) and other.holds(n) {
        is_in_any(runs, n)
      }
    }
  }

  period = pattern.period
  width = Int(target.length())

  // Begin with the first repeat that ends after the span starts.
  var found = List<Span>(), laps = (span.start - run.end).floor_div(period) + 1
  prove every n in span.start..span.end {
    if run.repeats_at(n, period) { laps <= quotient(n - run.start, period) }
  } by {
    first_repeat_is_early(run, span.start, n, period)
  }

  loop {
    invariant are_runs_in(found, pattern, span)
    invariant every n in span.start..span.end {
      if is_aimed_at(run, period, target, target_period, n)
          and other.holds(n)
          and quotient(n - run.start, period) < laps {
        is_in_any(found, n)
      }
    }

    offset = run.start + laps * period - target.start
    jump = steps_to_land(offset, period, target_period, width)
    prove every n in span.start..span.end {
      if is_aimed_at(run, period, target, target_period, n)
          and quotient(n - run.start, period) >= laps {
        jump is some(steps) and laps + steps <= quotient(n - run.start, period)
      }
    } by {
      k = Count { value: quotient(n - run.start, period) - laps }
      prove offset + k.value * period == start_of_repeat(run, n, period) - target.start
    }

    laps += jump else return found
    repeat = run.shifted(laps * period)
    prove every n in span.start..span.end {
      if run.repeats_at(n, period) and quotient(n - run.start, period) >= laps {
        n >= repeat.start and (quotient(n - run.start, period) > laps or n < repeat.end)
      }
    } by {
      later_repeats_are_later(run, laps, n, period)
    }

    if repeat.start >= span.end { return found }

    // A run that crosses an end of the span may only meet the other pattern outside it.
    inside = repeat.within(span)
    if other.first_run_in(inside) is not none {
      if found.size >= most { return none }
      proof repeat_is_filled(pattern, run, laps, inside)
      found.push(inside)
    }

    laps += 1
  }
}

// The same, for patterns with too many pairs of runs. The repeats of one member of `pattern` go
// round an orbit of remainders by the other's period. With the other's members sorted by their
// places in the orbits, those that it will meet come one after another.
fn runs_by_orbits(pattern: Pattern, other: Pattern, span: Span, most: Int) -> List<Span>? {
  claim if result is some(runs) {
    are_runs_in(runs, pattern, span) and hold_meetings(runs, pattern, other, span)
  }

  moduli = Moduli.new(pattern.period, other.period)
  orbits = places_by_orbit(moduli, members_in(other, Span { start: 0, end: other.period }))
  members =
    members_in(pattern, span.within(Span { start: span.start, end: span.start + pattern.period }))
  prove every n in span.start..span.end {
    if pattern.holds(n) { is_one_of(members, span.place_of(n, pattern.period)) }
  } by {
    place_is_congruent(span, n, pattern.period)
    place_is_first(span, n, n, pattern.period)
    repeats_itself(pattern, n, span.place_of(n, pattern.period))
  }

  var found = Meetings { starts: Map() }
  for done, member in members {
    invariant found.are_runs_in(pattern, span)
    invariant every n in span.start..span.end {
      if pattern.holds(n)
          and other.holds(n)
          and is_one_of(members[..done], span.place_of(n, pattern.period)) {
        found.holds(n)
      }
    }

    (orbit, place) = moduli.place_in_orbit(member)
    prove every n in span.start..span.end {
      if other.holds(n) and span.place_of(n, pattern.period) == member {
        orbits.get(orbit) is some(places)
          and is_on_place(member, pattern.period, place, places, moduli.right / moduli.gcd, n)
      }
    } by {
      meeting_is_in_orbit(moduli, other, span, n)
    }

    places = orbits.get(orbit) else continue
    if not found.add_repeats(pattern, member, place, places, moduli.orbit_size(), span, most) {
      return none
    }
  }

  runs = found.starts.entry_list().map(entry => Span { start: entry.value, end: entry.key })
  prove are_runs_in(runs, pattern, span) and hold_meetings(runs, pattern, other, span)
  runs.sorted_by(run => run.start)
}

// For the end of each run that has been found, this has its first meeting.
type Meetings { starts: Map<i128, i128> }

// Adds the repeats of a member that land on one of these places in its orbit. Returns false as soon
// as there are more than `most` runs.
fn Meetings.add_repeats(
  edit self,
  pattern: Pattern,
  member: i128,
  place: Int,
  places: [Int],
  orbit_size: Period,
  span: Span,
  most: Int,
) -> Bool {
  proved require are_sorted_remainders(places, orbit_size)
    and member >= span.start
    and @are_runs_in(pattern, span)
  claim @are_runs_in(pattern, span) and every n: i128 {
    if (old self).holds(n) { @holds(n) }
  }

  claim if result {
    every n in span.start..span.end {
      if pattern.holds(n) and is_on_place(member, pattern.period, place, places, orbit_size, n) {
        @holds(n)
      }
    }
  }

  end = place + (span.end - member).floor_div(pattern.period) + 1
  prove every n in span.start..span.end { place + quotient(n - member, pattern.period) < end }

  // Each lap of the orbit finds something, so they're taken one at a time.
  var start: i128 = place
  while start < end {
    invariant start >= place and @are_runs_in(pattern, span) and every n: i128 {
      if (old self).holds(n) { @holds(n) }
    }

    invariant every n in span.start..span.end {
      if pattern.holds(n)
          and is_on_place(member, pattern.period, place, places, orbit_size, n)
          and place + quotient(n - member, pattern.period) < start {
        @holds(n)
      }
    }

    landings = places_in(Span { start, end: min(start + orbit_size, end) }, places, orbit_size)
    spec before = self
    for done, (landing, _) in landings {
      invariant @are_runs_in(pattern, span) and every n: i128 {
        if before.holds(n) { @holds(n) }
      }

      invariant every n in span.start..span.end {
        every earlier in landings[..done] {
          if pattern.holds(n) and n == member + (earlier.0 - place) * pattern.period { @holds(n) }
        }
      }

      @add(pattern, member + (landing - place) * pattern.period, span)
      if @starts.size > most { return false }
    }

    start += orbit_size
  }

  true
}

fn Meetings.add(edit self, pattern: Pattern, meeting: i128, span: Span) {
  proved require meeting >= span.start and @are_runs_in(pattern, span)
  claim @are_runs_in(pattern, span) and every n: i128 {
    if (old self).holds(n) { @holds(n) }
  }

  claim if pattern.holds(meeting) and meeting < span.end { @holds(meeting) }

  run = pattern.first_run_in(Span { start: meeting, end: span.end }) else return
  @starts[run.end] = min(run.start, @starts.get(run.end) else run.start)
}

// The sorted places that the numbers have in each orbit.
fn places_by_orbit(moduli: Moduli, numbers: [i128]) -> Map<Int, List<Int>> {
  claim every _, places in result { are_sorted_remainders(places, moduli.right / moduli.gcd) }
  claim every n in numbers {
    result.get(modulo(n, moduli.gcd)) is some(places) and places.has(moduli.place_of(n))
  }

  in_order = numbers.map(n => moduli.place_in_orbit(n)).sorted_by(((_, place)) => place)
  var orbits = Map<Int, List<Int>>()
  for done, (orbit, place) in in_order {
    invariant every _, places in orbits { are_sorted_remainders(places, moduli.right / moduli.gcd) }
    invariant every _, places in orbits {
      every earlier in places { done > 0 and earlier <= in_order[done - 1].1 }
    }

    invariant every earlier in in_order[..done] {
      orbits.get(earlier.0) is some(places) and places.has(earlier.1)
    }

    orbits.get_or_insert(orbit, []).push(place)
  }

  orbits
}

fn members_in(pattern: Pattern, span: Span) -> List<i128> {
  claim every member in result { member >= span.start }
  claim every n in span.start..span.end {
    if pattern.holds(n) { is_one_of(result, n) }
  }

  var members = List<i128>(), from = span.start
  while pattern.first_from(from) is some(member) and member < span.end {
    invariant from >= span.start and every each in members { each >= span.start }
    invariant every n in span.start..from {
      if pattern.holds(n) { is_one_of(members, n) }
    }

    members.push(member)
    from = member + 1
  }

  members
}
