// Finds a selection's shortest period without building it. That needn't be a multiple of the
// members' period: every other one of 0, 1, 4 and 6 in each 8 is just the multiples of 4.
//
// Let g be the gcd of the members in a period and the positions' period. A member is picked, some
// whole periods later, exactly when its position has the same remainder by g as one that's asked
// for. Call such members the candidates. The picks decide them, so the candidates repeat whenever
// the picks do. The picks then repeat after the fewest periods of the candidates that also bring
// round the choice of which candidates are picked.

part proofs/picked_period

import ./multiples { Integer, modulo, quotient, remainder_is }
import ./overlap { remainders_by, repeat_is_member }
import ./pattern { Pattern, Period, rank_of_laps, ranks_are_ordered, repeats_itself }
import ./remainders { Moduli }
import ./selection { Selection, picks_repeat, picks_step, run_has_positions }
import ./span { Span }

// One of these serves every offset, so that many exceptions don't each pay for the patterns' runs.
pub type PickedPeriods {
  pub readonly members: read Pattern,
  pub readonly positions: read Pattern,
  candidate_positions: Pattern,
  // Which candidates are picked, by their ranks.
  choice: Pattern,
  // The answers so far, by the offset's remainder, which is all that the candidates depend on.
  known: Map<i128, i128>,
}
  claim @members.rank(@members.period) % @candidate_positions.period == 0
  claim is_choice(@positions, @candidate_positions, @choice)
  claim every remainder, period in @known {
    fits_offsets(@members, @positions, @candidate_positions.period, remainder, period)
  }

pub fn PickedPeriods.new(members: Pattern, positions: Pattern) -> PickedPeriods {
  require not members.is_empty() and not positions.is_empty()
  claim result.members == members and result.positions == positions

  gcd = Moduli.new(Int(members.members_per_period()), positions.period).gcd
  candidate_positions = remainders_by(positions, gcd)
  choice = ranks_in(candidate_positions, positions)
  PickedPeriods { members, positions, candidate_positions, choice, known: Map() }
}

// The ranks that a part's members have in the whole.
fn ranks_in(whole: Pattern, part: Pattern) -> Pattern {
  proved require part.period % whole.period == 0
  proved require every n: Integer {
    if part.holds(n.value) { whole.holds(n.value) }
  }

  claim is_choice(part, whole, result)

  if part.is_constant() { return part }

  runs = part.runs()
  ranks = runs.map(run => Span { start: whole.rank_of(run.start), end: whole.rank_of(run.end) })
  period: Period = Int(whole.rank_of(part.period))
  prove every n: Integer {
    every at in 0..runs.size {
      if whole.holds(n.value) {
        runs[at].repeats_at(n.value, part.period)
          == ranks[at].repeats_at(whole.rank(n.value), period)
      }
    }
  } by {
    ranks_repeat_alike(whole, runs[at], ranks[at], part.period, n.value)
  }

  prove every n: Integer {
    every run in runs {
      if run.repeats_at(n.value, part.period) { part.holds(n.value) }
    }
  } by {
    repeat_is_member(part, run, n.value, part.period)
  }

  Pattern.repeating(ranks, period)
}

// The shortest period of the selection that has this offset.
pub fn PickedPeriods.at(edit self, offset: i128) -> i128 {
  claim @members == old @members and @positions == old @positions
  claim result >= 1
    and Selection { members: @members, positions: @positions, offset }.has_period(result)

  remainder = offset.floor_mod(@candidate_positions.period)
  if @known.get(remainder) is some(period) { return period }

  candidates = Selection { members: @members, positions: @candidate_positions, offset: remainder }
  proof candidates_repeat(candidates)
  lap = shortest_period(candidates)
  per_lap = @candidate_positions.rank_of(candidates.position_of(lap))
    - @candidate_positions.rank_of(candidates.position_of(0))
  moduli = Moduli.new(Int(per_lap), @choice.period)
  period = i128(moduli.orbit_size()) * lap
  prove moduli.lcm() % @choice.period == 0
  prove every other: i128 {
    if modulo(other, @candidate_positions.period) == remainder {
      Selection { members: @members, positions: @positions, offset: other }.has_period(period)
    }
  } by {
    choice_comes_round(
      Selection { members: @members, positions: @positions, offset: other },
      candidates,
      @choice,
      lap,
      moduli.orbit_size(),
    )
  }

  @known[remainder] = period
  period
}

// The candidates repeat with the members' period, so this tries to divide that by each prime.
fn shortest_period(candidates: Selection) -> Period {
  proved require candidates.has_period(candidates.members.period)
  claim candidates.has_period(result)

  var period = candidates.members.period
  if candidates.positions.is_constant() { return period }

  // The candidates are the positions' pattern with the members' gaps put in. If the gaps don't fall
  // alike in each repeat of that pattern, every part of a period needs one of the places where they
  // differ, and each gap makes two at most. If they do, each repeat has a gap, and only splits into
  // as many parts as it has runs. So larger primes needn't be found.
  most_parts = 2 * candidates.members.run_count() + candidates.positions.run_count()
  var unfactored: Int = period, parts = 2
  while parts <= min(unfactored, most_parts) {
    if unfactored % parts == 0 {
      while unfactored % parts == 0 { unfactored /= parts }
      while period % parts == 0 and repeats_after(candidates, period / parts, period) {
        period /= parts
      }
    }

    parts = if parts < unfactored / parts { parts + 1 } else { max(parts + 1, unfactored) }
  }

  period
}

// Whether moving by the distance keeps the selection as it is, given a period that it has.
fn repeats_after(selection: Selection, distance: Period, period: Period) -> Bool {
  proved require selection.has_period(period)
  claim if result { selection.has_period(distance) }

  proof one_period_decides(selection, distance, period)
  (members, positions) = (selection.members, selection.positions)
  var n: i128 = 0
  while n < period {
    invariant n >= 0 and every m in 0..n { selection.holds(m + distance) == selection.holds(m) }

    here = selection.first_from(n) else return true
    there = here + distance
    if selection.first_from(n + distance) != there { return false }

    // Where the positions are in step, a run of members is passed at once, however wide it is.
    var length = members.steady_length(here, members.steady_length(there, period))
    (ours, theirs) = (selection.position_of(here), selection.position_of(there))
    if (theirs - ours) % positions.period != 0 {
      length = positions.steady_length(ours, positions.steady_length(theirs, length))
    }

    proof run_has_positions(selection, here, here + length)
    proof run_has_positions(selection, there, there + length)
    prove every m in here..here + length {
      selection.holds(m + distance) == selection.holds(m)
    } by {
      if (theirs - ours) % positions.period == 0 {
        repeats_itself(positions, theirs + (m - here), ours + (m - here))
      }
    }

    n = here + length
  }

  true
}
