// Finds a selection's shortest period without building it. That needn't be a multiple of the
// members' period: every other one of 0, 1, 4 and 6 in each 8 is just the multiples of 4.
//
// Let g be the gcd of the members in a period and the positions' period. A member is picked, some
// whole periods later, exactly when its position has the same remainder by g as one that's asked
// for. Call such members the candidates. The picks decide them, so the candidates repeat whenever
// the picks do. The picks then repeat after the fewest periods of the candidates that also bring
// round the choice of which candidates are picked.

import ./overlap { remainders_by }
import ./pattern { Pattern, Period }
import ./remainders { Moduli }
import ./selection { Selection }
import ./span { Span }

// One of these serves every offset, so that many exceptions don't each pay for the patterns' runs.
pub type PickedPeriods {
  members: read Pattern,
  candidate_positions: Pattern,
  // The choice of which candidates are picked repeats after this many of them.
  choice_period: Period,
  // The answers so far, by the offset's remainder, which is all that the candidates depend on.
  known: Map<i128, i128>,
}

pub fn PickedPeriods.new(members: Pattern, positions: Pattern) -> PickedPeriods {
  require not members.is_empty() and not positions.is_empty()

  gcd = Moduli.new(Int(members.members_per_period()), positions.period).gcd
  candidate_positions = remainders_by(positions, gcd)
  choice_period = ranks_in(candidate_positions, positions).period
  PickedPeriods { members, candidate_positions, choice_period, known: Map() }
}

// The ranks that a part's members have in the whole. Its period is a multiple of the whole's.
fn ranks_in(whole: Pattern, part: Pattern) -> Pattern {
  if part.is_constant() { return part }

  ranks =
    part.runs().map(run => Span { start: whole.rank_of(run.start), end: whole.rank_of(run.end) })

  Pattern.repeating(ranks, Int(whole.rank_of(part.period)))
}

// The shortest period of the selection that has this offset.
pub fn PickedPeriods.at(edit self, offset: i128) -> i128 {
  remainder = offset.floor_mod(@candidate_positions.period)
  if @known.get(remainder) is some(period) { return period }

  candidates = Selection { members: @members, positions: @candidate_positions, offset: remainder }
  lap = shortest_period(candidates)
  per_lap = @candidate_positions.count(Span { start: remainder, end: candidates.position_of(lap) })
  period = i128(lap) * Moduli.new(Int(per_lap), @choice_period).orbit_size()
  @known[remainder] = period
  period
}

// The candidates repeat with the members' period, so this tries to divide that by each prime.
fn shortest_period(candidates: Selection) -> Period {
  var period = candidates.members.period
  if candidates.positions.is_constant() { return period }

  // The candidates are the positions' pattern with the members' gaps put in. If the gaps don't fall
  // alike in each repeat of that pattern, every part of a period needs one of the places where they
  // differ, and each gap makes two at most. If they do, each repeat has a gap, and only splits into
  // as many parts as it has runs. So larger primes needn't be found.
  most_parts = 2 * candidates.members.run_count() + candidates.positions.run_count()
  var unfactored: Int = period, parts = 2
  while parts <= min(unfactored, most_parts) {
    if unfactored % parts == 0 {
      while unfactored % parts == 0 { unfactored /= parts }
      while period % parts == 0 and repeats_after(candidates, period / parts, period) {
        period /= parts
      }
    }

    parts = if parts < unfactored / parts { parts + 1 } else { max(parts + 1, unfactored) }
  }

  period
}

// Whether moving by the distance keeps the selection as it is, given a period that it has.
fn repeats_after(selection: Selection, distance: Period, period: Period) -> Bool {
  (members, positions) = (selection.members, selection.positions)
  var n: i128 = 0
  while n < period {
    here = selection.first_from(n) else return true
    there = here + distance
    if selection.first_from(n + distance) != there { return false }

    // Where the positions are in step, a run of members is passed at once, however wide it is.
    var length = members.steady_length(here, members.steady_length(there, period))
    (ours, theirs) = (selection.position_of(here), selection.position_of(there))
    if (theirs - ours) % positions.period != 0 {
      length = positions.steady_length(ours, positions.steady_length(theirs, length))
    }

    n = here + length
  }

  true
}
