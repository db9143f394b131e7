// Finds a selection's shortest period without building it. A pick asks through `PickedPeriods`, and
// an intersection with a sparse pattern through `period_of_ranks`.
//
// That period needn't be a multiple of the members' own: every other one of 0, 1, 4 and 6 in each 8
// is just the multiples of 4.
//
// Let g be the gcd of the members in a period and the positions' period. A member is picked, some
// whole periods later, exactly when its position has the same remainder by g as one that's asked
// for. Call such members the candidates. The picks decide them, so the candidates repeat whenever
// the picks do. The picks then repeat after the fewest periods of the candidates that also bring
// round the choice of which candidates are picked.

part proofs/selection_period

import ./common_members { ranks_in }
import ./echoes { Echoes, are_echoes_of, echo_keeps_ranks, is_echo }
import ./multiples { Integer, modulo, quotient }
import ./overlap { remainders_by }
import ./pattern { Pattern, Period, rank_grows, ranks_are_ordered, ranks_repeat, repeats_itself }
import ./remainders { Moduli }
import ./selection { Selection, picks_repeat, picks_step }
import ./span { Span }

// Each choice can be as large as its positions' pattern, so they're forgotten at about 500 MB.
const most_runs_in_choices = 20_000_000

// One of these serves a whole pick, so that many exceptions don't each pay for the patterns' runs.
pub type PickedPeriods {
  pub readonly members: List<Echoes>,
  pub readonly positions: [Pattern],
  // These are by the index of the positions' pattern and by g, so many pairs can share one.
  choices: Map<(Size, Period), Choice>,
  runs_in_choices: Int,
  // The answers so far, by the offset's remainder, which is all that the candidates depend on.
  known: Map<Question, i128>,
}
  claim every key, choice in @choices {
    key.0 < @positions.size
      and choice.positions == @positions[key.0]
      and key.1 % choice.candidates.period == 0
  }
  claim every question, period in @known {
    question.members < @members.size
      and question.positions < @positions.size
      and fits_offsets(
        @members[question.members].pattern,
        @positions[question.positions],
        question.divisor,
        question.remainder,
        period,
      )
  }

// The indexes of two patterns, and an offset's remainder by some divisor.
data Question { members: Size, positions: Size, divisor: Period, remainder: i128 }

pub spec fn PickedPeriods.is_for(self, members: [Pattern], positions: [Pattern]) -> Bool {
  are_echoes_of(@members, members) and @positions == positions
}

pub fn PickedPeriods.new(members: [Pattern], positions: [Pattern]) -> PickedPeriods {
  claim result.is_for(members, positions)

  PickedPeriods {
    members: members.map(pattern => Echoes.new(pattern)),
    positions,
    choices: Map(),
    runs_in_choices: 0,
    known: Map(),
  }
}

// The shortest period of the selection that has this offset, and the patterns at these indexes.
pub fn PickedPeriods.at(edit self, members: Size, positions: Size, offset: i128) -> i128 {
  require not @members[members].pattern.is_empty() and not @positions[positions].is_empty()
  claim @positions == old @positions and @members.size == (old @members).size
  claim every at in 0..@members.size { @members[at].pattern == (old @members)[at].pattern }
  claim result >= 1
    and Selection {
      members: @members[members].pattern,
      positions: @positions[positions],
      offset,
    }.has_period(result)

  gcd = gcd_of(@members[members].pattern, @positions[positions])
  if not @choices.has((positions, gcd)) {
    if @runs_in_choices > most_runs_in_choices { (@choices, @runs_in_choices) = (Map(), 0) }

    new = Choice.new(@positions[positions], gcd)
    @runs_in_choices += new.candidates.run_count() + new.picked.run_count()
    @choices[(positions, gcd)] = new
  }

  choice = @choices[(positions, gcd)]
  divisor = choice.candidates.period
  question = Question { members, positions, divisor, remainder: offset.floor_mod(divisor) }
  if @known.get(question) is some(period) { return period }

  period = choice.period(edit @members[members], question.remainder)
  @known[question] = period
  period
}

// The positions' pattern, taken apart.
type Choice {
  positions: read Pattern,
  // The positions that the candidates have.
  candidates: Pattern,
  // Which candidates are picked, by their ranks.
  picked: Pattern,
}
  claim is_choice(@positions, @candidates, @picked)

// This is g.
fn gcd_of(members: Pattern, positions: Pattern) -> Period {
  claim members.rank(members.period) % result == 0 and positions.period % result == 0

  Moduli.new(Int(members.members_per_period()), positions.period).gcd
}

fn Choice.new(positions: Pattern, gcd: Period) -> Choice {
  proved require positions.period % gcd == 0
  claim result.positions == positions and gcd % result.candidates.period == 0

  candidates = remainders_by(positions, gcd)
  picked = ranks_in(candidates, positions, positions.period)
  Choice { positions, candidates, picked }
}

// The shortest period of the members whose ranks are in a pattern.
pub fn period_of_ranks(edit members: Echoes, ranks: Pattern) -> i128 {
  require not members.pattern.is_empty() and not ranks.is_empty()
  claim members.pattern == old members.pattern
  claim result >= 1
    and Selection { members: members.pattern, positions: ranks, offset: 0 }.has_period(result)

  Choice.new(ranks, gcd_of(members.pattern, ranks)).period(edit members, 0)
}

// The shortest period of the picks from these members, at an offset that has this remainder.
fn Choice.period(self, edit echoes: Echoes, remainder: i128) -> i128 {
  proved require echoes.pattern.rank(echoes.pattern.period) % @candidates.period == 0
  proved require 0 <= remainder < @candidates.period
  claim echoes.pattern == old echoes.pattern
  claim fits_offsets(echoes.pattern, @positions, @candidates.period, remainder, result)

  members = echoes.pattern
  candidates = Selection { members, positions: @candidates, offset: remainder }
  proof candidates_repeat(candidates)
  lap = shortest_period(candidates, edit echoes)
  per_lap = @candidates.rank_of(candidates.position_of(lap))
    - @candidates.rank_of(candidates.position_of(0))
  moduli = Moduli.new(Int(per_lap), @picked.period)
  period = i128(moduli.orbit_size()) * lap
  prove every other: i128 {
    if modulo(other, @candidates.period) == remainder {
      Selection { members, positions: @positions, offset: other }.has_period(period)
    }
  } by {
    choice_comes_round(
      Selection { members, positions: @positions, offset: other },
      candidates,
      @picked,
      lap,
      moduli.orbit_size(),
    )
  }

  period
}

// The candidates repeat with the members' period, so this tries to divide that by each prime.
fn shortest_period(candidates: Selection, edit echoes: Echoes) -> Period {
  proved require candidates.has_period(candidates.members.period)
  proved require echoes.pattern == candidates.members
  claim candidates.has_period(result) and echoes.pattern == candidates.members

  var period = candidates.members.period
  if candidates.positions.is_constant() { return period }

  // The candidates are the positions' pattern with the members' gaps put in. If the gaps don't fall
  // alike in each repeat of that pattern, every part of a period needs one of the places where they
  // differ, and each gap makes two at most. If they do, each repeat has a gap, and only splits into
  // as many parts as it has runs. So larger primes needn't be found.
  most_parts = 2 * candidates.members.run_count() + candidates.positions.run_count()
  var unfactored: Int = period, parts = 2
  while parts <= min(unfactored, most_parts) {
    if unfactored % parts == 0 {
      while unfactored % parts == 0 { unfactored /= parts }
      while period % parts == 0 and repeats_after(candidates, period / parts, period, edit echoes) {
        period /= parts
      }
    }

    parts = if parts < unfactored / parts { parts + 1 } else { max(parts + 1, unfactored) }
  }

  period
}

// Whether moving by the distance keeps the selection as it is, given a period that it has.
fn repeats_after(
  selection: Selection,
  distance: Period,
  period: Period,
  edit echoes: Echoes,
) -> Bool {
  proved require selection.has_period(period) and echoes.pattern == selection.members
  claim echoes.pattern == selection.members
  claim if result { selection.has_period(distance) }

  proof one_period_decides(selection, distance, period)
  var n: i128 = 0
  while n < period {
    invariant n >= 0 and every m in 0..n { selection.holds(m + distance) == selection.holds(m) }

    here = selection.first_from(n) else return true
    if selection.first_from(n + distance) != here + distance { return false }
    n = end_of_repeat(selection, echoes.from(here, distance), distance)
  }

  true
}

// The members repeat throughout the echo, which starts at a pick that repeats too. So do all its
// picks if the positions are in step, and otherwise those before the positions differ.
fn end_of_repeat(selection: Selection, echo: Span, distance: Period) -> i128 {
  proved require is_echo(selection.members, echo, distance) and echo.start < echo.end
  proved require selection.holds(echo.start) and selection.holds(echo.start + distance)
  claim result > echo.start
    and every n in echo.start..result { selection.holds(n + distance) == selection.holds(n) }

  (members, positions) = (selection.members, selection.positions)
  (ours, theirs) = (selection.position_of(echo.start), selection.position_of(echo.start + distance))
  if (theirs - ours) % positions.period == 0 {
    prove every n in echo.start..echo.end {
      selection.holds(n + distance) == selection.holds(n)
    } by {
      // The two positions stay as far apart as they started.
      echo_keeps_ranks(members, echo, distance, n)
      repeats_itself(positions, selection.position(n + distance), selection.position(n))
    }

    return echo.end
  }

  proof rank_grows(members, echo.start, echo.end)
  covered = Span { start: ours, end: selection.position_of(echo.end) }
  end = positions.first_difference(positions, covered, Int(theirs - ours)) else covered.end
  last = members.member_with_rank(end - 1 - selection.offset)
  proof ranks_are_ordered(members, echo.start, last)
  prove every n in echo.start..=last { selection.holds(n + distance) == selection.holds(n) } by {
    echo_keeps_ranks(members, echo, distance, n)
  }

  last + 1
}
