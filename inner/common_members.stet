// Says which of one pattern's members are in another, by their ranks.
//
// That makes an intersection into a selection. It takes time for just one of the patterns' runs,
// where an Overlap takes it for both, so a dense pattern can meet thousands of sparse ones.

part proofs/common_members

import ./multiples { Integer, modulo, quotient, remainder_is }
import ./pattern {
  Pattern, Period, ranks_are_ordered, ranks_repeat, repeat_is_member, repeats_itself,
}
import ./remainders { lcm }
import ./span { Span }

// About how many runs an Overlap gets through, in the time that it takes to rank and use one.
const cost_of_ranked_run = 16

pub spec fn are_ranks_in(ranks: Pattern, members: Pattern, other: Pattern) -> Bool {
  every n: Integer {
    if members.holds(n.value) { ranks.holds(members.rank(n.value)) == other.holds(n.value) }
  }
}

// The ranks of the dense pattern's members that are in the sparse one. It's none if their common
// period is over the limit, or if the sparse one has too many runs in it for that to save time.
pub fn sparse_ranks(dense: Pattern, sparse: Pattern, limit: Period) -> Pattern? {
  claim if result is some(ranks) { are_ranks_in(ranks, dense, sparse) and not dense.is_empty() }

  period = lcm(dense.period, sparse.period)
  if period > limit { return none }
  if period / sparse.period * sparse.run_count() * cost_of_ranked_run >= dense.run_count() {
    return none
  }

  ranks_in(dense, sparse, Int(period))
}

// The ranks of the members that are in the other pattern, given a period of both.
pub fn ranks_in(members: Pattern, other: Pattern, period: Period) -> Pattern {
  proved require period % members.period == 0 and period % other.period == 0
  claim are_ranks_in(result, members, other)

  if other.is_constant() { return other }

  runs = runs_in_period(other, period)
  ranks = runs.map(run => Span { start: members.rank_of(run.start), end: members.rank_of(run.end) })
  count: Period = Int(members.rank_of(period))
  prove every n: Integer {
    every at in 0..runs.size {
      if members.holds(n.value) {
        runs[at].repeats_at(n.value, period) == ranks[at].repeats_at(members.rank(n.value), count)
      }
    }
  } by {
    ranks_repeat_alike(members, runs[at], ranks[at], period, n.value)
  }

  prove every n: Integer {
    every run in runs {
      if run.repeats_at(n.value, period) { other.holds(n.value) }
    }
  } by {
    repeat_is_member(other, run, n.value, period)
  }

  Pattern.repeating(ranks, count)
}

// The runs that start in 0..period, which is a multiple of the pattern's own.
fn runs_in_period(pattern: Pattern, period: Period) -> List<Span> {
  proved require period % pattern.period == 0 and not pattern.is_constant()
  claim every run in result { pattern.fills(run) }
  claim every n: Integer {
    if pattern.holds(n.value) {
      any run in result { run.repeats_at(n.value, period) }
    }
  }

  (own_runs, laps) = (pattern.runs(), period / pattern.period)
  var runs = List<Span>()
  for lap in 0..laps {
    invariant every n: Integer {
      every run in own_runs {
        if run.repeats_at(n.value, pattern.period)
            and lap_of(run, n.value, pattern.period, laps) < lap {
          any copied in runs { copied.repeats_at(n.value, period) }
        }
      }
    }

    distance = lap * pattern.period
    moved = own_runs.map(run => Span { start: run.start + distance, end: run.end + distance })
    prove every at in 0..moved.size { pattern.fills(moved[at]) } by {
      prove every n in moved[at].start..moved[at].end { pattern.holds(n) } by {
        repeats_itself(pattern, n, n - distance)
      }
    }

    prove every n: Integer {
      every at in 0..moved.size {
        if own_runs[at].repeats_at(n.value, pattern.period)
            and lap_of(own_runs[at], n.value, pattern.period, laps) == lap {
          moved[at].repeats_at(n.value, period)
        }
      }
    } by {
      lap_has_repeat(own_runs[at], n.value, pattern.period, laps)
    }

    runs.append(moved)
  }

  runs
}
