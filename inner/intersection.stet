// Works out two patterns' intersection just far enough to know its shortest period, so that the
// caller can choose whether to build it.
//
// An Overlap does that for any pair, in time for the runs of both. If one pattern has far fewer,
// it's quicker to rank the other's members that are in it (common_members.stet). The intersection
// is then a selection by those ranks, and gets its period as a pick does (selection_period.stet).

import ./common_members { are_ranks_in, sparse_ranks }
import ./echoes { Echoes }
import ./multiples { Integer }
import ./overlap { Overlap }
import ./pattern { Pattern, Period, needs_period }
import ./selection { Selection }
import ./selection_period { period_of_ranks }

pub type Intersection {
  pub readonly left: read Pattern,
  pub readonly right: read Pattern,
  pub readonly period: i128,
  form: Form,
}
  claim @period >= 1 and @form.is_for(@left, @right, @period)

// The ranks are those of the right pattern's members that are in the left one.
type Form = ranks(Pattern) | overlap(Overlap)

spec fn Form.is_for(self, left: Pattern, right: Pattern, period: Int) -> Bool {
  match self {
    :ranks(ranks) => are_ranks_in(ranks, right, left)
      and Selection { members: right, positions: ranks, offset: 0 }.has_period(period)
    :overlap(overlap) => needs_period(left, right, period) and every n: Integer {
      overlap.holds(n.value) == (left.holds(n.value) and right.holds(n.value))
    }
  }
}

// It's none if the patterns never meet. The echoes are the right pattern's.
pub fn Intersection.of(
  left: Pattern,
  right: Pattern,
  edit echoes: Echoes,
  limit: Period,
) -> Intersection? {
  from left, right
  proved require echoes.pattern == right
  claim echoes.pattern == right
  claim if result is some(both) {
    both.left == left and both.right == right
  } else {
    every n: Integer { not (left.holds(n.value) and right.holds(n.value)) }
  }

  if sparse_ranks(right, left, limit) is some(ranks) {
    if ranks.is_empty() { return none }
    return Intersection {
      left,
      right,
      period: period_of_ranks(edit echoes, ranks),
      form: :ranks(ranks),
    }
  }

  overlap = Overlap.of(left, right)
  if overlap.is_empty() { return none }
  Intersection { left, right, period: overlap.period(), form: :overlap(overlap) }
}

// Whether the period is over the limit that `of` was given. Ranks never are, since they're only
// used if even the two patterns' common period is within it.
pub fn Intersection.is_over(self, limit: Period) -> Bool {
  claim if result { @period > limit and needs_period(@left, @right, @period) }

  @form is :overlap(_) and @period > limit
}

// Whether it's known to be all of the right pattern, and so needn't be built.
pub fn Intersection.is_all_of_right(self) -> Bool {
  claim if result {
    every n: Integer { not @right.holds(n.value) or @left.holds(n.value) }
  }

  @form is :ranks(ranks) and ranks.is_constant() and not ranks.is_empty()
}

pub fn Intersection.pattern(self) -> Pattern {
  require @period <= Int.max_value()
  claim every n: Integer {
    result.holds(n.value) == (@left.holds(n.value) and @right.holds(n.value))
  }

  match @form {
    :ranks(ranks) =>
      Selection { members: @right, positions: ranks, offset: 0 }.pattern(Int(@period))
    :overlap(overlap) => overlap.pattern()
  }
}
