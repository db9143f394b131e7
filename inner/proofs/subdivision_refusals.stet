// Definitions and lemmas for the proofs that a small subdivision is never refused for its period,
// and that one is refused as too far exactly when it is.

part of repeating

spec fn Layout.is_large(self, limit: Int) -> Bool {
  not (@below().is_empty() and @above().is_empty()) or any span: Span {
    @members_between(span.start, span.end) > min(limit, 1_000_000)
  }
}

// Whether a pattern that the set was built from would need this period.
spec fn Layout.has_pattern_needing(self, factor: Factor, period: Int) -> Bool {
  any pattern in @patterns { pattern.subdivided_period(factor) == period }
}

proof fn blocks_have_members(
  set: Layout,
  factor: Int,
  holds: pure fn(Int) -> Bool,
  start: Int,
  end: Int,
) {
  require factor > 0, start <= end
  require every n: Integer { holds(n.value) == set.has_block(factor, n.value) }
  claim range_list(start * factor, end * factor).count(holds) >= set.members_between(start, end)
  decreases end - start

  if start < end {
    blocks_have_members(set, factor, holds, start, end - 1)
    block_is_alike(set, factor, holds, end - 1, 0)
    count_grows(holds, start * factor, (end - 1) * factor, end * factor)
  }
}

proof fn count_grows(holds: pure fn(Int) -> Bool, start: Int, middle: Int, end: Int) {
  require start <= middle < end
  claim range_list(start, end).count(holds)
    >= range_list(start, middle).count(holds) + Int(holds(middle))
  decreases end - middle

  if middle + 1 < end { count_grows(holds, start, middle, end - 1) }
}

proof fn block_is_alike(
  set: Layout,
  factor: Int,
  holds: pure fn(Int) -> Bool,
  block: Int,
  offset: Int,
) {
  require 0 <= offset < factor
  require every n: Integer { holds(n.value) == set.has_block(factor, n.value) }
  claim holds(block * factor + offset) == set.holds(block)
}

proof fn small_subdivisions_are_kept(
  set: Layout,
  factor: Int,
  holds: pure fn(Int) -> Bool,
  limit: Int,
) {
  require factor > 0, every n: Integer { holds(n.value) == set.has_block(factor, n.value) }
  claim if is_small(holds, limit) { not set.is_large(limit) }

  if is_small(holds, limit) {
    ends_decide_finiteness(set)
    prove every bound: Integer {
      if every n: Integer { not (is_beyond(n.value, bound.value) and holds(n.value)) } {
        every n: Integer { not (is_beyond(n.value, bound.value) and set.holds(n.value)) }
      }
    } by {
      prove every n: Integer {
        if is_beyond(n.value, bound.value) and set.holds(n.value) {
          any m: Integer { is_beyond(m.value, bound.value) and holds(m.value) }
        }
      } by {
        block_is_alike(set, factor, holds, n.value, 0)
      }
    }

    prove every span: Span {
      set.members_between(span.start, span.end) <= min(limit, 1_000_000)
    } by {
      if span.start <= span.end {
        blocks_have_members(set, factor, holds, span.start, span.end)
      }
    }
  }
}

// The numbers whose blocks are wholly within reach lie between these two.
spec fn block_reach(factor: Int, is_above: Bool) -> Int {
  if is_above { quotient(furthest_end + 1, factor) } else { -quotient(furthest_end, factor) }
}

spec fn Layout.has_near_blocks(self, factor: Int) -> Bool {
  @follows_outward(block_reach(factor, false), false)
    and @follows_outward(block_reach(factor, true), true)
}

proof fn far_numbers_repeat_often(
  holds: pure fn(Int) -> Bool,
  distance: Int,
  is_above: Bool,
  n: Int,
  times: Int,
) {
  require distance > 0, times >= 0
  require repeats_out_of_reach(holds, distance), is_outward(n, reach_of(is_above), is_above)
  claim holds(n + outward(times * distance, is_above)) == holds(n)
  decreases times

  if times > 0 {
    far_numbers_repeat_often(holds, distance, is_above, n, times - 1)
  }
}

// If the blocks repeat by some distance, they repeat by that many blocks too.
proof fn far_blocks_follow_side(
  set: Layout,
  factor: Int,
  holds: pure fn(Int) -> Bool,
  distance: Int,
  is_above: Bool,
) {
  require factor > 0, every n: Integer { holds(n.value) == set.has_block(factor, n.value) }
  require distance > 0, repeats_out_of_reach(holds, distance)
  claim set.follows_outward(block_reach(factor, is_above), is_above)

  (start, offset) = (block_reach(factor, is_above), if is_above { factor - 1 } else { 0 })
  prove every n: Integer {
    if is_outward(n.value, start, is_above) {
      set.holds(n.value + outward(distance, is_above)) == set.holds(n.value)
    }
  } by {
    far_numbers_repeat_often(holds, distance, is_above, n.value * factor + offset, factor)
    block_is_alike(set, factor, holds, n.value, offset)
    block_is_alike(set, factor, holds, n.value + outward(distance, is_above), offset)
  }

  repeating_follows_side(set, start, distance, is_above)
}

proof fn far_block_repeats(set: Layout, factor: Int, is_above: Bool, n: Int, laps: Int) {
  require factor > 0, laps > 0, is_outward(n, reach_of(is_above), is_above)
  require set.follows_outward(block_reach(factor, is_above), is_above)

  spec blocks = outward(laps * set.side(is_above).period, is_above)

  claim set.has_block(factor, n + blocks * factor) == set.has_block(factor, n)

  (block, later) =
    (Integer { value: quotient(n, factor) }, Integer { value: quotient(n, factor) + blocks })
  remainder_is(n + blocks * factor, factor, later.value, modulo(n, factor))
  block_is_before(n, factor, block_reach(factor, is_above))
  repeats_itself(set.side(is_above), later.value, block.value)
}

proof fn near_blocks_are_within_reach(set: Layout, factor: Int, holds: pure fn(Int) -> Bool) {
  require factor > 0, every n: Integer { holds(n.value) == set.has_block(factor, n.value) }
  claim is_within_reach(holds) == set.has_near_blocks(factor)

  if set.has_near_blocks(factor) {
    (below, above) = (set.below().period, set.above().period)
    distance = Integer { value: below * above * factor }
    prove every n: Integer {
      (n.value <= furthest_end or holds(n.value + distance.value) == holds(n.value))
        and (n.value >= -furthest_end or holds(n.value - distance.value) == holds(n.value))
    } by {
      later = Integer { value: n.value + outward(distance.value, n.value > 0) }
      prove holds(later.value) == set.has_block(factor, later.value)
      if n.value > furthest_end { far_block_repeats(set, factor, true, n.value, below) }
      if n.value < -furthest_end { far_block_repeats(set, factor, false, n.value, above) }
    }

    prove distance.value > 0 and repeats_out_of_reach(holds, distance.value)
  } else {
    prove every distance: Integer {
      not (distance.value > 0 and repeats_out_of_reach(holds, distance.value))
    } by {
      if distance.value > 0 and repeats_out_of_reach(holds, distance.value) {
        far_blocks_follow_side(set, factor, holds, distance.value, false)
        far_blocks_follow_side(set, factor, holds, distance.value, true)
      }
    }
  }
}
