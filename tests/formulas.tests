// A plain model. A formula says how a set was built, and its members follow from the definitions.

import random
import repeating { RepeatingSet }

pub type Formula =
  | progression(Int, Int, Int?)
  | cycle(Int, Int, Int)
  | listed(List<Int>)
  | including(Formula, List<Int>)
  | excluding(Formula, List<Int>)
  | complement(Formula)
  | shifted(Formula, Int)
  | union(Formula, Formula)
  | intersection(Formula, Formula)
  | difference(Formula, Formula)

pub fn Formula.has(self, n: i128) -> Bool {
  match self {
    :progression(start, step, end) => {
      is_past_end = end is some(last) and if step > 0 { n > last } else { n < last }
      (n - start) % step == 0 and (n - start) / step >= 0 and not is_past_end
    }
    :cycle(start, length, period) => (n - start).floor_mod(period) < length
    :listed(members) => members.any(member => member == n)
    :including(inner, members) => inner.has(n) or members.any(member => member == n)
    :excluding(inner, numbers) => inner.has(n) and numbers.all(number => number != n)
    :complement(inner) => not inner.has(n)
    :shifted(inner, distance) => inner.has(n - distance)
    :union(a, b) => a.has(n) or b.has(n)
    :intersection(a, b) => a.has(n) and b.has(n)
    :difference(a, b) => a.has(n) and not b.has(n)
  }
}

// Builds the real set.
pub fn Formula.build(self, limit: Int = repeating.default_limit) -> RepeatingSet {
  match self {
    :progression(start, step, end) => repeating.progression(start, step, end)
    :cycle(start, length, period) => repeating.cycle(start, length, period)
    :listed(members) => repeating.of(members)
    :including(inner, members) => inner.build(limit).including(members)
    :excluding(inner, numbers) => inner.build(limit).excluding(numbers)
    :complement(inner) => inner.build(limit).complement()
    :shifted(inner, distance) => inner.build(limit).shifted(distance)
    :union(a, b) => a.build(limit).union(b.build(limit), limit)
    :intersection(a, b) => a.build(limit).intersection(b.build(limit), limit)
    :difference(a, b) => a.build(limit).difference(b.build(limit), limit)
  }
}

// Every small formula repeats with this period wherever it's further than `reach` from 0.
pub const common_period = 180
pub const reach = 250

const small_periods = [1, 2, 2, 3, 3, 4, 5, 6, 6, 9, 10, 12, 15, 18, 20, 36, 45, 60]

pub fn small_formula(edit rng: random.Rng, depth: Int) -> Formula {
  require depth <= 4

  if depth <= 0 { return small_leaf(edit rng) }

  inner = small_formula(edit rng, depth - 1)
  match rng.below(10) {
    0 => :complement(inner)
    1 => :shifted(inner, rng.below(21) - 10)
    2 | 3 | 4 => :union(inner, small_formula(edit rng, rng.below(depth)))
    5 => :intersection(inner, small_formula(edit rng, rng.below(depth)))
    6 => :including(inner, small_list(edit rng))
    7 => :excluding(inner, small_list(edit rng))
    else => :difference(inner, small_formula(edit rng, rng.below(depth)))
  }
}

fn small_leaf(edit rng: random.Rng) -> Formula {
  start = small_number(edit rng)
  period = small_periods[rng.below(small_periods.size)]
  step = if rng.below(2) == 0 { period } else { -period }
  match rng.below(7) {
    0 | 1 => :progression(start, step, none)
    2 | 3 => :progression(start, step, small_number(edit rng))
    4 | 5 => :cycle(start, rng.below(period + 1), period)
    else => :listed(small_list(edit rng))
  }
}

// Half of these are close together, so that ends and exceptions often touch.
fn small_number(edit rng: random.Rng) -> Int {
  if rng.below(2) == 0 { rng.below(11) - 5 } else { rng.below(401) - 200 }
}

fn small_list(edit rng: random.Rng) -> List<Int> {
  var members = List<Int>()
  for _ in 0..rng.below(6) { members.push(small_number(edit rng)) }
  members
}

// The model's members, for one common period beyond its reach on each side.
pub const window = reach + common_period

pub fn Formula.members(self) -> List<Int> {
  var members = List<Int>()
  for n in -window..=window {
    if @has(n) { members.push(n) }
  }

  members
}

// Tries each period on both of the endless sides.
pub fn Formula.period(self) -> Int {
  for period in 1..common_period {
    fits = common_period % period == 0 and every n in reach..window {
      @has(n) == @has(n + period) and @has(-n) == @has(-n - period)
    }

    if fits { return period }
  }

  common_period
}
