// Finds when a number that repeats with some period next lands on a member of a pattern.
//
// Its repeats go round an orbit of remainders by the pattern's period. With the pattern's members
// sorted by their places in the orbits, those that it will meet come one after another.

import ./multiples { Integer, modulo, quotient, same_remainder }
import ./pattern { Pattern, Period, repeats_itself }
import ./remainders { Moduli, are_sorted_remainders, moves_round_orbit }

pub type Orbits {
  // The left modulus is the number's period, and the right one is the pattern's.
  moduli: Moduli,
  // The sorted places of the pattern's members in each orbit.
  places: Map<Int, List<Int>>,
}
  claim every _, places in @places { are_sorted_remainders(places, @moduli.right / @moduli.gcd) }

// Whether n is a repeat of the number, and is at one of the pattern's places.
pub spec fn Orbits.is_meeting(self, number: Int, n: Int) -> Bool {
  (n - number) % @moduli.left == 0
    and @places.get(modulo(n, @moduli.gcd)) is some(places)
    and places.has(@moduli.place_of(n))
}

pub fn Orbits.new(period: Period, pattern: Pattern) -> Orbits {
  claim every n: i128 {
    if pattern.holds(n) { result.is_meeting(modulo(n, period), n) }
  }

  moduli = Moduli.new(period, pattern.period)
  members = pattern.members()
  orbits = Orbits { moduli, places: places_by_orbit(moduli, members) }
  prove every n: i128 {
    if pattern.holds(n) { orbits.is_meeting(modulo(n, period), n) }
  } by {
    repeats_itself(pattern, n, modulo(n, pattern.period))
    prove members.has(modulo(n, pattern.period))
    moves_round_orbit(moduli, n, 0, modulo(n, pattern.period))
  }

  orbits
}

// The first repeat of the number, from `from` on, that's a member of the pattern.
pub fn Orbits.next_meeting(self, number: Int, from: i128) -> i128? {
  claim every n: i128 {
    if n >= from and @is_meeting(number, n) { result is some(next) and next <= n }
  }

  start = from + (number - from).floor_mod(@moduli.left)
  (orbit, place) = @moduli.place_in_orbit(start)
  prove every n: i128 {
    if n >= from and (n - number) % @moduli.left == 0 {
      quotient(n - from, @moduli.left) >= 0
        and n == start + quotient(n - from, @moduli.left) * @moduli.left
        and modulo(n, @moduli.gcd) == orbit
        and @moduli.place_of(n)
          == modulo(place + quotient(n - from, @moduli.left), @moduli.right / @moduli.gcd)
    }
  } by {
    same_remainder(n - from, number - from, @moduli.left)
    moves_round_orbit(@moduli, start, quotient(n - from, @moduli.left), n)
  }

  places = try @places.get(orbit)
  steps = steps_to_place(place, places, @moduli.orbit_size())

  // Any meeting is k periods on, at one of these places, and `steps` reaches the first of them.
  prove every n: i128 {
    if n >= from and @is_meeting(number, n) { start + steps * @moduli.left <= n }
  } by {
    k = Integer { value: quotient(n - from, @moduli.left) }
    prove places.has(modulo(place + k.value, @moduli.right / @moduli.gcd))
    prove steps <= k.value
  }

  start + i128(steps) * @moduli.left
}

// The fewest steps round an orbit of this size, from a place to one of the sorted places.
fn steps_to_place(place: Int, places: [Int], size: Period) -> Int {
  proved require 0 <= place < size and are_sorted_remainders(places, size)
  claim every k: Integer {
    if k.value >= 0 and places.has(modulo(place + k.value, size)) { result <= k.value }
  }

  later = places.get(places.partition_point(each => each < place))
  if later is some(next) { next - place } else { size - place + places[0] }
}

// The sorted places that the numbers have in each orbit.
fn places_by_orbit(moduli: Moduli, numbers: [Int]) -> Map<Int, List<Int>> {
  claim every _, places in result { are_sorted_remainders(places, moduli.right / moduli.gcd) }
  claim every n in numbers {
    result.get(modulo(n, moduli.gcd)) is some(places) and places.has(moduli.place_of(n))
  }

  in_order = numbers.map(n => moduli.place_in_orbit(n)).sorted_by(((_, place)) => place)
  var orbits = Map<Int, List<Int>>()
  for done, (orbit, place) in in_order {
    invariant every _, places in orbits { are_sorted_remainders(places, moduli.right / moduli.gcd) }
    invariant every _, places in orbits {
      every earlier in places { done > 0 and earlier <= in_order[done - 1].1 }
    }

    invariant every earlier in in_order[..done] {
      orbits.get(earlier.0) is some(places) and places.has(earlier.1)
    }

    orbits.get_or_insert(orbit, []).push(place)
  }

  orbits
}
