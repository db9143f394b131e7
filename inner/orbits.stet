// Finds when a number that repeats with some period next lands on a member of a pattern.
//
// Its repeats go round an orbit of remainders by the pattern's period. With the pattern's members
// sorted by their places in the orbits, those that it will meet come one after another.

import ./multiples { modulo }
import ./pattern { Pattern, Period }
import ./remainders { Moduli, are_sorted_remainders }

pub type Orbits {
  // The left modulus is the number's period, and the right one is the pattern's.
  moduli: Moduli,
  // The sorted places of the pattern's members in each orbit.
  places: Map<Int, List<Int>>,
}

pub fn Orbits.new(period: Period, pattern: Pattern) -> Orbits {
  moduli = Moduli.new(period, pattern.period)
  Orbits { places: places_by_orbit(moduli, pattern.members()), moduli }
}

// The first repeat of the number, from `from` on, that's a member of the pattern.
pub fn Orbits.next_meeting(self, number: Int, from: i128) -> i128? {
  start = from + (number - from).floor_mod(@moduli.left)
  (orbit, place) = @moduli.place_in_orbit(start)
  places = try @places.get(orbit)
  steps = if places.get(places.partition_point(each => each < place)) is some(later) {
    later - place
  } else {
    @moduli.orbit_size() - place + places[0]
  }

  start + i128(steps) * @moduli.left
}

// The sorted places that the numbers have in each orbit.
fn places_by_orbit(moduli: Moduli, numbers: [Int]) -> Map<Int, List<Int>> {
  claim every _, places in result { are_sorted_remainders(places, moduli.right / moduli.gcd) }
  claim every n in numbers {
    result.get(modulo(n, moduli.gcd)) is some(places) and places.has(moduli.place_of(n))
  }

  in_order = numbers.map(n => moduli.place_in_orbit(n)).sorted_by(((_, place)) => place)
  var orbits = Map<Int, List<Int>>()
  for done, (orbit, place) in in_order {
    invariant every _, places in orbits { are_sorted_remainders(places, moduli.right / moduli.gcd) }
    invariant every _, places in orbits {
      every earlier in places { done > 0 and earlier <= in_order[done - 1].1 }
    }

    invariant every earlier in in_order[..done] {
      orbits.get(earlier.0) is some(places) and places.has(earlier.1)
    }

    orbits.get_or_insert(orbit, []).push(place)
  }

  orbits
}
