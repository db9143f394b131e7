// Finds the days on which two people's rotas coincide. Day 0 is a Monday.

import repeating

fn main() {
  weekdays = repeating.cycle(0, 5, 7)

  // Ann works four days on and four off, apart from two days of leave.
  ann = repeating.cycle(2, 4, 8).excluding([10, 11])

  // An inspector visits on every sixth day from day 10, if that's a weekday.
  visits = repeating.progression(10, 6).intersection(weekdays)

  meetings = ann.intersection(visits)
  if meetings.next_after(0) is some(day) {
    Console.print("Ann first meets the inspector on day {day}.")
  }

  Console.print("Their meetings repeat every {meetings.period()} days.")
  Console.print("They meet {meetings.count(0, 999_999_999_999)} times in a trillion days.")

  // Bo works on the odd days, and 6 and 2 share a factor.
  bo = repeating.congruent(1, 2)
  if bo.is_disjoint_from(visits) { Console.print("Bo never meets the inspector.") }

  _ = meetings.union(repeating.congruent(0, 365), limit: 10_000) catch refusal {
    Console.print("Adding a yearly review is refused: {refusal}.")
    return
  }
}
