// Describes a set, for messages and debugging. Equal sets may be described differently.

part of repeating

fn describe(set: Layout) -> Text {
  var parts = List<Text>()
  for at in 0..=set.pieces.size {
    pattern = set.pattern_after(at)
    if pattern.is_empty() { continue }

    range = describe_range(set.pieces.get(at - 1)?.start, set.pieces.get(at)?.start)
    if pattern.is_constant() {
      parts.push(range)
    } else {
      remainders = pattern.runs().map(run => describe_range(run.start, run.end)).join(", ")
      bounds = if set.pieces.is_empty() { "" } else { " in {range}" }
      parts.push("{remainders} mod {pattern.period}{bounds}")
    }
  }

  "\{{parts.join("; ")}}"
}

// The range leaves out its end, and none means that it goes on forever.
fn describe_range(start: i128?, end: i128?) -> Text {
  first = if start is some(n) { "{n}" } else { "" }
  last = if end is some(n) { "{n - 1}" } else { return "{first}.." }
  if first == last { first } else { "{first}..={last}" }
}
