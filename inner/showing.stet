// Describes a set, for messages and debugging. Equal sets may be described differently.

part of repeating

const longest_text = 10_000

// Each piece repeats its pattern's runs, so the whole text could take gigabytes. This stops as soon
// as it has too much.
fn describe(set: Layout) -> Text {
  claim result.size <= longest_text

  var text = "\{", separator = ""
  for at in 0..=set.pieces.size {
    if text.size > longest_text { break }

    pattern = set.pattern_after(at)
    if pattern.is_empty() { continue }

    range = describe_range(set.pieces.get(at - 1)?.start, set.pieces.get(at)?.start)
    if pattern.is_constant() {
      text.add("{separator}{range}")
    } else {
      // No more runs than this could fit.
      runs = List.filled_by(min(pattern.run_count(), longest_text), index => pattern.run(index))
      remainders = runs.map(run => describe_range(run.start, run.end)).join(", ")
      bounds = if set.pieces.is_empty() { "" } else { " in {range}" }
      text.add("{separator}{remainders} mod {pattern.period}{bounds}")
    }

    separator = "; "
  }

  text.add("}")
  if text.size > longest_text {
    text.truncate(longest_text - "…".size)
    text.add("…")
  }

  text
}

// The range leaves out its end, and none means that it goes on forever.
fn describe_range(start: i128?, end: i128?) -> Text {
  first = if start is some(n) { "{n}" } else { "" }
  last = if end is some(n) { "{n - 1}" } else { return "{first}.." }
  if first == last { first } else { "{first}..={last}" }
}
