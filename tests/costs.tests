// A small document mustn't be able to use up a program's memory or time.

import json
import salvage { Schema, list, map, text }
import tasks

// Salvages a document, or describes its refusal, in memory that's in proportion to its size.
fn expect_cheap(schema: Schema, source: Str) {
  document = json.parse_with(source, json.Options { max_depth: 10_000 }).tree()
  limits = tasks.Limits { cpu: :total(10s), memory: (1 << 20) + 1_000 * source.size }
  _ = tasks.isolated(limits, () => {
    schema.salvage(document).document.json() catch refusal { "{refusal.problem.reason}" }
  })
}

test "a long name isn't copied for each bad item below it" {
  source = `{"` + "k".repeat(10_000) + `":[0` + ",0".repeat(5_000) + "]}"
  expect_cheap(map(list(text().or_drop()).or_drop()), source)
}

test "a failure can break a minimum at each of 1,000 levels" {
  var nested = text()
  for _ in 0..1_000 { nested = list(nested.or_drop(), min: 1) }
  expect_cheap(nested, "[".repeat(1_000) + "0" + "]".repeat(1_000))
}
