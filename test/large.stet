// Salvages very long, very wide and very deep documents in a built program, and prints the times.

import json { Tree }
import salvage { Schema, bool, int, list, map, record, text }

data Unexpected { case: Text, repairs: Size }

fn run(case: Str, schema: Schema, take document: Tree, expected_repairs: Size) {
  start = Clock.monotonic()
  salvaged = schema.salvage(document)
  Console.print("{case}: {salvaged.repairs.size} repairs in {Clock.monotonic() - start}")
  if salvaged.repairs.size != expected_repairs or not schema.accepts(salvaged.document) {
    fail Unexpected { case, repairs: salvaged.repairs.size }
  }
}

fn tabs(count: Size, line_of: fn(Int) -> Int) -> Tree {
  :list(List.filled_by(count, i => {
    json.from_members([("file", json.from_text("file {i}")), ("line", json.from_int(line_of(i)))])
  }))
}

fn main() {
  count = 500_000
  tab = record([("file", text(min: 1).essential()), ("line", int(min: 1).essential())])
  run("a valid list", list(tab.or_drop()), tabs(count, _ => 1), 0)
  run("a list with 1% bad", list(tab.or_drop()), tabs(count, i => i % 100), count / 100)
  run("a list that's all bad", list(tab.or_drop()), tabs(count, _ => 0), count)
  pinned_tab = record([("pinned", bool().or_default(false))])
  run("a list where each lacks a member", list(pinned_tab.or_drop()), tabs(count, _ => 1), count)

  var scores = json.from_members([])
  for i in 0..count { _ = scores.put("player {i}", json.from_int(i % 2)) }
  run("a map that's half bad", map(int(min: 1).or_drop()), scores, count / 2)

  // No document that `json.parse_with` can read is deeper than this.
  levels = 10_000
  var nested = int(), document = Tree.null
  for _ in 0..levels {
    nested = record([("child", nested.or_drop())])
    var parent = json.from_members([])
    _ = parent.put("child", document)
    document = parent
  }

  run("one bad value, {levels} levels down", nested, document, 1)
}
