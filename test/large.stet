// Salvages very long, very wide and very deep documents in a built program, and prints the times.

import json { Tree }
import salvage { Schema, bool, int, list, map, record, text }

data Unexpected { case: Text, repairs: Size }

fn run(case: Str, schema: Schema, take document: Tree, expected_repairs: Size) {
  start = Clock.monotonic()
  salvaged = schema.salvage(document)
  Console.print("{case}: {salvaged.repairs.size} repairs in {Clock.monotonic() - start}")
  if salvaged.repairs.size != expected_repairs or not schema.accepts(salvaged.document) {
    fail Unexpected { case, repairs: salvaged.repairs.size }
  }
}

fn tabs(count: Size, line_of: fn(Int) -> Int) -> Tree {
  :list(List.filled_by(count, i => {
    json.from_members([("file", json.from_text("file {i}")), ("line", json.from_int(line_of(i)))])
  }))
}

fn run_without_marks() {
  count = 500_000
  tab = record([("file", text(min: 1).essential()), ("line", int(min: 1).essential())])
  run("a valid list", list(tab.or_drop()), tabs(count, _ => 1), 0)
  run("a list with 1% bad", list(tab.or_drop()), tabs(count, i => i % 100), count / 100)
  run("a list that's all bad", list(tab.or_drop()), tabs(count, _ => 0), count)
  pinned_tab = record([("pinned", bool().or_default(false))])
  run("a list where each lacks a member", list(pinned_tab.or_drop()), tabs(count, _ => 1), count)

  var scores = json.from_members([])
  for i in 0..count { _ = scores.put("player {i}", json.from_int(i % 2)) }
  run("a map that's half bad", map(int(min: 1).or_drop()), scores, count / 2)

  // No document that `json.parse_with` can read is deeper than this.
  levels = 10_000
  var nested = int(), document = Tree.null
  for _ in 0..levels {
    nested = record([("child", nested.or_drop())])
    var parent = json.from_members([])
    _ = parent.put("child", document)
    document = parent
  }

  run("one bad value, {levels} levels down", nested, document, 1)
}

// Makes a window whose tabs have these ids and parents.
fn window_of(count: Size, link_of: fn(Int) -> (Int, Int)) -> Tree {
  linked_tabs = List.filled_by(count, i => {
    (id, parent) = link_of(i)
    json.from_members([
      ("id", json.from_text("tab {id}")),
      ("file", json.from_text("file {i}")),
      ("parent", json.from_text("tab {parent}")),
    ])
  })

  json.from_members([("active", :null), ("tabs", :list(linked_tabs))])
}

fn run_with_marks() {
  id = text().as_id("tab")
  reference = text().as_reference("tab")
  tab = record([
    ("id", id.essential()),
    ("file", text().essential()),
    ("parent", reference.essential_if_present()),
  ])

  window = record([
    ("active", reference.or_null().or_default_json("null")),
    ("tabs", list(tab.or_drop()).essential()),
  ]).as_scope("tab")

  count = 200_000
  run("a circle of tabs", window, window_of(count, i => (i, (i + 1) % count)), 0)

  // Each fourth tab's parent is missing, and it takes the next three with it.
  fours = window_of(count, i => (i, if i % 4 == 0 { -1 } else { i - 1 }))
  run("losses that spread three steps", window, fours, count)
  run("tabs with the same id", window, window_of(count, _ => (0, 0)), count - 1)
  run("a chain of tabs", window, window_of(1_000, i => (i, i - 1)), 1_000)

  levels = 10_000
  var nested = reference, document = json.from_text("gone")
  for _ in 0..levels {
    nested = record([("id", id.essential()), ("child", nested.or_drop())]).as_scope("tab")
    var parent = json.from_members([("id", json.from_text("a"))])
    _ = parent.put("child", document)
    document = parent
  }

  run("a dangling reference, {levels} scopes down", nested, document, 1)
}

fn run_with_moves() {
  id = text().as_id("tab")
  reference = text().as_reference("tab").or_first_id()
  tab = record([("id", id.essential()), ("parent", reference.essential())])
  window = record([("tabs", list(tab.or_drop()).essential())])

  count = 200_000
  lost_parents = window_of(count, i => (i, -1 - i))
  run("a move in each tab", window, copy lost_parents, count)

  scopes = record([("tabs", list(tab.as_scope("tab").essential()).essential())])
  run("a move in each scope", scopes, copy lost_parents, count)

  // Each tab is kept, but without its parent.
  ruled = record([("id", id.essential()), ("parent", reference.or_drop())])
    .such_that("not be under the first tab", is_not_under_first)
  picky = record([("tabs", list(ruled.essential()).essential())])
  run("a move that breaks a rule in each tab", picky, lost_parents, count)

  // Half of the tabs are repeats, which only go once the moves have been made.
  run("moves and repeats", window, window_of(count, i => (i / 2, -1)), count)
}

fn is_not_under_first(tab: Tree) -> Bool { tab.get("parent")?.as_text() != "tab 0" }

fn with_room_for_10(parent: Schema) -> Schema {
  tab = record([("id", text().as_id("tab").essential()), ("parent", parent.essential())])
  record([("tabs", list(tab.or_drop(), max: 10).essential())])
}

// Each entry that's lost makes room for the next.
fn run_with_maximums() {
  id = text().as_id("tab")
  reference = text().as_reference("tab")
  count = 200_000
  crowded = with_room_for_10(reference)
  run("the same id, with room for 10", crowded, window_of(count, _ => (0, 0)), count - 1)

  // The one tab that's kept has a repair too, since its parent moves.
  moving = with_room_for_10(reference.or_first_id())
  run("the same id and moves, with room for 10", moving, window_of(count, _ => (0, -1)), count)

  names = List.filled_by(count + 1, i => if i < count { "t{i}" } else { "a" })
  in_list = Tree.list(names.map(name => json.from_text(name)))
  in_map = json.from_members(names.map(name => (name[..], json.from_int(1))))
  for (case, recent, stale) in [
    ("list", list(reference.or_drop(), max: 10), in_list),
    ("map", map(int().or_drop(), max: 10).names_as_references("tab"), in_map),
  ] {
    window = record([("id", id.essential()), ("recent", recent.essential())])
    document = json.from_members([("id", json.from_text("a")), ("recent", stale)])
    run("stale references in a {case} with room for 10", window, document, count)
  }
}

// Each window's `active` can't take its first tab's id, but that tab is a repeat.
fn run_with_trials() {
  tab = record([
    ("id", text().as_id("tab").essential()),
    ("file", text().as_id("file").essential()),
  ])
  window = record([
    ("active", text(max: 1).as_reference("tab").or_first_id().essential()),
    ("tabs", list(tab.or_drop()).essential()),
  ]).as_scope("tab")

  count = 100_000
  windows = List.filled_by(count, i => {
    `,{"active":"q","tabs":[{"id":"long","file":"x"},{"id":"c","file":"` + "{i}" + `"}]}`
  })

  source = `[{"active":"a","tabs":[{"id":"a","file":"x"}]}` + windows.join("") + "]"
  run(
    "a move after a repeat in each window",
    list(window.or_drop()),
    json.parse(source).tree(),
    2 * count,
  )
}

fn main() {
  run_without_marks()
  run_with_marks()
  run_with_moves()
  run_with_trials()
  run_with_maximums()
}
