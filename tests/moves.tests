// How a dangling reference moves to the first id.

import json { Tree }
import random
import salvage { BadSchema, Location, Problem, Schema, int, list, map, record, text }
import ./helpers { repairs, salvaged, tree }
import ./sample_rules { is_short }
import ./windows { moving, reference, tab, tab_with, tabs_of, window_with }
import ./workspaces { Limits, Plan, Reference, random_plan, random_workspace }

fn each_nullable() -> Schema {
  each(moving().or_null(), reference().or_null().or_first_id())
}

fn dangling_active(id: Str) -> Problem {
  Problem { path: Location([:member("active")]), reason: :dangling_reference("tab", :text(id)) }
}

test "a reference only moves if it dangles, which still isn't valid" {
  tabs = `"tabs":[{"id":"a","file":"x"},{"id":"b","file":"y"}]}`
  expect window_with().accepts(tree(`{"active":"b",` + tabs))
  expect salvaged(window_with(), `{"active":"b",` + tabs) == `{"active":"b",` + tabs
  expect repairs(window_with(), `{"active":"b",` + tabs).is_empty()
  expect not window_with().accepts(tree(`{"active":"q",` + tabs))
  expect salvaged(window_with(), `{"active":"q",` + tabs) == `{"active":"a",` + tabs
  expect repairs(window_with(), `{"active":"q",` + tabs) == [`replaced /active "q"`]
}

test "a move comes before a drop or a fallback" {
  schema = window_with(
    each(moving().essential(), moving().or_drop(), moving().or_null().or_default_json("null"))
  )

  left = `{"id":"c","file":"x"},{"id":"b","file":"y"}]}`
  source = `{"active":"a","tabs":[{"id":"a","file":7},` + left
  expect salvaged(schema, source) == `{"active":"c","tabs":[` + left
  expect repairs(schema, source) == [`replaced /active "a"`, `dropped /tabs/0 {"id":"a","file":7}`]
}

test "the first id is the first that's left once losses have spread" {
  source = `{"active":"q","tabs":[{"id":"a","file":"x","parent":"gone"},`
    + `{"id":"b","file":"y","parent":"a"},{"id":"c","file":"z"}]}`
  expect salvaged(window_with(), source) == `{"active":"c","tabs":[{"id":"c","file":"z"}]}`
  expect repairs(window_with(), source) == [
    `replaced /active "q"`,
    `dropped /tabs/0 {"id":"a","file":"x","parent":"gone"}`,
    `dropped /tabs/1 {"id":"b","file":"y","parent":"a"}`,
  ]

  reset = window_with().salvage(tree(source)).repairs[0]
  expect reset.problem == dangling_active("q")
  expect "{reset}" == `reset /active, because it refers to the "tab" "q", which wasn't there`
}

test "with no id to move to, a reference's part decides what becomes of it" {
  source = `{"active":"q","tabs":[{"id":"a","file":"x","parent":"gone"}]}`
  expect window_with().salvage(tree(source)) fails refusal
    and refusal.problem == dangling_active("q")
  expect salvaged(window_with(moving().or_drop()), source) == `{"tabs":[]}`

  schema = window_with(each_nullable().or_default_json("null"))
  expect salvaged(schema, source) == `{"active":null,"tabs":[]}`
  expect repairs(schema, source)
    == [`replaced /active "q"`, `dropped /tabs/0 {"id":"a","file":"x","parent":"gone"}`]
  expect schema.salvage(tree(source)).repairs[0].problem == dangling_active("q")
}

test "a reference that's invalid, missing or null doesn't move" {
  tabs = `"tabs":[{"id":"a","file":"x"}]}`
  expect salvaged(window_with(), `{"active":7,` + tabs) == "refused: /active must be a string"
  expect salvaged(window_with(), `{` + tabs) == "refused: /active is missing"

  schema = window_with(each_nullable().essential())
  expect salvaged(schema, `{"active":null,` + tabs) == `{"active":null,` + tabs
  expect repairs(schema, `{"active":null,` + tabs).is_empty()
  expect salvaged(schema, `{"active":"q",` + tabs) == `{"active":"a",` + tabs
}

test "a reference moves within its own scope" {
  first = `[{"active":"a","tabs":[{"id":"a","file":"x"}]},`
  tabs = `"tabs":[{"id":"b","file":"y"}]}]`
  source = first + `{"active":"q",` + tabs
  (schema, id) = each((window_with().as_scope("tab"), `"b"`), (window_with(), `"a"`))
  expect salvaged(list(schema.or_drop()), source) == first + `{"active":` + id + "," + tabs
  expect repairs(list(schema.or_drop()), source) == [`replaced /1/active "q"`]
}

test "a reference never moves to an id in a scope inside its own, or around it" {
  scope = window_with().as_scope("tab")
  schema = record([("in", list(scope.or_drop()).essential()), ("to", moving().or_drop())])
  inner = `{"in":[{"active":"a","tabs":[{"id":"a","file":"x"}]}]`
  expect salvaged(schema, inner + `,"to":"q"}`) == inner + "}"

  outer = tab_with([("in", scope.or_drop())])
  expect salvaged(outer, `{"id":"a","in":{"active":"a","tabs":[]}}`) == `{"id":"a"}`
}

test "each reference moves to its own kind, which may be a name or an integer" {
  schema = record([
    ("fonts", map(int().essential()).names_as_ids("font").essential()),
    ("font", text().as_reference("font").or_first_id().essential()),
    ("pages", list(int().as_id("page").or_drop()).essential()),
    ("page", int().as_reference("page").or_first_id().essential()),
  ])

  fonts = `{"fonts":{"sans":14,"mono":12},`
  source = fonts + `"font":"serif","pages":[4,2,4],"page":9}`
  expect salvaged(schema, source) == fonts + `"font":"sans","pages":[4,2],"page":4}`
  expect repairs(schema, source)
    == [`replaced /font "serif"`, "dropped /pages/2 4", "replaced /page 9"]
}

test "only a string or integer reference can move" {
  names = map(reference().or_drop()).names_as_references("tab")
  other = each(text(), text().as_id("tab"), names, list(moving().or_drop()))
  schema = each(other, other.or_null(), other.such_that("be short", is_short))
  expect schema.or_first_id() fails :not_movable
  expect "{BadSchema.not_movable}"
    == "only a string or an integer that's a reference can move to the first id"
}

test "a moved reference follows the first id, and its problem keeps the original value" {
  number = ("n", int().as_id("n").essential())
  schema = record([("active", moving().essential()), number, ("tabs", tabs_of(tab_with([number])))])

  lost = `{"active":"q","n":1,"tabs":[{"id":"a","n":1}`
  outcome = schema.salvage(tree(lost + `,{"id":"b","n":2}]}`))
  expect outcome.document.json() == `{"active":"b","n":1,"tabs":[{"id":"b","n":2}]}`
  expect outcome.repairs.size == 2 and outcome.repairs[0].problem == dangling_active("q")
  expect schema.salvage(tree(lost + "]}")) fails refusal and refusal.problem == dangling_active("q")
}

test "a reference still moves if a later round makes room for its id" {
  schema = window_with(tabs: tabs_of(tab(), max: 2))
  a = `{"id":"a","file":"x"}`
  lost = each(a, `{"id":"c","file":"x","parent":"gone"}`)
  b = `{"id":"b","file":"z"}`
  expect salvaged(schema, `{"active":"b","tabs":` + "[{a},{lost},{b}]}")
    == `{"active":"a","tabs":` + "[{a},{b}]}"
}

test "a reference can move to an id that a loss makes room for, even in front of the old first" {
  pinned = list(
    record([
      ("id", text().as_id("tab").or_drop()),
      ("font", text().as_reference("font").essential_if_present()),
    ]).or_drop(),
    max: 1,
  )

  schema = record([("pinned", pinned.essential()), ("window", window_with().essential())])
  tabs = each("[]", `[{"id":"b","file":"x"}]`)
  source = `{"pinned":[{"font":"gone"},{"id":"a"}],"window":{"active":"q","tabs":` + tabs + "}}"
  expect salvaged(schema, source)
    == `{"pinned":[{"id":"a"}],"window":{"active":"a","tabs":` + tabs + "}}"
}

test "a reference that can't take the first id is ruled out" {
  (plain, id) = each((text(max: 1), `"q"`), (int(), "1"))
  active = plain.as_reference("tab").or_first_id()
  tabs = `"tabs":[{"id":"long","file":"x"},{"id":"b","file":"y"}]}`
  source = `{"active":` + id + "," + tabs
  expect salvaged(window_with(active.or_drop()), source) == `{` + tabs
  expect salvaged(window_with(active.essential()), source)
    == `refused: /active refers to the "tab" ` + id + ", which wasn't there"
}

test "a first id that a reference can't take is no matter if that id is lost" {
  active = text(max: 1).as_reference("tab").or_first_id()
  source = `{"active":"q","tabs":[{"id":"long","file":"x","parent":"gone"},{"id":"b","file":"y"}]}`
  expect salvaged(window_with(active.essential()), source)
    == `{"active":"b","tabs":[{"id":"b","file":"y"}]}`
}

test "a reference that can't move is lost before any repeats are" {
  named = record([("name", text().as_id("window").essential()), ("in", window_with().essential())])
  good = `{"name":"w","in":{"active":"a","tabs":[{"id":"a","file":"x"}]}}`
  source = `[{"name":"w","in":{"active":"q","tabs":[]}},` + good + "]"
  expect salvaged(list(named.as_scope("tab").or_drop()), source) == "[{good}]"
}

test "a reference's own rule decides whether it can move, whichever was added first" {
  active = each(
    moving().such_that("be short", is_short),
    text().such_that("be short", is_short).as_reference("tab").or_first_id(),
    reference().such_that("be short", is_short).or_first_id(),
  )

  short = `"tabs":[{"id":"a","file":"x"}]}`
  expect salvaged(window_with(active.or_drop()), `{"active":"q",` + short)
    == `{"active":"a",` + short

  long = `"tabs":[{"id":"long","file":"x"}]}`
  source = `{"active":"q",` + long
  expect salvaged(window_with(active.or_drop()), source) == `{` + long
  expect window_with(active.essential()).salvage(tree(source)) fails refusal
    and refusal.problem == dangling_active("q")
}

fn is_not_on_a(window: Tree) -> Bool { window.get("active") != json.from_text("a") }

test "a move that breaks a rule around it costs no more than the reference" {
  schema = window_with(moving().or_drop()).such_that("not be on a", is_not_on_a).as_scope("tab")
  a = `"tabs":[{"id":"a","file":"x"}]}`
  b = `"tabs":[{"id":"b","file":"x"}]}`
  source = `[{"active":"q",` + a + `,{"active":"q",` + b + "]"
  expect salvaged(list(schema.essential()), source) == `[{` + a + `,{"active":"b",` + b + "]"
  expect repairs(list(schema.essential()), source)
    == [`dropped /0/active "q"`, `replaced /1/active "q"`]

  expect window_with()
      .such_that("not be on a", is_not_on_a)
      .salvage(tree(`{"active":"q",` + a)) fails refusal
    and refusal.problem == dangling_active("q")
}

test "with no id of its kind at all, asking a reference to move loses nothing more" {
  entry = tab_with([
    ("parent", reference().essential_if_present()),
    ("font", text().as_reference("font").or_first_id().essential_if_present()),
  ])

  schema = record([("tabs", tabs_of(entry, each(0, 2), 2))])
  good = `{"id":"c","parent":"d"},{"id":"d"}]}`
  source = `{"tabs":[{"id":"a","font":"gone"},{"id":"b","parent":"gone"},` + good
  expect salvaged(schema, source) == `{"tabs":[` + good
  expect repairs(schema, source)
    == [`dropped /tabs/0 {"id":"a","font":"gone"}`, `dropped /tabs/1 {"id":"b","parent":"gone"}`]
}

test "asking for moves to a kind with no id makes no difference to a random workspace" {
  set_time_limit(120s)
  for seed in 0..2_000 {
    var rng = random.new(u64(seed))

    // It matters most when a reference is lost if that makes room for another tab.
    plan = Plan {
      ..random_plan(edit rng),
      tabs: Limits { min: Size(seed % 2), max: 2 },
      parent: Reference { policy: :essential_if_present, may_move: false },
      font: Reference { policy: :essential_if_present },
    }

    source = random_workspace(edit rng, plan).json()
    fixed = Plan { ..plan, font: Reference { ..plan.font, may_move: false } }
    expect salvaged(plan.blueprint().schema(:with_moves), source)
      == salvaged(fixed.blueprint().schema(:with_moves), source)
  }
}
