// How a repeated id or a dangling reference is contained, and how that loss spreads.

import json { Tree }
import salvage { Location, Problem, int, list, record, text }
import ./helpers { repairs, salvaged, tree }
import ./windows { tab, window }

fn in_tab(index: Size, name: Str) -> Location {
  Location([:member("tabs"), :item(index), :member(name)])
}

test "a valid window is untouched, and a dangling reference only costs its own part" {
  tabs = `"tabs":[{"id":"a","file":"x","parent":"b"},{"id":"b","file":"y","parent":"a"}]}`
  expect salvaged(window(), `{"active":"b",` + tabs) == `{"active":"b",` + tabs
  expect repairs(window(), `{"active":"b",` + tabs).is_empty()
  expect salvaged(window(), `{"active":"q",` + tabs) == `{"active":null,` + tabs
  expect repairs(window(), `{"active":"q",` + tabs) == [`replaced /active "q"`]
}

const lost_tabs =
  `{"id":"a","file":7},{"id":"b","file":"x","parent":"a"},` + `{"id":"c","file":"y","parent":"b"}`

test "a loss spreads, and each piece keeps its original path" {
  source = `{"active":"c","tabs":[` + lost_tabs + `,{"id":"d","file":"z"}]}`
  expect salvaged(window(), source) == `{"active":null,"tabs":[{"id":"d","file":"z"}]}`
  expect repairs(window(), source) == [
    `replaced /active "c"`,
    `dropped /tabs/0 {"id":"a","file":7}`,
    `dropped /tabs/1 {"id":"b","file":"x","parent":"a"}`,
    `dropped /tabs/2 {"id":"c","file":"y","parent":"b"}`,
  ]

  last = window().salvage(tree(source)).repairs[3]
  expect last.problem
    == Problem { path: in_tab(2, "parent"), reason: :dangling_reference("tab", :text("b")) }
  expect "{last}"
    == `dropped /tabs/2, because /tabs/2/parent refers to the "tab" "b", which wasn't there`
}

test "a loss that spreads can break a minimum" {
  expect window().salvage(tree(`{"active":"c","tabs":[` + lost_tabs + "]}")) fails refusal
    and refusal.problem.path == Location([:member("tabs")])
    and refusal.problem.reason == :too_few(0, 1)
}

test "repeats are only ruled out once no reference dangles" {
  source = `{"active":"a","tabs":[{"id":"a","file":"x","parent":"gone"},{"id":"a","file":"y"},`
    + `{"id":"a","file":"z"}]}`
  outcome = window().salvage(tree(source))
  expect outcome.document.json() == `{"active":"a","tabs":[{"id":"a","file":"y"}]}`
  expect outcome.repairs.map(repair => "{repair}") == [
    `dropped /tabs/0, because /tabs/0/parent refers to the "tab" "gone", which wasn't there`,
    `dropped /tabs/2, because /tabs/2/id repeats the "tab" "a" at /tabs/1/id`,
  ]

  expect outcome.repairs[1].problem
    == Problem { path: in_tab(2, "id"), reason: :repeated_id("tab", :text("a"), in_tab(1, "id")) }
}

test "a reference stays ruled out, even if a later round makes room for its id" {
  source =
    `{"active":"b","tabs":[{"id":"a","file":"x"},{"id":"a","file":"y"},` + `{"id":"b","file":"z"}]}`
  expect salvaged(window(max_tabs: 2), source)
    == `{"active":null,"tabs":[{"id":"a","file":"x"},{"id":"b","file":"z"}]}`
  expect repairs(window(max_tabs: 2), source)
    == [`replaced /active "b"`, `dropped /tabs/1 {"id":"a","file":"y"}`]
}

test "a repeat stays ruled out, even if a later round removes the id that it repeats" {
  groups = list(list(int().as_id("seat").essential()).or_drop())
  outcome = groups.salvage(tree("[[1],[1,2],[2]]"))
  expect outcome.document.json() == "[[1]]"
  expect "{outcome.repairs[1]}" == `dropped /2, because /2/0 repeats the "seat" 2 at /1/1`
}

fn is_a_pair(value: Tree) -> Bool { value is :list([_, _]) }

test "a rule is checked again after a loss" {
  pair = list(tab().or_drop()).such_that("be a pair", is_a_pair)
  expect salvaged(pair, `[{"id":"a","file":"x"},{"id":"a","file":"y"}]`)
    == `refused: it must be a pair (/1/id repeats the "tab" "a" at /0/id)`
}

test "a refusal is final, even if dropping a repeat would have met the rule" {
  pair = list(int().as_id("seat").or_drop()).such_that("be a pair", is_a_pair)
  expect salvaged(pair, "[1,1,2]") == "refused: it must be a pair"
}

test "a piece is handed back as it was, though an earlier round repaired it" {
  entry = record([("line", int().or_default(1)), ("tab", text().as_reference("tab").essential())])
  expect repairs(list(entry.or_drop()), `[{"line":"x","tab":"a"}]`)
    == [`dropped /0 {"line":"x","tab":"a"}`]
}

test "a document that's just a reference is refused" {
  expect salvaged(int().as_reference("seat"), "1")
    == `refused: it refers to the "seat" 1, which wasn't there`
}
