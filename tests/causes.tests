// Which repairs are blamed for a list that's too short, or for a broken rule.

import json { Tree }
import salvage { Problem, Schema, int, list, map, record, text }
import ./helpers { tree }

fn tab() -> Schema {
  record([
    ("file", text().essential()),
    ("title", text().or_drop()),
    ("line", int(min: 1).or_default(1)),
  ])
}

fn two_tabs() -> Schema {
  record([("tabs", list(tab().or_drop(), min: 2).essential())])
}

fn cause_paths(problem: Problem) -> List<Text> { problem.causes.map(cause => "{cause.path}") }

test "a short list only blames the entries that were dropped from it" {
  kept = each(`{"file":"a"}`, `{"file":"a","title":7}`)
  expect two_tabs().salvage(tree(`{"tabs":[` + kept + `,{"file":7}]}`)) fails refusal
    and "{refusal.problem}"
      == "/tabs has 1 usable entry, but needs 2 (/tabs/1/file must be a string)"
    and refusal.problem.causes.size == 1
}

test "a list that was short to begin with has no cause" {
  expect two_tabs().salvage(tree(`{"tabs":[{"file":"a","line":0}]}`)) fails refusal
    and "{refusal.problem}" == "/tabs has 1 usable entry, but needs 2"
    and refusal.problem.causes.is_empty()
}

test "the repair that drops a short map only blames the members that were dropped from it" {
  windows = list(map(tab().or_drop(), min: 2).or_drop())
  outcome = windows.salvage(tree(`[{"z":7,"b":{"file":"a","title":7},"a":{"file":7}}]`))
  expect cause_paths(outcome.repairs[0].problem) == ["/0/z", "/0/a/file"]
}

fn has_a_tab(window: Tree) -> Bool { window.list_at("tabs") is some([_, ..]) }

test "a broken rule keeps all its causes, with those of drops first" {
  window = record([
    ("theme", text().or_default("light")),
    ("tabs", list(tab().or_drop()).essential()),
  ]).such_that("have a tab", has_a_tab)

  expect window.salvage(tree(`{"theme":7,"tabs":[{"file":7}]}`)) fails refusal
    and "{refusal.problem}" == "it must have a tab (/tabs/0/file must be a string, and 1 more)"
    and cause_paths(refusal.problem) == ["/tabs/0/file", "/theme"]
}
