// Answers that follow from the order of the rounds, though a caller might not expect them.

import json { Tree }
import salvage { Schema, list, record, text }
import ./helpers { messages, repairs, salvaged }
import ./windows { moving, reference, tab_with, tabs_of, window_with }

fn child_tab() -> Schema { tab_with([("parent", reference().essential_if_present())]) }

fn has_one_pinned_at_most(window: Tree) -> Bool {
  window.list_at("tabs") is some(tabs) and tabs.count(tab => tab.get("pinned") is not none) <= 1
}

fn with_room_for_two_and_one_pin() -> Schema {
  record([("tabs", tabs_of(tab_with([]), max: 2))])
    .such_that("have at most one pinned tab", has_one_pinned_at_most)
}

// Each tab has the id "a", and the first and the tenth are pinned.
fn pinned_repeats(count: Size) -> Text {
  tabs =
    List.filled_by(count, i => if i is 0 | 9 { `{"id":"a","pinned":true}` } else { `{"id":"a"}` })
  `{"tabs":[` + tabs.join(",") + "]}"
}

test "a rule around a list that isn't crowded is checked in every round" {
  expect salvaged(with_room_for_two_and_one_pin(), pinned_repeats(10))
    == "refused: it must have at most one pinned tab "
      + `(/tabs/1/id repeats the "tab" "a" at /tabs/0/id, and 7 more)`
}

test "a rule around a crowded list may be broken for a while unnoticed" {
  schema = with_room_for_two_and_one_pin()
  expect salvaged(schema, pinned_repeats(20)) == `{"tabs":[{"id":"a","pinned":true}]}`
  expect messages(schema, pinned_repeats(20)) == List.filled_by(19, i => {
    "dropped /tabs/{i + 1}, because /tabs/{i + 1}/id " + `repeats the "tab" "a" at /tabs/0/id`
  })
}

test "a crowded list that runs out of entries costs only its own window" {
  windows = list(window_with(tabs: tabs_of(tab_with([]), 2, 2)).as_scope("tab").or_drop())
  start = `{"active":"q","tabs":[` + `{"id":"a"},`.repeat(19)
  source = "[" + start + `{"id":"a"}]},` + start + `{"id":"b"}]}]`
  expect salvaged(windows, source) == `[{"active":"a","tabs":[{"id":"a"},{"id":"b"}]}]`

  report = messages(windows, source)
  expect report[0]
    == "dropped /0, because /0/tabs has 1 usable entry, but needs 2 "
      + `(/0/tabs/1/id repeats the "tab" "a" at /0/tabs/0/id, and 18 more)`
  expect report[1] == `reset /1/active, because it refers to the "tab" "q", which wasn't there`
  expect report[2..] == List.filled_by(18, i => {
    "dropped /1/tabs/{i + 1}, because /1/tabs/{i + 1}/id " + `repeats the "tab" "a" at /1/tabs/0/id`
  })
}

fn with_fonts() -> Schema {
  tab = tab_with([
    ("parent", reference().essential_if_present()),
    ("font", text().as_reference("font").or_first_id().essential_if_present()),
    ("new_font", text().as_id("font").essential_if_present()),
  ])

  record([("tabs", tabs_of(tab, max: 2))])
}

const four_tabs = `{"tabs":[{"id":"a","font":"gone"},{"id":"b","parent":"gone"},`
  + `{"id":"c","parent":"d"},{"id":"d"},`

test "a reference doesn't wait to move if the only id of its kind is invalid" {
  source = four_tabs + `{"id":7,"new_font":7}]}`
  expect salvaged(with_fonts(), source) == `{"tabs":[{"id":"c","parent":"d"},{"id":"d"}]}`
  expect messages(with_fonts(), source)[2..]
    == ["dropped /tabs/4, because it is over the limit of 2 entries"]
}

test "a reference waits to move if its kind has a valid id, even in a damaged entry" {
  source = four_tabs + `{"id":7,"new_font":"mono"}]}`
  expect salvaged(with_fonts(), source) == `{"tabs":[{"id":"d"}]}`
  expect messages(with_fonts(), source)[2..] == [
    `dropped /tabs/2, because /tabs/2/parent refers to the "tab" "d", which wasn't there`,
    "dropped /tabs/4, because /tabs/4/id must be a string",
  ]
}

test "a move that ends on the value that it began with is still reported" {
  window = window_with(tabs: tabs_of(child_tab(), max: 1))
  source = `{"active":"b","tabs":[{"id":"a","parent":"gone"},{"id":"b"}]}`
  expect salvaged(window, source) == `{"active":"b","tabs":[{"id":"b"}]}`
  expect repairs(window, source)
    == [`replaced /active "b"`, `dropped /tabs/0 {"id":"a","parent":"gone"}`]
}

test "moves can make a tab its own parent, and fill a list with the first id" {
  schema = record([
    ("tabs", tabs_of(tab_with([("parent", moving().essential_if_present())]))),
    ("close", list(moving().or_drop()).essential()),
  ])

  source = `{"tabs":[{"id":"a","parent":"gone"},{"id":"b"}],"close":["x","y"]}`
  expect salvaged(schema, source)
    == `{"tabs":[{"id":"a","parent":"a"},{"id":"b"}],"close":["a","a"]}`
  expect repairs(schema, source)
    == [`replaced /tabs/0/parent "gone"`, `replaced /close/0 "x"`, `replaced /close/1 "y"`]
}

fn has_two_tabs(window: Tree) -> Bool { window.list_at("tabs") is some([_, _]) }

test "a refusal under a broken rule may name a reference that could have moved" {
  window = window_with(tabs: tabs_of(child_tab())).such_that("have two tabs", has_two_tabs)
  tabs = `"tabs":[{"id":"a"},{"id":"b","parent":"gone"}]}`
  expect salvaged(window, `{"active":"a",` + tabs)
    == `refused: it must have two tabs (/tabs/1/parent refers to the "tab" "gone", which wasn't there)`
  expect salvaged(window, `{"active":"q",` + tabs)
    == `refused: /active refers to the "tab" "q", which wasn't there`
}
