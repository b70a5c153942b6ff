// What a move that can't be made may cost.

import json { Tree }
import salvage { Part, Schema, list, record, text }
import ./helpers { repairs, salvaged }

fn moving() -> Schema { text().as_reference("tab").or_first_id() }

// Each tab has an id, and one other member.
fn window_with(name: Str, member: Part, active: Part = moving().essential()) -> Schema {
  tab = record([("id", text().as_id("tab").essential()), (name, member)])
  record([("active", active), ("tabs", list(tab.or_drop()).essential())])
}

fn tabs_of(window: Tree) -> [Tree] { window.list_at("tabs") else panic("a window has tabs") }

fn has_no_own_parent(window: Tree) -> Bool {
  tabs_of(window).all(tab => tab.get("parent") != tab.get("id"))
}

fn none_has_own_parent(windows: Tree) -> Bool {
  windows is :list(items) and items.all(has_no_own_parent)
}

const no_own_parent = "have no tab that's its own parent"

test "a droppable reference that can't move doesn't cost another window" {
  windows = list(window_with("parent", moving().or_drop()).as_scope("tab").or_drop())
    .such_that(no_own_parent, none_has_own_parent)
  source = `[{"active":"a","tabs":[{"id":"a","parent":"gone"}]},`
    + `{"active":"q","tabs":[{"id":"b"},{"id":"c"}]}]`
  expect salvaged(windows, source)
    == `[{"active":"a","tabs":[{"id":"a"}]},{"active":"b","tabs":[{"id":"b"},{"id":"c"}]}]`
  expect repairs(windows, source) == [`dropped /0/tabs/0/parent "gone"`, `replaced /1/active "q"`]
}

const orphans = `{"active":"a","tabs":[{"id":7},{"id":"b","parent":"a"},{"id":"c","parent":"a"}]}`

test "nor does it get the document refused, though the others like it don't move either" {
  window = window_with("parent", moving().or_drop()).such_that(no_own_parent, has_no_own_parent)
  expect salvaged(window, orphans) == `{"active":"b","tabs":[{"id":"b"},{"id":"c"}]}`
  expect repairs(window, orphans) == [
    `replaced /active "a"`,
    `dropped /tabs/0 {"id":7}`,
    `dropped /tabs/1/parent "a"`,
    `dropped /tabs/2/parent "a"`,
  ]

  expect salvaged(window, orphans.replace(`"b","parent":"a"`, `"b"`))
    == `{"active":"b","tabs":[{"id":"b"},{"id":"c","parent":"b"}]}`
}

test "the same goes for a reference that has a fallback" {
  window = window_with("parent", moving().or_null().or_default_json("null"))
    .such_that(no_own_parent, has_no_own_parent)
  expect salvaged(window, orphans)
    == `{"active":"b","tabs":[{"id":"b","parent":null},{"id":"c","parent":null}]}`
}

test "if an essential reference's move breaks the rule, nothing inside moves" {
  window = window_with("parent", moving().essential_if_present())
    .such_that(no_own_parent, has_no_own_parent)
  expect salvaged(window, orphans) == `refused: /active refers to the "tab" "a", which wasn't there`
}
