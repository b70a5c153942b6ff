import json { Tree }
import salvage { Schema, int, list, record, text }
import ./helpers { repairs, salvaged }

test "or_null accepts null, and still repairs anything else" {
  numbers = list(int().or_drop()).or_null()
  expect salvaged(numbers, "null") == "null"
  expect salvaged(numbers, "[1,null]") == "[1]"
  expect salvaged(list(int().or_null().or_default_json("null")), "[1,true]") == "[1,null]"
}

fn starts_with(value: Tree, prefix: Str) -> Bool {
  (value.as_text() else panic("a rule was given a value of the wrong type")).starts_with(prefix)
}

fn absolute_path() -> Schema { text().such_that("be an absolute path", starts_with(_, "/")) }

test "a broken rule is contained like any other failure" {
  expect salvaged(absolute_path(), `"a"`) == "refused: it must be an absolute path"
  expect repairs(list(absolute_path().or_drop()), `["/a","b",3]`)
    == [`dropped /1 "b"`, "dropped /2 3"]
}

test "a fallback has to keep the rule too" {
  expect absolute_path().or_default("home") fails :invalid_fallback(`"home"`)
}

fn has_active_tab(window: Tree) -> Bool {
  window.list_at("tabs") is some(tabs) and window.get("active") is some(active) and tabs.has(active)
}

fn window() -> Schema {
  record([
    ("tabs", list(absolute_path().or_drop()).essential()),
    ("active", text().or_default("/")),
  ]).such_that("have its active tab open", has_active_tab)
}

test "a repair can break a rule" {
  expect salvaged(window(), `{"tabs":["a","/b"],"active":"/b"}`) == `{"tabs":["/b"],"active":"/b"}`
  expect salvaged(window(), `{"tabs":["a","/b"],"active":"a"}`)
    == "refused: it must have its active tab open (/tabs/0 must be an absolute path)"
}

test "a repair can restore a rule" {
  expect salvaged(window(), `{"tabs":["/"],"active":4}`) == `{"tabs":["/"],"active":"/"}`
}
