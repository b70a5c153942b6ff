// What can be marked, and which documents are then valid.

import salvage {
  BadSchema, Schema, anything, bool, int, list, map, number, one_of, record, tagged, text,
}
import ./helpers { tree }
import ./sample_rules { is_short }
import ./windows { tab, window }

fn ids_and_references(id: Schema, reference: Schema) -> Schema {
  record([("ids", list(id.or_drop()).or_drop()), ("to", list(reference.or_drop()).or_drop())])
}

test "a reference may point forward, to its own entry, or in a circle" {
  tabs = each(
    `[{"id":"a","file":"x","parent":"b"},{"id":"b","file":"y","parent":"a"}]`,
    `[{"id":"b","file":"x","parent":"b"}]`,
  )

  expect window().accepts(tree(`{"active":"b","tabs":` + tabs + "}"))
  expect not window().accepts(tree(`{"active":"q","tabs":` + tabs + "}"))
}

test "an id can't repeat, even from another place, unless it's of another kind" {
  id = text().as_id("tab")
  expect not list(id.essential()).accepts(tree(`["a","b","a"]`))
  expect not ids_and_references(id, id).accepts(tree(`{"ids":["a"],"to":["a"]}`))
  expect ids_and_references(id, text().as_id("font")).accepts(tree(`{"ids":["a"],"to":["a"]}`))
}

test "a reference needs an id of its own kind and type" {
  id = int().as_id("tab")
  expect ids_and_references(id, int().as_reference("tab")).accepts(tree(`{"ids":[0],"to":[0,-0]}`))
  expect not ids_and_references(id, int().as_reference("font"))
    .accepts(tree(`{"ids":[1],"to":[1]}`))
  expect not ids_and_references(id, text().as_reference("tab"))
    .accepts(tree(`{"ids":[1],"to":["1"]}`))
}

test "null is neither an id nor a reference, whichever was allowed first" {
  id = each(text().as_id("tab").or_null(), text().or_null().as_id("tab"))
  reference = each(text().as_reference("tab").or_null(), text().or_null().as_reference("tab"))
  schema = ids_and_references(id, reference)
  expect schema.accepts(tree(each(`{"ids":[null,null]}`, `{"to":[null]}`)))
  expect not schema.accepts(tree(each(`{"ids":["a","a"]}`, `{"to":["a"]}`)))
}

test "a marked schema keeps its limits and its rules" {
  choices = one_of(["a", "b", "long"])
  ids = list(
    each(
      choices.such_that("be short", is_short).as_id("tab"),
      choices.as_id("tab").such_that("be short", is_short),
    ).essential()
  )

  expect ids.accepts(tree(`["a","b"]`))
  expect not ids.accepts(tree(each(`["c"]`, `["long"]`, `["a","a"]`)))
}

test "only the case that the tag chooses has ids" {
  pane = tagged("type", [("tab", tab()), ("note", record([("id", text().essential())]))])
  one_tab = `{"type":"tab","id":"a","file":"x"}`
  expect list(pane.essential()).accepts(tree(`[{"type":"note","id":"a"},` + one_tab + "]"))
  expect not list(pane.essential()).accepts(tree("[{one_tab},{one_tab}]"))
}

test "only a string or an integer can be marked" {
  other = each(bool(), anything(), number(), list(text().or_drop()), map(text().or_drop()), tab())
  schema = each(other, other.or_null(), other.such_that("be short", is_short))
  expect schema.as_id("tab") fails :not_markable("tab")
  expect schema.as_reference("tab") fails :not_markable("tab")
}

test "nothing can be marked twice" {
  once = each(text().as_id("tab"), int().as_reference("tab"))
  schema = each(once, once.or_null(), once.such_that("be short", is_short))
  expect schema.as_reference("tab") fails :marked_twice("tab")
  expect schema.as_id("font") fails :marked_twice("font")
}

test "a fallback can't hold an id or a reference" {
  tabs = list(tab().or_drop())
  expect text().as_reference("tab").or_default("a") fails :marked_fallback(`"a"`)
  expect int().as_id("tab").or_default(1) fails :marked_fallback("1")
  expect tabs.or_default_json(`[{"id":"a","file":"x"}]`) fails :marked_fallback(_)
  expect text().as_id("tab").or_default(1) fails :invalid_fallback("1")
  _ = tabs.or_default_json("[]")
}

test "a mistake in marking reads as a sentence" {
  expect "{BadSchema.not_markable("tab")}"
    == `the mark for "tab" isn't on a string, an integer or a map's names`
  expect "{BadSchema.marked_twice("tab")}"
    == `the mark for "tab" is on something that has one already`
  expect "{BadSchema.marked_fallback("1")}" == "the fallback 1 holds an id or a reference"
}
