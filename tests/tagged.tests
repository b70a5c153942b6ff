import json { Tree }
import salvage { Schema, anything, int, list, map, record, tagged, text }
import ./helpers { repairs, salvaged, tree }
import ./sample_rules { has_type }

fn has_no_line(pane: Tree) -> Bool { pane.get("line") is none }

fn leaf_cases() -> List<(Str, Schema)> {
  [
    ("editor", record([("file", text().essential()), ("line", int().or_default(1))], :drop)),
    ("terminal", record([]).such_that("have no line", has_no_line)),
  ]
}

fn pane() -> Schema { tagged("type", leaf_cases()) }

test "the tag chooses the record, and is kept when unknown members are dropped" {
  expect salvaged(pane(), `{"x":1,"type":"editor","file":"a"}`)
    == `{"type":"editor","file":"a","line":1}`
  expect salvaged(pane(), `{"x":1,"type":"terminal"}`) == `{"x":1,"type":"terminal"}`
  expect salvaged(pane(), `{"line":1,"type":"terminal"}`) == "refused: it must have no line"
}

test "a damaged tag is never guessed" {
  expect salvaged(pane(), `{"file":"a","line":1}`) == "refused: /type is missing"
  expect salvaged(pane(), each(`{"type":"Editor","file":"a"}`, `{"type":0}`))
    == `refused: /type must be one of "editor", "terminal"`
  expect salvaged(pane(), `"editor"`) == "refused: it must be an object"
}

test "cases have to be records with different names, which leave the tag out" {
  expect tagged("type", [("a", each(int(), map(int().or_drop(), max: 1)))]) fails :not_a_record("a")
  expect tagged("type", [("a", each(record([]).or_null(), pane()))]) fails :not_a_record("a")
  expect tagged("type", [("a", record([])), ("a", record([]))]) fails :repeated_name("a")
  expect tagged("type", [("a", record([("type", text().or_drop())]))]) fails :repeated_name("type")
}

test "a map isn't a record, even if it has no limits" {
  any_size = map(each(int().or_drop(), anything().essential()))
  case = each(any_size, any_size.such_that("have no line", has_no_line))
  expect tagged("type", [("a", case)]) fails :not_a_record("a")
}

fn has_one_member(value: Tree) -> Bool { value is :object(members) and members.names.size == 1 }

test "a case's rule isn't given the tag, if its record allows no unknown members" {
  contact = record([("mail", text().or_drop()), ("phone", text().or_drop())], each(:drop, :reject))
    .such_that("have no line", has_no_line)
    .such_that("have just one address", has_one_member)
  contacts = list(tagged("type", [("person", contact)]).or_drop())
  source = `[{"type":"person","mail":"a"},{"type":"person","mail":1}]`
  expect salvaged(contacts, source) == `[{"type":"person","mail":"a"}]`
  expect repairs(contacts, source) == [`dropped /1 {"type":"person","mail":1}`]
}

test "a rule sees the tag if its record keeps unknown members, or if it's on the whole choice" {
  on_case = tagged("type", [("a", record([]).such_that("have a type", has_type))])
  on_choice = tagged("type", [("a", record([], :reject))]).such_that("have a type", has_type)
  expect each(on_case, on_choice).accepts(tree(`{"type":"a"}`))
}

// Each level mentions the one below twice, so this would never fit in memory if it were copied.
fn split_panes(levels: Int) -> Schema {
  var panes = pane()
  for _ in 0..levels {
    half = panes.or_default_json(`{"type":"terminal"}`)
    panes = tagged("type", leaf_cases() + [("split", record([("left", half), ("right", half)]))])
  }

  panes
}

test "a schema that's built in a loop describes a nested document" {
  source = `{"type":"split","right":{"type":"terminal"},"left":`.repeat(90) + "7" + "}".repeat(90)
  expect repairs(split_panes(100), source) == ["replaced {"/left".repeat(90)} 7"]
}

test "whatever is nested deeper than the schema goes is contained there" {
  inner = `{"type":"split","left":{"type":"terminal"},"right":{"type":"terminal"}}`
  source = `{"type":"split","left":{"type":"terminal"},"right":` + inner + "}"
  expect split_panes(2).accepts(tree(source))
  expect repairs(split_panes(1), source) == ["replaced /right {inner}"]
}
