// Maps whose member names are ids or references.

import json { Tree }
import salvage { Part, Schema, int, list, map, record, text }
import ./helpers { repairs, salvaged, tree }

fn fonts_with_notes(note: Part) -> Schema {
  record([
    ("fonts", map(int().or_default(12)).names_as_ids("font").essential()),
    ("notes", map(note).names_as_references("font").or_drop()),
  ])
}

const fonts = `{"fonts":{"mono":"big"},"notes":{"mono":"x","serif":"y"}}`

test "a member whose name dangles is dropped, and one that's reset keeps its id" {
  schema = fonts_with_notes(text().or_drop())
  expect salvaged(schema, fonts) == `{"fonts":{"mono":12},"notes":{"mono":"x"}}`
  expect repairs(schema, fonts) == [`replaced /fonts/mono "big"`, `dropped /notes/serif "y"`]
}

test "a bad name fails its map if its member can't be dropped" {
  schema = fonts_with_notes(each(text().or_default(""), text().essential()))
  expect repairs(schema, fonts)
    == [`replaced /fonts/mono "big"`, `dropped /notes {"mono":"x","serif":"y"}`]
  expect "{schema.salvage(tree(fonts)).repairs[1].problem}"
    == `/notes/serif refers to the "font" "serif", which wasn't there`
}

test "a member's name and its value are ruled out separately" {
  parents = map(text().as_reference("tab").or_null().or_default_json("null")).names_as_ids("tab")
  expect salvaged(parents, `{"a":"gone","b":"a"}`) == `{"a":null,"b":"a"}`
  expect salvaged(list(parents.or_drop()), `[{"a":null},{"a":"gone"}]`) == `[{"a":null}]`
}

test "a name comes before its value" {
  expect salvaged(
    map(text().as_id("tab").or_null().or_default_json("null")).names_as_ids("tab"),
    `{"a":"a"}`,
  ) == `{"a":null}`
}

test "a name is a string, so it doesn't match an integer" {
  expect salvaged(map(int().as_reference("tab").or_drop()).names_as_ids("tab"), `{"1":1}`) == `{}`
}

test "a member with a bad name doesn't count toward its map's size" {
  maps = list(map(int().or_drop(), 1, 1).names_as_ids("tab").or_drop())
  expect salvaged(maps, `[{"a":1},{"a":2,"b":3},{"a":4}]`) == `[{"a":1},{"b":3}]`
}

fn is_anything(_value: Tree) -> Bool { true }

test "only a map's names can be marked, and only once" {
  expect each(text(), text().as_id("tab"), record([]), list(text().or_drop()))
    .names_as_ids("tab") fails :not_markable("tab")
  once = map(int().or_drop()).such_that("be anything", is_anything).or_null().names_as_ids("tab")
  expect once.names_as_references("font") fails :marked_twice("font")
}

test "a fallback can't have a marked name" {
  schema = map(int().or_drop()).names_as_ids("tab")
  expect schema.or_default_json(`{"a":1}`) fails :marked_fallback(`{"a":1}`)
  _ = schema.or_default_json(`{}`)
}
