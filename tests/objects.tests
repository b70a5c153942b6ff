import salvage { Schema, int, list, map, record, text }
import ./helpers { repairs, salvaged, tree }

fn tab() -> Schema {
  record([
    ("file", text(min: 1).essential()),
    ("line", int(min: 1).or_default(1)),
    ("note", text().or_drop()),
    ("password", text().essential_if_present()),
  ])
}

test "a valid record keeps its order and its unknown members" {
  source = `{"new":[1.0],"line":7,"file":"a"}`
  expect salvaged(tab(), source) == source and repairs(tab(), source).is_empty()
}

test "each bad member is contained where it is" {
  source = `{"note":5,"line":0,"file":"a"}`
  expect salvaged(tab(), source) == `{"line":1,"file":"a"}`
  expect repairs(tab(), source) == ["dropped /note 5", "replaced /line 0"]
}

test "a missing member gets its fallback, at the end" {
  source = `{"file":"a","note":"b"}`
  expect salvaged(tab(), source) == `{"file":"a","note":"b","line":1}`
  [repair] = tab().salvage(tree(source)).repairs else panic("expected one repair")
  expect "{repair}" == "filled in /line, which was missing" and repair.discarded() is none
}

test "an essential member takes its record with it" {
  expect salvaged(tab(), `{"line":2}`) == "refused: /file is missing"
  expect salvaged(tab(), `{"file":"a","password":7}`) == "refused: /password must be a string"
  expect salvaged(tab(), "[]") == "refused: it must be an object"
}

test "filled members are reported last, in the schema's order" {
  point = record([("x", int().or_default(0)), ("y", int().or_default(0)), ("z", int().or_drop())])
  expect repairs(point, `{"z":true}`) == ["dropped /z true", "filled /x", "filled /y"]
}

test "the problem that's named is the first in the document that couldn't be contained" {
  expect salvaged(tab(), `{"line":0,"password":7,"file":7}`)
    == "refused: /password must be a string"
  expect salvaged(tab(), `{"password":7}`) == "refused: /password must be a string"
}

test "null isn't the same as absent" {
  expect repairs(tab(), `{"file":"a","line":null,"note":null}`)
    == ["replaced /line null", "dropped /note null"]
}

test "a dropped record is handed back as it was, though a member had been reset first" {
  source = `[{"line":0,"file":""},{"line":0,"file":"b"}]`
  expect salvaged(list(tab().or_drop()), source) == `[{"line":1,"file":"b"}]`
  expect repairs(list(tab().or_drop()), source)
    == [`dropped /0 {"line":0,"file":""}`, "replaced /1/line 0"]
}

test "unknown members can be dropped or rejected" {
  members = [("a", int().essential())]
  expect salvaged(record(members, :drop), `{"b":2,"a":1}`) == `{"a":1}`
  expect repairs(record(members, :drop), `{"b":2,"a":1}`) == ["dropped /b 2"]
  expect salvaged(record(members, :reject), `{"b":2,"a":1}`) == "refused: /b isn't a known member"
}

test "a record can't list a name twice" {
  expect record([("a", int().essential()), ("a", text().or_drop())]) fails :repeated_name("a")
}

test "a map's size is checked after its drops" {
  scores = map(int().or_drop(), 1, 2)
  source = `{"a/b":true,"":1,"c":2,"d":3}`
  expect salvaged(scores, source) == `{"":1,"c":2}`
  expect repairs(scores, source) == ["dropped /a~1b true", "dropped /d 3"]
  expect salvaged(scores, `{"a":true}`)
    == "refused: it has 0 usable entries, but needs 1 (/a must be an integer)"
}

test "a failure rises through several levels to the first fallback" {
  window = record([("tabs", list(tab().or_drop(), min: 1).essential())])
  workspace = record([
    ("window", window.or_default_json(`{"tabs":[{"file":"welcome","line":1}]}`)),
    ("name", text().essential()),
  ])

  source = `{"window":{"tabs":[{"file":7}]},"name":"x"}`
  expect salvaged(workspace, source)
    == `{"window":{"tabs":[{"file":"welcome","line":1}]},"name":"x"}`
  expect repairs(workspace, source) == [`replaced /window {"tabs":[{"file":7}]}`]
}
