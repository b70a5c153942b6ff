import salvage { int, list, map, record, tagged, text }
import ./helpers { repairs, salvaged, tree }
import ./sample_rules { has_type }
import ./windows { tab, window }

test "windows only have their own tabs if they're scopes" {
  second = `{"active":"b","tabs":[{"id":"a","file":"z"}]}`
  source = `[{"active":"a","tabs":[{"id":"a","file":"x"},{"id":"b","file":"y"}]},` + second + "]"
  expect repairs(list(window().as_scope("tab").or_drop()), source) == [`replaced /1/active "b"`]
  expect repairs(list(window().or_drop()), source) == ["dropped /1 {second}"]
}

test "a reference can't reach into a scope or out of it, but other kinds can" {
  ids = list(int().as_id("tab").or_drop()).essential()
  references = list(int().as_reference("tab").or_drop()).essential()
  (kind, expected) = each(
    ("tab", `{"ids":[1,2],"in":{"ids":[1,3],"to":[3]},"to":[2]}`),
    ("font", `{"ids":[1,2],"in":{"ids":[3],"to":[2,3]},"to":[2,3]}`),
  )

  inner = record([("ids", ids), ("to", references)]).as_scope(kind)
  outer = record([("ids", ids), ("in", inner.essential()), ("to", references)])
  source = `{"ids":[1,2],"in":{"ids":[1,3],"to":[2,3]},"to":[2,3]}`
  expect salvaged(each(outer, outer.as_scope("tab")), source) == expected
}

test "a map's names are inside its scope, whichever was marked first" {
  plain = map(int().or_drop())
  scope = each(plain.names_as_ids("tab").as_scope("tab"), plain.as_scope("tab").names_as_ids("tab"))
  expect list(scope.or_drop()).accepts(tree(`[{"a":1},{"a":1}]`))
}

test "a marked value that's a scope is alone in it" {
  id = each(int().as_id("tab").as_scope("tab"), int().as_scope("tab").as_id("tab"))
  expect list(id.or_drop()).accepts(tree("[1,1]"))
  expect id.as_reference("tab") fails :marked_twice("tab")
}

test "a tagged case can be a scope" {
  panes = list(tagged("type", [("tab", tab().as_scope("tab"))]).or_drop())
  first = `{"type":"tab","id":"a","file":"x"}`
  source = "[{first},{first}," + `{"type":"tab","id":"b","file":"x","parent":"a"}]`
  expect salvaged(panes, source) == "[{first},{first}]"
  expect tagged("type", [("a", int().as_scope("tab"))]) fails :not_a_record("a")
}

test "a scope doesn't change whether a case's rule sees the tag" {
  unknown = each(salvage.Unknown.all)
  case = each(
    record([], unknown).as_scope("tab").such_that("have a type", has_type),
    record([], unknown).such_that("have a type", has_type).as_scope("tab"),
  )

  expect tagged("type", [("a", case)]).accepts(tree(`{"type":"a"}`)) == (unknown == :keep)
}

test "a fallback can't hold an id, even in a scope of its own" {
  expect tab().as_scope("tab").or_default_json(`{"id":"a","file":"x"}`) fails :marked_fallback(_)
}
