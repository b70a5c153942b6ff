import salvage { anything, int, list }
import ./helpers { repairs, salvaged, tree }

test "a valid list needs no repairs" {
  numbers = list(int().or_drop(), 2, 2)
  expect salvaged(numbers, "[1,2]") == "[1,2]" and repairs(numbers, "[1,2]").is_empty()
  expect numbers.accepts(tree("[1,2]")) and not numbers.accepts(tree("[1,null,2]"))
}

test "dropped items are reported at their original positions" {
  numbers = list(int().or_drop())
  source = `[1,"a",2,null,[3],4]`
  expect salvaged(numbers, source) == "[1,2,4]"
  expect repairs(numbers, source) == [`dropped /1 "a"`, "dropped /3 null", "dropped /4 [3]"]
}

test "a fallback keeps the other items in their positions" {
  numbers = list(int().or_default(0))
  expect salvaged(numbers, "[1,true,3]") == "[1,0,3]"
  expect repairs(numbers, "[1,true,3]") == ["replaced /1 true"]
}

test "an essential item takes its list with it, and no more" {
  row = list(int().essential())
  expect salvaged(row, "[1,true]") == "refused: /1 must be an integer"
  expect salvaged(list(row.or_drop()), "[[1],[2,true],7,[3]]") == "[[1],[3]]"
}

test "a list's minimum is checked again after its drops" {
  pair = list(int().or_drop(), min: 2)
  expect salvaged(pair, "[1,true,2]") == "[1,2]"
  expect salvaged(pair, "[1]") == "refused: it has 1 usable entry, but needs 2"
  expect salvaged(pair, "[true,1,null]")
    == "refused: it has 1 usable entry, but needs 2 (/0 must be an integer, and 1 more)"
}

test "a list that falls short is handed back whole, without the repairs that were tried in it" {
  rows = list(list(int().or_drop(), min: 2).or_drop(), min: 1)
  source = "[[1,true],[2,null,3]]"
  expect salvaged(rows, source) == "[[2,3]]"
  expect repairs(rows, source) == ["dropped /0 [1,true]", "dropped /1/1 null"]
  expect salvaged(rows, "[[1,true]]")
    == "refused: it has 0 usable entries, but needs 1 "
      + "(/0 has 1 usable entry, but needs 2 (/0/1 must be an integer))"
}

test "a long chain of causes skips to where the failure began" {
  var nested = int()
  for _ in 0..5 { nested = list(nested.or_drop(), min: 1) }
  short = "has 0 usable entries, but needs 1"
  expect salvaged(nested, "[[[[[true]]]]]")
    == "refused: it {short} (/0 {short} (/0/0 {short} (in the end, /0/0/0/0/0 must be an integer)))"
}

test "only usable items count toward the maximum" {
  recent = list(int().or_drop(), max: 2)
  expect salvaged(recent, "[true,1,2]") == "[1,2]"
  expect salvaged(recent, "[true,1,2,3]") == "[1,2]"
  expect repairs(recent, "[true,1,2,3]") == ["dropped /0 true", "dropped /3 3"]
}

test "a long list fails if its items can't be dropped" {
  item = each(int().essential(), int().or_default(0))
  expect salvaged(list(item, max: 1), "[1,2]") == "refused: /1 is over the limit of 1 entry"
}

test "a repair says what it did and why" {
  rows = list(list(int().essential()).or_default_json("[]"))
  [repair] = rows.salvage(tree("[[],[1,true]]")).repairs else panic("expected one repair")
  expect "{repair}" == "reset /1, because /1/1 must be an integer"
  expect repair.discarded() == tree("[1,true]")
}

test "a fallback has to be valid as it's written" {
  expect int(1, 9).or_default(0) fails :invalid_fallback("0")
  expect int().or_default_json("one") fails :invalid_fallback("one")
  expect list(int().or_drop()).or_default_json("[true]") fails :invalid_fallback("[true]")
}

test "a fallback can't repeat a name" {
  expect anything()
    .or_default_json(each(`{"a":1,"a":2}`, `[{"a":1,"a":1}]`)) fails :invalid_fallback(_)
}

test "a fallback may be more than 100 levels deep" {
  expect anything().or_default_json("[".repeat(101) + "]".repeat(101)) succeeds
}
