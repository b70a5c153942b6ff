test "a location is written as a JSON Pointer" {
  expect "{Location([])}" == ""
  expect "{Location([:member("tabs"), :item(2), :member("title")])}" == "/tabs/2/title"
  expect "{Location([:member("a/b"), :member("~1"), :member("")])}" == "/a~1b/~01/"
}

test "a location finds its value, and nothing else" {
  document = json.parse(`{"tabs":[true,{"0":"x"}]}`).tree()
  expect Location([]).find_in(document) == document
  expect Location([:member("tabs"), :item(1), :member("0")]).find_in(document)
    == json.from_text("x")
  expect Location([:member("tabs"), :item(2)]).find_in(document) is none
  expect Location([:member("tabs"), :member("0")]).find_in(document) is none
  expect Location([:member("tabs"), :item(1), :item(0)]).find_in(document) is none
}

test "locations with the same steps are equal, and are one key" (a: List<Step>, b: List<Step>) {
  expect Location(a).steps() == a and Location(a) == Location(a)
  expect (Location(a) == Location(b)) == (a == b)
  expect Set.of([Location(a), Location(a), Location(b)]).size == if a == b { 1 } else { 2 }
}
