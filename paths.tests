fn at(take steps: List<Step>) -> Location { Location { steps } }

test "a location is written as a JSON Pointer" {
  expect "{at([])}" == ""
  expect "{at([:member("tabs"), :item(2), :member("title")])}" == "/tabs/2/title"
  expect "{at([:member("a/b"), :member("~1"), :member("")])}" == "/a~1b/~01/"
}

test "a location finds its value, and nothing else" {
  document = json.parse(`{"tabs":[true,{"0":"x"}]}`).tree()
  expect at([]).find_in(document) == document
  expect at([:member("tabs"), :item(1), :member("0")]).find_in(document) == json.from_text("x")
  expect at([:member("tabs"), :item(2)]).find_in(document) is none
  expect at([:member("tabs"), :member("0")]).find_in(document) is none
  expect at([:member("tabs"), :item(1), :item(0)]).find_in(document) is none
}
