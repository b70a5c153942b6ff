// Lists and maps that are over their maximum, so that each entry that's lost lets another in.

import salvage { Schema, int, list, map, record }
import tasks
import ./helpers { messages, salvaged, tree }
import ./windows { reference, tab_with, tabs_of }

fn tabs(max: Int) -> (Str, salvage.Part) { ("tabs", tabs_of(tab_with([]), max: max)) }
fn with_recent(recent: Schema) -> Schema { record([tabs(100), ("recent", recent.essential())]) }
fn recent_list(max: Int) -> Schema { list(reference().or_drop(), max: max) }

fn quickly(schema: Schema, source: Str) -> salvage.Salvaged {
  document = tree(source)
  tasks.isolated(tasks.Limits { cpu: :total(10s) }, () => schema.salvage(document))
}

const one_tab = `{"tabs":[{"id":"a"}]`

test "an entry that never gets room is over the limit, whatever else is wrong with it" {
  source = `{"tabs":[{"id":"a"},{"id":"a"},{"id":"a"},{"id":"b"},{"id":"b"}]}`
  expect salvaged(record([tabs(2)]), source) == `{"tabs":[{"id":"a"},{"id":"b"}]}`
  expect messages(record([tabs(2)]), source) == [
    `dropped /tabs/1, because /tabs/1/id repeats the "tab" "a" at /tabs/0/id`,
    `dropped /tabs/2, because /tabs/2/id repeats the "tab" "a" at /tabs/0/id`,
    "dropped /tabs/4, because it is over the limit of 2 entries",
  ]

  stale = one_tab + `,"recent":["x","y","z","a","a","w"]}`
  expect salvaged(with_recent(recent_list(2)), stale) == one_tab + `,"recent":["a","a"]}`
  expect messages(with_recent(recent_list(2)), stale) == [
    `dropped /recent/0, because it refers to the "tab" "x", which wasn't there`,
    `dropped /recent/1, because it refers to the "tab" "y", which wasn't there`,
    `dropped /recent/2, because it refers to the "tab" "z", which wasn't there`,
    "dropped /recent/5, because it is over the limit of 2 entries",
  ]
}

test "20,000 tabs with the same id are no slower for a maximum" {
  outcome = quickly(record([tabs(10)]), `{"tabs":[{"id":"a"}` + `,{"id":"a"}`.repeat(19_999) + "]}")
  expect outcome.document.json() == one_tab + "}" and outcome.repairs.size == 19_999
  for repair in outcome.repairs {
    expect "{repair.problem.reason}" == `repeats the "tab" "a" at /tabs/0/id`
  }
}

test "20,000 stale references in a list or a map are no slower for a maximum" {
  names = List.filled_by(20_000, i => "\"t{i}\"")
  recent_map = map(int().or_drop(), max: 10).names_as_references("tab")
  (recent, source, left) = each(
    (recent_list(10), "[{names.join(",")},\"a\"]", `["a"]`),
    (recent_map, "\{{names.join(":1,")}:1,\"a\":1}", `{"a":1}`),
  )

  outcome = quickly(with_recent(recent), one_tab + `,"recent":` + source + "}")
  expect outcome.document.json() == one_tab + `,"recent":` + left + "}"
  expect outcome.repairs.map(repair => repair.problem.reason)
    == List.filled_by(20_000, i => salvage.Reason.dangling_reference("tab", :text("t{i}")))
}
