// A small document mustn't be able to use up a program's memory or time.

import json { Tree }
import salvage { Schema, int, list, map, one_of, record, tagged, text }
import tasks
import ./helpers { tree }

// Expects a damaged document to be repaired or refused, in memory that's in proportion to its size.
// The same goes for the length of the first message.
fn expect_cheap(schema: Schema, source: Str, cpu: Duration = 10s) {
  document = json.parse_with(source, json.Options { max_depth: 10_000 }).tree()
  limits = tasks.Limits { cpu: :total(cpu), memory: (1 << 20) + 1_000 * source.size }
  message = tasks.isolated(limits, () => {
    "{schema.salvage(document).repairs[0]}" catch salvage.Refusal(refusal) { "{refusal}" }
  })

  expect message.size <= 1_000 + 5 * source.size
}

test "a long name isn't copied for each bad item below it" {
  source = `{"` + "k".repeat(10_000) + `":[0` + ",0".repeat(5_000) + "]}"
  expect_cheap(map(list(text().or_drop()).or_drop()), source)
}

test "a failure can break a minimum at each of 1,000 levels" {
  var nested = text()
  for _ in 0..1_000 { nested = list(nested.or_drop(), min: 1) }
  expect_cheap(nested, "[".repeat(1_000) + "0" + "]".repeat(1_000))
}

data Sample { schema: Schema, source: Text }

fn is_null(value: Tree) -> Bool { value is :null }

// Returns a list of 2,000 items, each of which needs the same kind of repair.
fn each_damaged_list() -> Sample {
  zones = time_zones(600)
  (schema, item) = each(
    (list(one_of(zones.map(name => name[..])).or_drop()), "0"),
    (list(tagged("a", zones.map(name => (name[..], record([])))).or_drop()), `{"a":0}`),
    (list(text().or_drop()), "0"),
    (list(text().or_default("")), "0"),
    (list(int().or_drop(), max: 0), "0"),
    (list(int().such_that("be null", is_null).or_drop()), "0"),
    (list(list(int().essential(), min: 1).or_drop()), "[]"),
    (list(record([("a", int().or_default(0))]).essential()), `{}`),
    (list(record([("a", int().essential())]).or_drop()), `{}`),
    (list(record([], unknown: :drop).essential()), `{"a":0}`),
    (list(int().as_id("tab").or_drop()), "0"),
    (list(int().as_reference("tab").as_scope("tab").or_drop()), "0"),
    (list(map(int().or_drop()).names_as_ids("tab").essential()), `{"a":0}`),
  )

  Sample { schema, source: "[{item}{",{item}".repeat(1_999)}]" }
}

// The first two pass repairs up, and the others turn them into the causes of a failure.
type Layer = map | tagged | short_map | broken_rule

fn wrapped(inner: Sample, layer: Layer, name: Str) -> Sample {
  part = inner.schema.or_drop()
  schema = match layer {
    :map => map(part)
    :tagged => tagged("type", [("a", record([(name, part)]))])
    :short_map => map(part, min: 2)
    :broken_rule => map(part).such_that("be null", is_null)
  }

  Sample { schema, source: "\{{json.quote(name)}:{inner.source}," + `"type":"a"}` }
}

test "no kind of damage costs more for being under a long path" {
  var sample = each_damaged_list()
  layer = each(Layer.all)
  (levels, name_size) = each((1, 10_000), (100, 1))
  for _ in 0..levels { sample = wrapped(sample, layer, "k".repeat(name_size)) }
  expect_cheap(sample.schema, sample.source)
}

test "a deep failure's message doesn't spell out the path of every level" {
  var nested = text()
  for _ in 0..100 { nested = list(nested.or_drop(), min: 1) }
  document = tree("[".repeat(100) + "0" + "]".repeat(100))
  expect nested.salvage(document) fails refusal and "{refusal}".size < 1_000
}

fn time_zones(count: Size) -> List<Text> { List.filled_by(count, i => "Continent/City {i}") }

test "a long list of choices isn't copied for each bad item" {
  zone = one_of(time_zones(600).map(name => name[..]))
  expect_cheap(list(zone.or_drop()), "[0{",0".repeat(2_000)}]")
}

test "a long name isn't read for each repeated id below it" {
  source = `{"` + "k".repeat(2_000_000) + `":[0` + ",0".repeat(100_000) + "]}"
  expect_cheap(map(list(int().as_id("tab").or_drop()).or_drop()), source)
}

test "a long name isn't read for each moved reference below it" {
  references = list(int().as_reference("tab").or_first_id().essential())
  schema =
    record([("id", int().as_id("tab").essential()), ("to", map(references.or_drop()).or_drop())])
  source = `{"id":1,"to":{"` + "k".repeat(2_000_000) + `":[0` + ",0".repeat(100_000) + "]}}"
  expect_cheap(schema, source)
}

test "a long first id isn't copied for each reference that can't take it" {
  short = text(max: 64).as_reference("font").or_first_id()
  schema = record([
    ("fonts", map(int().essential()).names_as_ids("font").essential()),
    // With a maximum of 2,000, the list is crowded.
    ("uses", list(short.or_drop(), max: each(10_000, 2_000)).essential()),
  ])

  fonts = `{"fonts":{"` + "f".repeat(100_000) + `":1},`

  // Each reference still reads the id to judge its length, so it's the memory that's kept small.
  expect_cheap(schema, fonts + `"uses":["q"` + `,"q"`.repeat(9_999) + "]}", cpu: 30s)
}

// Returns an entry's schema, and 4,000 entries of which nearly all are lost once they have room.
fn each_doomed_entry() -> (Schema, List<Text>) {
  id = text().as_id("tab")
  plain = text().as_reference("tab")
  moving = plain.or_first_id()
  (parent, tab) = each(
    (plain.essential(), `{"id":"b","parent":"a"}`),
    (plain.essential(), `{"id":"QUARTER","parent":"a"}`),
    (plain.essential(), `{"id":"THIS","parent":"gone"}`),
    (plain.essential(), `{"id":"THIS","parent":"LAST"}`),
    (plain.or_drop(), `{"id":"b","parent":"gone"}`),
    (moving.essential(), `{"id":"b","parent":"gone"}`),
    (moving.as_scope("tab").essential(), `{"id":"THIS","parent":"gone"}`),
    (int().as_reference("tab").or_first_id().essential(), `{"id":"THIS","parent":1}`),
    (list(id.or_drop(), min: 1).essential(), `{"id":"THIS","parent":["a"]}`),
  )

  entries = List.filled_by(4_000, i => {
    tab.replace("THIS", "{i}").replace("LAST", "{i - 1}").replace("QUARTER", "{i / 1_000}")
  })

  (record([("id", id.essential()), ("parent", parent)]), entries)
}

fn is_not_null(value: Tree) -> Bool { not is_null(value) }

test "no way of losing entries costs more for each loss making room for another" {
  set_time_limit(120s)
  (entry, entries) = each_doomed_entry()
  in_list = "[{entries.join(",")}]"
  in_map = "\{{List.filled_by(entries.size, i => "\"{i}\":{entries[i]}").join(",")}}"
  capped = list(entry.or_drop(), max: 5)
  (schema, source) = each(
    (capped, in_list),
    (map(entry.or_drop(), max: 5), in_map),
    (capped.such_that("not be null", is_not_null), in_list),
    (list(capped.or_drop(), max: 2), "[{in_list}{",[]".repeat(20)}]"),
  )

  window = record([
    ("active", text().as_reference("tab").or_first_id().essential()),
    ("home", text().as_id("tab").essential()),
    ("tabs", schema.essential()),
  ])

  expect_cheap(window, `{"active":"gone","home":"a","tabs":` + source + "}", cpu: 1s)
}

test "many full lists that run out of entries one after another are cheap" {
  lists = List.filled_by(250, i => "[0{",0".repeat(i)}]")
  numbers = list(int().as_id("tab").or_drop(), max: 2).as_scope("tab")
  expect_cheap(list(numbers.or_drop()), "[{lists.join(",")}]", cpu: 1s)
}
