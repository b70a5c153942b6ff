// Checks the package on random schemas and documents, against a slow model of SPEC.md.

import json { Tree }
import random
import salvage { Salvaged, Step }
import ./blueprints { Blueprint, Slot, has_no_zero, random_blueprint, random_document }

// What the model makes of a value, and the places that it changed, as JSON Pointers.
data Expected { value: Tree, places: List<Text> = [] }

// A list's item or an object's member.
data Entry { name: Text, value: Tree }

fn model(blueprint: Blueprint, value: Tree, path: Str) -> Expected? {
  match blueprint {
    :anything => Expected { value }
    :bool => only_if(value.json() is "true" | "false", value)
    :digit => only_if(value.json().bytes is [digit] and digit.is_digit(), value)
    :fraction => only_if(value.json().to_float() is some(x) and -0.5 <= x <= 1.0, value)
    :word => only_if(value is :text(word) and word.char_list().size is 1 | 2, value)
    :color => only_if(value.json() is `"red"` | `"green"`, value)
    :list(slot, min, max) => {
      :list(items) = value else return none
      entries = List.filled_by(items.size, i => Entry { name: "{i}", value: items[i] })
      (kept, places) = try model_entries(slot, entries, min, max, path)
      Expected { value: :list(kept.map(entry => entry.value)), places }
    }
    :map(slot, min, max) => {
      :object(members) = value else return none
      entries = List.filled_by(members.names.size, i => Entry {
        name: members.names[i],
        value: members.values[i],
      })

      (kept, places) = try model_entries(slot, entries, min, max, path)
      Expected {
        value: json.from_members(kept.map(entry => (entry.name[..], entry.value))),
        places,
      }
    }
    :record(slots, unknown) => model_record(slots, unknown, value, path, tag: none)
    :tagged(cases) => {
      name = try (try value.get("type")).as_text()
      match (try cases.first_where(case => case.0 == name)).1 {
        :record(slots, unknown) => model_record(slots, unknown, value, path, "type")
        :without_zeros(:record(slots, unknown)) =>
          unless_zero(try model_record(slots, unknown, value, path, "type"))
        else => panic("a case is a record")
      }
    }
    :nullable(inner) => if value == :null { Expected { value } } else { model(inner, value, path) }
    :without_zeros(inner) => unless_zero(try model(inner, value, path))
  }
}

fn only_if(is_valid: Bool, value: Tree) -> Expected? {
  if is_valid { Expected { value } } else { none }
}

fn unless_zero(take expected: Expected) -> Expected? {
  if has_no_zero(expected.value) { expected } else { none }
}

fn model_entries(
  slot: Slot,
  entries: [Entry],
  min: Size,
  max: Size,
  path: Str,
) -> (List<Entry>, List<Text>)? {
  if entries.size > max and slot.policy != :drop { return none }
  var kept = List<Entry>(), places = List<Text>()
  for entry in entries {
    place = "{path}/{entry.name.replace("/", "~1")}"
    if kept.size < max and model(slot.blueprint, entry.value, place) is some(inner) {
      kept.push(Entry { ..entry, value: inner.value })
      places += inner.places
      continue
    }

    places.push(place)
    match slot.policy {
      :essential | :essential_if_present => return none
      :default(fallback) => kept.push(Entry { ..entry, value: fallback })
      :drop => {}
    }
  }

  if kept.size < min { none } else { (kept, places) }
}

fn model_record(
  slots: [(Text, Slot)],
  unknown: salvage.Unknown,
  original: Tree,
  path: Str,
  tag: Str?,
) -> Expected? {
  :object(members) = original else return none
  var value = copy original, places = List<Text>()
  for (name, slot) in slots {
    place = "{path}/{name.replace("/", "~1")}"
    if original.get(name) is some(member) {
      if model(slot.blueprint, member, place) is some(inner) {
        _ = value.put(name, inner.value)
        places += inner.places
        continue
      }
    } else if slot.policy is :essential_if_present | :drop {
      continue
    }

    places.push(place)
    match slot.policy {
      :essential | :essential_if_present => return none
      :default(fallback) => _ = value.put(name, fallback)
      :drop => _ = value.remove(name)
    }
  }

  for name in members.names {
    if unknown == :keep or tag == name or slots.any(slot => slot.0 == name) { continue }
    if unknown == :reject { return none }
    _ = value.remove(name)
    places.push("{path}/{name.replace("/", "~1")}")
  }

  Expected { value, places }
}

// Undoes the repairs. They're in document order, so by the time that one is undone, every item in
// front of it is back at its original position.
fn restored(salvaged: Salvaged) -> Tree {
  var document = copy salvaged.document
  for repair in salvaged.repairs { undo(edit document, repair.path.steps, repair.change) }
  document
}

fn undo(edit value: Tree, steps: [Step], change: salvage.Change) {
  if steps.size > 1 {
    name = match steps[0] {
      :member(member) => member
      :item(index) => "{index}"
    }

    expect value.edit_at([name], child => undo(edit child, steps[1..], change)) is not none
    return
  }

  match (steps[0], change) {
    (:member(name), :filled) => expect value.remove(name) is not none
    (:member(name), :dropped(piece) | :replaced(piece)) => expect value.put(name, piece)
    (:item(index), _) => {
      :list(items) = edit value else panic("an index leads into a list")
      match change {
        :dropped(piece) => items.insert(index, piece)
        :replaced(piece) => items[index] = piece
        :filled => panic("only members are filled in")
      }
    }
  }
}

fn sorted(take document: Tree) -> Tree {
  document.sort()
  document
}

type Ending = untouched | repaired | refused

fn check_one(seed: u64) -> Ending {
  var rng = random.new(seed)
  blueprint = random_blueprint(edit rng, 4)
  original = random_document(edit rng, blueprint, rng.below(25))
  schema = blueprint.schema()
  expected = model(blueprint, original, "")
  salvaged = schema.salvage(original) catch refusal {
    expect expected is none
    expect (refusal.problem.path.find_in(original) is none) == (refusal.problem.reason == :missing)
    return :refused
  }

  expect expected?.value == salvaged.document
  expect expected?.places.sorted() == salvaged.repairs.map(repair => "{repair.path}").sorted()

  // The model finds nothing left to repair, and the repairs are enough to get the original back.
  expect model(blueprint, salvaged.document, "") == Expected { value: salvaged.document }
  expect sorted(restored(salvaged)) == sorted(original)
  for repair in salvaged.repairs {
    expect repair.path.find_in(original) == repair.discarded()
    expect repair.problem.path.steps.first_items(repair.path.steps.size) == repair.path.steps
  }

  expect schema.accepts(original) == salvaged.repairs.is_empty()
  if salvaged.repairs.is_empty() { :untouched } else { :repaired }
}

test "salvage agrees with the model" (seed: u64) { _ = check_one(seed) }

test "it agrees on 2,000 fixed cases, which end in each of the three ways" {
  endings = List.filled_by(2_000, seed => check_one(u64(seed)))
  for ending in Ending.all { expect endings.count(each => each == ending) >= 200 }
}
