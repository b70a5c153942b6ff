// A slow model of one round, written from SPEC.md, NOTES.md and README.md.

import json { Tree }
import salvage { Location, Problem, Reason, Repair, Salvaged, Step }
import ./blueprints { Blueprint, Slot }
import ./mentions { Ban }

// Unlike the package, it hands each value its whole path on the way down.
pub fn model(blueprint: Blueprint, value: Tree, path: [Step], bans: [Ban]) -> Salvaged
    fails Problem {
  match blueprint {
    :list(slot, min, max) => {
      :list(items) = value else fail problem_at(path, :expected("a list"))
      steps = List.filled_by(items.size, i => Step.item(i))
      (kept, repairs) = model_entries(slot, min, max, steps, items, path, bans)
      Salvaged { document: :list(kept.map(entry => entry.1)), repairs }
    }
    :map(slot, min, max) => {
      :object(members) = value else fail problem_at(path, :expected("an object"))
      steps = members.names.map(name => Step.member(name))
      (kept, repairs) = model_entries(slot, min, max, steps, members.values, path, bans)
      document = json.from_members(kept.map(entry => (members.names[entry.0][..], entry.1)))
      Salvaged { document, repairs }
    }
    :record(slots, unknown) => model_record(slots, unknown, value, path, bans)
    :tagged(cases) => {
      if value is not :object(_) { fail problem_at(path, :expected("an object")) }
      place = path + [Step.member("type")]
      tag = value.get("type") else fail problem_at(place, :missing)
      case = cases.first_where(case => tag.as_text() == case.0)
        else fail problem_at(place, :expected(`one of "x", "y"`))
      model(with_any_tag(case.1), value, path, bans)
    }
    :nullable(inner) => model(if value == :null { :anything } else { inner }, value, path, bans)
    :checked(inner, rule) => {
      salvaged = model(inner, value, path, bans)
      if rule.holds(salvaged.document) { return salvaged }
      partly_moved = some(model(inner, value, path, without_optional_moves(bans))) catch _ { none }
      if partly_moved is some(second) and rule.holds(second.document) { return second }
      unmoved = model(inner, value, path, without_moves(bans))
      if rule.holds(unmoved.document) { return unmoved }
      drops = unmoved.repairs.filter(repair => repair.change is :dropped(_))
      others = unmoved.repairs.filter(repair => repair.change is not :dropped(_))
      fail problem_at(path, :broken_rule(rule.description), drops + others)
    }
    :marked(inner, _) => {
      ban = bans.first_where(ban => ban.path == path and not ban.is_name)
        else return model(inner, value, path, bans)
      problem = problem_at(path, ban.reason)
      id = ban.to else fail problem
      document = Tree.read_json("{id}") else panic("an id is written as JSON")
      if not judge(inner, document).0 { fail problem }
      Salvaged { document, repairs: [repair_at(path, :replaced(value), problem)] }
    }
    :with_marked_names(inner, _) | :scope(inner, _) => model(inner, value, path, bans)
    :anything | :bool | :digit | :fraction | :letter | :word | :color => {
      (is_valid, description) = judge(blueprint, value)
      if not is_valid { fail problem_at(path, :expected(description)) }
      Salvaged { document: value, repairs: [] }
    }
  }
}

fn judge(blueprint: Blueprint, value: Tree) -> (Bool, Str) {
  source = value.json()
  match blueprint {
    :anything => (true, "any value")
    :bool => (source is "true" | "false", "true or false")
    :digit =>
      (source == "-0" or source.bytes is [digit] and digit.is_digit(), "an integer from 0 to 9")
    :fraction => (source.to_float() is some(x) and -0.5 <= x <= 1.0, "a number from -0.5 to 1")
    :letter => (
      value is :text(letter) and letter.char_list().size == 1,
      "a string with a length from 1 to 1",
    )
    :word => (
      value is :text(word) and word.char_list().size is 1 | 2,
      "a string with a length from 1 to 2",
    )
    :color => (source is `"red"` | `"green"`, `one of "red", "green"`)
    else => panic("only a simple value is judged as a whole")
  }
}

fn with_any_tag(case: Blueprint) -> Blueprint {
  match case {
    :record(slots, unknown) =>
      :record(slots + [("type", Slot { blueprint: :anything, policy: :essential })], unknown)
    :checked(inner, rule) => :checked(with_any_tag(inner), rule)
    :scope(inner, kind) => :scope(with_any_tag(inner), kind)
    else => panic("a case is a record")
  }
}

// Returns each entry that's kept along with its original position, and the repairs.
fn model_entries(
  slot: Slot,
  min: Size,
  max: Size,
  steps: [Step],
  values: [Tree],
  path: [Step],
  bans: [Ban],
) -> (List<(Size, Tree)>, List<Repair>) fails Problem {
  var kept = List<(Size, Tree)>(), repairs = List<Repair>()
  for index, value in values {
    place = path + [steps[index]]
    bar: Reason? = if kept.size == max { :over_limit(max) } else { banned(bans, place, true) }
    if bar is some(reason) {
      if slot.policy != :drop { fail problem_at(place, reason) }
      repairs.push(repair_at(place, :dropped(value), problem_at(place, reason)))
    } else if model_slot(slot, value, place, bans, edit repairs) is some(left) {
      kept.push((index, left))
    }
  }

  if kept.size < min {
    drops = repairs.filter(repair => {
      repair.change is :dropped(_) and repair.path.steps().size == path.size + 1
    })

    fail problem_at(path, :too_few(kept.size, min), drops)
  }

  (kept, repairs)
}

fn model_record(
  slots: [(Text, Slot)],
  unknown: salvage.Unknown,
  original: Tree,
  path: [Step],
  bans: [Ban],
) -> Salvaged fails Problem {
  :object(members) = original else fail problem_at(path, :expected("an object"))
  var document = copy original, repairs = List<Repair>()
  for index, name in members.names {
    place = path + [Step.member(name)]
    member = members.values[index]
    if slots.first_where(slot => slot.0 == name) is some(slot) {
      match model_slot(slot.1, member, place, bans, edit repairs) {
        some(left) => _ = document.put(name, left)
        none => _ = document.remove(name)
      }
    } else if unknown == :reject {
      fail problem_at(place, :unknown_member)
    } else if unknown == :drop {
      _ = document.remove(name)
      repairs.push(repair_at(place, :dropped(member), problem_at(place, :unknown_member)))
    }
  }

  for (name, slot) in slots {
    if members.names.has(name) { continue }
    place = path + [Step.member(name)]
    match slot.policy {
      :essential => fail problem_at(place, :missing)
      :essential_if_present | :drop => {}
      :default(fallback) => {
        _ = document.put(name, fallback)
        repairs.push(repair_at(place, :filled, problem_at(place, :missing)))
      }
    }
  }

  Salvaged { document, repairs }
}

// Returns what's left in a slot, or none if it's dropped.
fn model_slot(
  slot: Slot,
  value: Tree,
  path: [Step],
  bans: [Ban],
  edit repairs: List<Repair>,
) -> Tree? fails Problem {
  inner = model(slot.blueprint, value, path, bans) catch failure {
    match slot.policy {
      :essential | :essential_if_present => fail failure
      :drop => {
        repairs.push(repair_at(path, :dropped(value), failure))
        return none
      }
      :default(fallback) => {
        repairs.push(repair_at(path, :replaced(value), failure))
        return fallback
      }
    }
  }

  repairs += inner.repairs
  inner.document
}

fn problem_at(steps: [Step], take reason: Reason, tried: [Repair] = []) -> Problem {
  Problem { path: Location(steps), reason, causes: tried.map(repair => repair.problem) }
}

fn repair_at(steps: [Step], take change: salvage.Change, take problem: Problem) -> Repair {
  Repair { path: Location(steps), change, problem }
}

pub fn banned(bans: [Ban], path: [Step], is_name: Bool) -> Reason? {
  bans.first_where(ban => ban.path == path and ban.is_name == is_name)?.reason
}

pub fn without_moves(bans: [Ban]) -> List<Ban> { bans.map(ban => Ban { ..ban, to: none }) }

fn without_optional_moves(bans: [Ban]) -> List<Ban> {
  bans.map(ban => if ban.is_optional { Ban { ..ban, to: none } } else { ban })
}
