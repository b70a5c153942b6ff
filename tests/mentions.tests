// The model's account of ids and references. Unlike the package, it reads the original document,
// knows a scope by its path, and compares every pair.

import json { Tree }
import salvage { Id, Location, Reason, Repair, Salvaged, Step }
import ./blueprints { Blueprint, Mark, Slot }

// One with no scope shares the whole document. An optional one is in a slot that can be dropped or
// defaulted.
pub data Mention {
  mark: Mark,
  id: Id,
  path: List<Step>,
  is_name: Bool,
  scope: List<Step>? = none,
  is_optional: Bool = false,
}

// Something that's ruled out, unless it can move `to` an id.
pub data Ban {
  path: List<Step>,
  is_name: Bool,
  reason: Reason,
  to: Id? = none,
  is_optional: Bool = false,
}

// Lists the ids and references that the repairs leave in a value, in document order.
pub fn mentions_left(
  blueprint: Blueprint,
  value: Tree,
  path: [Step],
  repairs: [Repair],
) -> List<Mention> {
  if change_at(path, repairs) is not none { return [] }
  match blueprint {
    :marked(_, mark) => {
      id: Id = if value is :text(string) {
        :text(string)
      } else {
        :int(value.json().to_int() else panic("an id is a string or an integer"))
      }

      [Mention { mark, id, path, is_name: false }]
    }
    :list(_, _, _) | :map(_, _, _) | :record(_, _) =>
      in_entries(blueprint, none, value, path, repairs)
    :with_marked_names(map, mark) => in_entries(map, mark, value, path, repairs)
    :tagged(cases) => cases
      .filter(case => value.get("type") == json.from_text(case.0))
      .flat_map(case => mentions_left(case.1, value, path, repairs))
    :nullable(_) if value == :null => []
    :nullable(inner) | :checked(inner, _) => mentions_left(inner, value, path, repairs)
    :scope(inner, kind) => {
      var mentions = mentions_left(inner, value, path, repairs)
      for edit mention in mentions {
        if mention.mark.kind == kind and mention.scope is none { mention.scope = path }
      }

      mentions
    }
    :anything | :bool | :digit | :fraction | :letter | :word | :color => []
  }
}

fn in_entries(
  blueprint: Blueprint,
  names: Mark?,
  value: Tree,
  path: [Step],
  repairs: [Repair],
) -> List<Mention> {
  var mentions = List<Mention>()
  for (step, entry) in entries_of(value) {
    place = path + [step]
    if change_at(place, repairs) is some(:dropped(_)) { continue }
    if names is some(mark) and step is :member(name) {
      mentions.push(Mention { mark, id: :text(name), path: place, is_name: true })
    }

    slot = slot_at(blueprint, step)
    for mention in mentions_left(slot.blueprint, entry, place, repairs) {
      is_optional = mention.is_optional or mention.path == place and slot.policy.is_optional()
      mentions.push(Mention { ..mention, is_optional })
    }
  }

  mentions
}

pub fn entries_of(value: Tree) -> List<(Step, Tree)> {
  match value {
    :list(items) => List.filled_by(items.size, i => (Step.item(i), items[i]))
    :object(members) =>
      List.filled_by(members.names.size, i => (Step.member(members.names[i]), members.values[i]))
    else => panic("only a list or an object has entries")
  }
}

fn slot_at(blueprint: Blueprint, step: Step) -> Slot {
  match blueprint {
    :list(slot, _, _) | :map(slot, _, _) => slot
    :record(slots, _) if slots.first_where(slot => step == :member(slot.0)) is some(listed) =>
      listed.1
    else => Slot { blueprint: :anything, policy: :essential }
  }
}

fn change_at(path: [Step], repairs: [Repair]) -> salvage.Change? {
  repairs.first_where(repair => repair.path.steps() == path)?.change
}

// Lists the kind of each id in a value, however damaged the rest of it is.
pub fn id_kinds(blueprint: Blueprint, value: Tree) -> List<Text> {
  match blueprint {
    :marked(inner, mark) if mark.is_id and is_valid(inner, value) => [mark.kind]
    :list(_, _, _) if value is :list(_) => id_kinds_in_entries(blueprint, value)
    :map(_, _, _) | :record(_, _) if value is :object(_) => id_kinds_in_entries(blueprint, value)
    :with_marked_names(map, mark) if mark.is_id and value is :object(members) =>
      members.names.map(_ => mark.kind) + id_kinds(map, value)
    :tagged(cases) => cases
      .filter(case => value.get("type") == json.from_text(case.0))
      .flat_map(case => id_kinds(case.1, value))
    :with_marked_names(inner, _) | :nullable(inner) | :checked(inner, _) | :scope(inner, _) =>
      id_kinds(inner, value)
    else => []
  }
}

fn is_valid(simple: Blueprint, value: Tree) -> Bool {
  schema = simple.schema(:without_marks) catch _ { panic("a simple schema has no mistakes") }
  schema.accepts(value)
}

fn id_kinds_in_entries(blueprint: Blueprint, value: Tree) -> List<Text> {
  entries_of(value).flat_map(entry => id_kinds(slot_at(blueprint, entry.0).blueprint, entry.1))
}

pub fn first_id(mentions: [Mention], reference: Mention) -> Id? {
  mentions.first_where(other => {
    other.mark.is_id and other.mark.kind == reference.mark.kind and other.scope == reference.scope
  })?.id
}

// Lists the dangling references, and then the repeated ids.
pub fn bans_for(mentions: [Mention]) -> List<Ban> {
  var dangling = List<Ban>(), repeats = List<Ban>()
  for index, mention in mentions {
    Mention { mark, id, path, is_name, scope, is_optional } = mention
    first = mentions.find_where(other => {
      other.mark.is_id and other.mark.kind == mark.kind and other.id == id and other.scope == scope
    })

    match first {
      none => dangling.push(Ban {
        path,
        is_name,
        reason: :dangling_reference(mark.kind, id),
        is_optional,
      })
      some(at) => if mark.is_id and at < index {
        reason = Reason.repeated_id(mark.kind, id, Location(mentions[at].path))
        repeats.push(Ban { path, is_name, reason })
      }
    }
  }

  dangling + repeats
}

// A reference's fallback can only be null, so if it's reset to anything else, it has moved.
pub fn moved_to(salvaged: Salvaged, repair: Repair) -> Id? {
  if repair.change is not :replaced(_)
      or repair.problem.reason is not :dangling_reference(_, _)
      or repair.problem.path != repair.path {
    return none
  }

  match Location(after_drops(repair.path.steps(), salvaged.repairs)).find_in(salvaged.document) {
    some(:text(string)) => :text(string)
    some(:number(number)) => :int(try number.int())
    else => none
  }
}

pub fn after_drops(path: [Step], repairs: [Repair]) -> List<Step> {
  drops = repairs.filter(repair => repair.change is :dropped(_)).map(repair => repair.path.steps())
  List.filled_by(path.size, depth => {
    :item(index) = path[depth] else return path[depth]
    var position = index
    for earlier in 0..index {
      if drops.has(path[..depth] + [Step.item(earlier)]) { position -= 1 }
    }

    Step.item(position)
  })
}
