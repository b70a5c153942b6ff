// Random schemas, and documents that nearly satisfy them. A blueprint is a schema as plain data, so
// that a model can read it without the package's help.

import json { Tree }
import random { Rng }
import salvage { Part, Schema }
import ./sample_rules { Rule }

pub type Blueprint =
  | anything
  | bool
  | digit
  | fraction
  | letter
  | word
  | color
  | list(Slot, min: Size, max: Size)
  | map(Slot, min: Size, max: Size)
  | record(List<(Text, Slot)>, salvage.Unknown)
  | tagged(List<(Text, Blueprint)>)
  | nullable(Blueprint)
  | checked(Blueprint, Rule)
  | marked(Blueprint, Mark)
  | with_marked_names(Blueprint, Mark)
  | scope(Blueprint, kind: Text)

pub data Mark { is_id: Bool, kind: Text, may_move: Bool = false }
pub type Marks = with_marks | with_moves | without_marks

pub data Slot { blueprint: Blueprint, policy: Policy }
pub type Policy = essential | essential_if_present | drop | default(Tree)

pub fn Policy.is_optional(self) -> Bool { self is :drop | :default(_) }

const names: List<Text> = ["a", "b", "0", "a/b", ""]
const kinds: List<Text> = ["tab", "tab", "tab", "font"]
const simple_blueprints: List<Blueprint> = [:anything, :bool, :digit, :fraction, :word, :color]

// Valid values, including those at each limit.
const bools: List<Text> = ["true", "false"]
const fractions: List<Text> = ["-0.5", "0", "0.25", "1", "1.0", "1e0"]
const words: List<Text> = [`"w"`, `"w0"`, `"w1"`, `"é😀"`]
const colors: List<Text> = [`"red"`, `"green"`]

// Few enough that they often match each other, and a map's names.
const text_ids: List<Text> = [`"0"`, `"1"`, `"2"`, `"3"`, `"4"`]
const int_ids: List<Text> = ["1", "1", "2", "2", "0", "-0"]

// Values of the wrong type, and those just beyond each limit.
const wrong_types: List<Text> = ["null", "true", `"1"`, `"y"`, "[]", "[1,[]]", "\{}", `{"a":1}`]

const near_misses: List<Text> = [
  "-1",
  "10",
  "1.0",
  "-0.51",
  "1.01",
  "1.5",
  "1e999",
  `""`,
  `"abc"`,
  `"Red"`,
]

// Wherever a rule ends up, it may rely on the schema that it was added to, apart from its marks.
fn trusting_rule(value: Tree, rule: Rule, added_to: Schema) -> Bool {
  if not added_to.accepts(value) { panic("a rule was given a value that its schema rules out") }
  rule.holds(value)
}

pub fn Blueprint.schema(self, marks: Marks) -> Schema {
  match self {
    :anything => salvage.anything()
    :bool => salvage.bool()
    :digit => salvage.int(0, 9)
    :fraction => salvage.number(-0.5, 1.0)
    :letter => salvage.text(1, 1)
    :word => salvage.text(1, 2)
    :color => salvage.one_of(["red", "green"])
    :list(slot, min, max) => salvage.list(slot.part(marks), min, max)
    :map(slot, min, max) => salvage.map(slot.part(marks), min, max)
    :record(slots, unknown) =>
      salvage.record(slots.map(slot => (slot.0[..], slot.1.part(marks))), unknown)
    :tagged(cases) => salvage.tagged("type", cases.map(case => (case.0[..], case.1.schema(marks))))
    :nullable(inner) => inner.schema(marks).or_null()
    :checked(inner, rule) => {
      added_to = inner.schema(:without_marks)
      inner.schema(marks).such_that(rule.description, trusting_rule(_, rule, added_to))
    }
    :marked(inner, _) | :with_marked_names(inner, _) if marks == :without_marks =>
      inner.schema(marks)
    :marked(inner, mark) if mark.is_id => inner.schema(marks).as_id(mark.kind)
    :marked(inner, mark) if mark.may_move =>
      inner.schema(marks).as_reference(mark.kind).or_first_id()
    :marked(inner, mark) => inner.schema(marks).as_reference(mark.kind)
    :with_marked_names(inner, mark) if mark.is_id => inner.schema(marks).names_as_ids(mark.kind)
    :with_marked_names(inner, mark) => inner.schema(marks).names_as_references(mark.kind)
    :scope(inner, kind) => inner.schema(marks).as_scope(kind)
  }
}

fn Slot.part(self, marks: Marks) -> Part {
  schema = @blueprint.schema(marks)
  match @policy {
    :essential => schema.essential()
    :essential_if_present => schema.essential_if_present()
    :drop => schema.or_drop()
    :default(fallback) => schema.or_default(fallback)
  }
}

pub fn random_blueprint(edit rng: Rng, levels: Int, marks: Marks) -> Blueprint {
  plain = random_shape(edit rng, levels, marks)
  if marks == :without_marks { return plain }
  mark = Mark { is_id: rng.below(5) < 3, kind: kinds[rng.below(kinds.size)] }
  on_value = Mark { ..mark, may_move: marks == :with_moves and not mark.is_id and rng.below(4) > 0 }
  marked: Blueprint = match plain {
    :digit | :word => :marked(plain, on_value)
    :bool | :fraction => :marked(:word, on_value)
    :color => :nullable(:marked(:word, on_value))
    :map(_, _, _) if rng.below(3) > 0 => :with_marked_names(plain, mark)
    :list(slot, min, max) if rng.below(3) > 0 =>
      :list(linked(slot, marks == :with_moves and rng.below(2) == 0), min, max + 5)
    else => plain
  }

  perhaps_a_scope(edit rng, marked, marks)
}

// Puts a slot in an entry that can refer to others like it, since otherwise few losses would
// spread.
fn linked(take slot: Slot, may_move: Bool) -> Slot {
  id = Blueprint.marked(:word, Mark { is_id: true, kind: "tab" })
  parent = Blueprint.nullable(:marked(:word, Mark { is_id: false, kind: "tab", may_move }))
  members: List<(Text, Slot)> = [
    ("id", Slot { blueprint: id, policy: :essential }),
    ("parent", Slot { blueprint: parent, policy: :essential_if_present }),
    ("a", slot),
  ]

  Slot { blueprint: :record(members, :keep), policy: :drop }
}

fn perhaps_a_scope(edit rng: Rng, take blueprint: Blueprint, marks: Marks) -> Blueprint {
  if marks == :without_marks or rng.below(8) > 0 { return blueprint }
  :scope(blueprint, kinds[rng.below(kinds.size)])
}

fn random_shape(edit rng: Rng, levels: Int, marks: Marks) -> Blueprint {
  min = Size(rng.below(3))
  max = min + Size(rng.below(4))
  match rng.below(if levels == 0 { 2 } else { 10 }) {
    0 | 1 => simple_blueprints[rng.below(simple_blueprints.size)]
    2 | 3 => :list(random_slot(edit rng, levels - 1, marks), min, max)
    4 => :map(random_slot(edit rng, levels - 1, marks), min, max)
    5 | 6 => random_record(edit rng, levels, marks)
    7 => :tagged([
      ("x", random_record(edit rng, levels, marks)),
      ("y", :checked(random_record(edit rng, levels, marks), :no_zero)),
    ])
    8 => :nullable(random_blueprint(edit rng, levels - 1, marks))
    else => :checked(random_blueprint(edit rng, levels - 1, marks), :no_zero)
  }
}

fn random_record(edit rng: Rng, levels: Int, marks: Marks) -> Blueprint {
  var slots = List<(Text, Slot)>()
  for name in names {
    if rng.below(2) == 0 { slots.push((name, random_slot(edit rng, levels - 1, marks))) }
  }

  unknown = salvage.Unknown.all[rng.below(3)]
  perhaps_a_scope(edit rng, :record(slots, unknown), marks)
}

fn random_slot(edit rng: Rng, levels: Int, marks: Marks) -> Slot {
  blueprint = random_blueprint(edit rng, levels, marks)
  fallback = random_document(edit rng, blueprint, 0)
  policy: Policy = match rng.below(6) {
    0 => :essential
    1 => :essential_if_present
    2 | 3 if allows_fallback(blueprint.schema(marks), fallback) => :default(fallback)
    else => :drop
  }

  Slot { blueprint, policy }
}

pub fn allows_fallback(schema: Schema, fallback: Tree) -> Bool {
  if not schema.accepts(fallback) { return false }
  _ = schema.or_default(fallback) catch :marked_fallback(_) { return false }
  true
}

// Each value, size and member has a `damage` percent chance of ignoring the blueprint.
pub fn random_document(edit rng: Rng, blueprint: Blueprint, damage: Int) -> Tree {
  if rng.below(100) < damage { return junk(edit rng) }
  match blueprint {
    :anything => junk(edit rng)
    :bool => pick(edit rng, bools)
    :digit => json.from_int(rng.below(10))
    :fraction => pick(edit rng, fractions)
    :letter => pick(edit rng, text_ids)
    :word => pick(edit rng, words)
    :color => pick(edit rng, colors)
    :list(slot, min, max) => :list(random_entries(edit rng, slot, min, max, damage))
    :map(slot, min, max) => {
      var object = json.from_members([])
      for index, value in random_entries(edit rng, slot, min, max, damage) {
        _ = object.put("{index + 1}", value)
      }

      object
    }
    :record(slots, _) => {
      var members = List<(Str, Tree)>()
      for (name, slot) in slots {
        if rng.below(100) >= damage {
          members.push((name, random_document(edit rng, slot.blueprint, damage)))
        }
      }

      if rng.below(100) < damage { members.push(("stray", junk(edit rng))) }
      rng.shuffle(edit members)
      json.from_members(members)
    }
    :tagged(cases) => {
      (name, record) = cases[rng.below(cases.size)]
      var object = random_document(edit rng, record, damage)
      _ = object.put(
        "type",
        if rng.below(100) < damage { junk(edit rng) } else { json.from_text(name) },
      )
      object
    }
    :nullable(inner) => if rng.below(4) == 0 {
      :null
    } else {
      random_document(edit rng, inner, damage)
    }
    :marked(inner, _) => pick(edit rng, if inner == :digit { int_ids } else { text_ids })
    :checked(inner, _) | :with_marked_names(inner, _) | :scope(inner, _) =>
      random_document(edit rng, inner, damage)
  }
}

fn random_entries(edit rng: Rng, slot: Slot, min: Size, max: Size, damage: Int) -> List<Tree> {
  count = if rng.below(100) < damage { rng.below(7) } else { min + rng.below(max - min + 1) }
  var entries = List<Tree>()
  for _ in 0..count {
    entries.push(random_document(edit rng, slot.blueprint, damage))
  }

  entries
}

fn junk(edit rng: Rng) -> Tree { pick(edit rng, wrong_types + near_misses) }

fn pick(edit rng: Rng, sources: [Text]) -> Tree {
  Tree.read_json(sources[rng.below(sources.size)]) else panic("each sample is JSON")
}
