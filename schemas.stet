// Schemas, and the functions that build them.

part of salvage

// Says what a valid value is. Copies share their contents, so a schema is cheap to reuse in others.
pub type Schema { shape: Frozen<Shape>, pub readonly has_marks: Bool }
  claim @has_marks == @shape.has_marks()

type Shape =
  | simple(Simple)
  | marked(Simple, Mark)
  | forbidden
  | list(item: Part, size: Limits)
  | object(Layout)
  | tagged(Choice)
  | nullable(Schema)
  | checked(Schema, Rule)
  | scoped(Schema, kind: Text)

type Choice { tag: Text, cases: List<Case> }
  claim every j in 0..@cases.size {
    every i in 0..j { @cases[i].name != @cases[j].name }
  }

  // Each case insists on its own tag, so no repair can turn it into another case.
  claim every case in @cases { insists_on_tag(case.schema, @tag, case.name) }

type Case { name: Text, schema: Schema }

// If a tagged case's record would rule its own tag out, that member is hidden from its rules.
type Rule { description: Text, test: fn(Tree) -> Bool, hidden_tag: Text? = none }

// Describes both a record, which has fields and no size limits, and a map, which has no fields.
type Layout { is_record: Bool, fields: List<Field>, others: Part, size: Limits }
  claim if @is_record { @size == any_size } else { @fields.is_empty() }
  claim every j in 0..@fields.size {
    every i in 0..j { @fields[i].name != @fields[j].name }
  }

type Field { name: Text, part: Part }

// What a record does with a member that it doesn't list.
pub type Unknown = keep | drop | reject

// A place inside a document: what belongs there, and what to do if something else is found.
// Only the part inside a map can have a mark on its name.
pub type Part { schema: Schema, recovery: Recovery, name_mark: Mark? = none }
  claim if @recovery is :fall_back(fallback) { satisfies(@schema, fallback) }

type Recovery = essential | essential_if_present | drop | fall_back(Tree)

// A mistake in a schema, which is reported as the schema is built.
pub type BadSchema =
  | invalid_fallback(Text)
  | repeated_name(Text)
  | not_a_record(case: Text)
  | not_markable(kind: Text)
  | marked_twice(kind: Text)
  | marked_fallback(Text)
  | not_movable

pub BadSchema is Shown {
  fn text(self) -> Text {
    match self {
      :invalid_fallback(fallback) => "the fallback {fallback} doesn't satisfy its own schema"
      :repeated_name(name) => "the name {json.quote(name)} is listed twice"
      :not_a_record(case) => "the case {json.quote(case)} isn't a record"
      :not_markable(kind) =>
        "the mark for {json.quote(kind)} isn't on a string, an integer or a map's names"
      :marked_twice(kind) => "the mark for {json.quote(kind)} is on something that has one already"
      :marked_fallback(fallback) => "the fallback {fallback} holds an id or a reference"
      :not_movable => "only a string or an integer that's a reference can move to the first id"
    }
  }
}

// A value that's judged as a whole, and has no parts to salvage.
type Simple =
  | anything
  | bool
  | int(min: Int, max: Int)
  | number(min: F64, max: F64)
  | text(Limits)
  | one_of(List<Text>)

type Limits { min: Size, max: Int } where min <= max

const no_min = Int.min_value()
const no_max = Int.max_value()
const any_size = Limits { min: 0, max: no_max }

fn schema_of(take shape: Shape) -> Schema {
  Schema { has_marks: shape.has_marks(), shape: Frozen.of(shape) }
}

// Any value at all, including null.
pub fn anything() -> Schema {
  claim every value: Tree { satisfies(result, value) }

  schema_of(:simple(:anything))
}

pub fn bool() -> Schema {
  claim every value: Tree { satisfies(result, value) == (value is :bool(_)) }

  schema_of(:simple(:bool))
}

// An integer from `min` to `max`. It has to be written as one, so 1.0 and 1e2 are invalid.
pub fn int(min: Int = no_min, max: Int = no_max) -> Schema {
  require min <= max
  claim every value: Tree {
    satisfies(result, value)
      == (value is :number(written) and written.int() is some(n) and min <= n <= max)
  }

  schema_of(:simple(:int(min, max)))
}

// A number whose nearest F64 is from `min` to `max`. One that's too large for an F64 is invalid.
pub fn number(min: F64 = -F64.infinity(), max: F64 = F64.infinity()) -> Schema {
  require min <= max
  claim every value: Tree {
    satisfies(result, value)
      == (value is :number(written) and written.float() is some(x) and min <= x <= max)
  }

  schema_of(:simple(:number(min, max)))
}

// A string of `min` to `max` characters, counted as code points.
pub fn text(min: Size = 0, max: Int = no_max) -> Schema {
  require min <= max
  claim every value: Tree {
    satisfies(result, value) == (value is :text(string) and min <= string.char_count() <= max)
  }

  schema_of(:simple(:text(Limits { min, max })))
}

// One of these strings.
pub fn one_of(choices: [Str]) -> Schema {
  require not choices.is_empty()
  claim every value: Tree {
    satisfies(result, value)
      == (value is :text(string) and any choice in choices { choice == string })
  }

  schema_of(:simple(:one_of(choices.map(choice => Text(choice)))))
}

// A list of `min` to `max` items. If items may be dropped, those are limits on the ones that are
// left, and any that come after the first `max` usable ones are dropped too.
pub fn list(take item: Part, min: Size = 0, max: Int = no_max) -> Schema {
  require min <= max
  claim result.shape is :list(part, size)
    and identical(part, old item)
    and size == Limits { min, max }

  schema_of(:list(item, Limits { min, max }))
}

// An object with these members. By default any others are valid, and are kept as they are.
pub fn record(members: [(Str, Part)], unknown: Unknown = :keep) -> Schema fails BadSchema {
  claim if succeeds {
    result.shape is :object(layout)
      and layout.is_record
      and are_fields_for(layout.fields, members)
      and is_part_for_unknown(layout.others, unknown)
  }

  var fields = List<Field>()
  for (name, part) in members {
    if fields.any(field => field.name == name) { fail :repeated_name(name) }
    fields.push(Field { name, part })
  }

  others = match unknown {
    :keep => anything().essential()
    :drop => schema_of(:forbidden).or_drop()
    :reject => schema_of(:forbidden).essential()
  }

  schema_of(:object(Layout { is_record: true, fields, others, size: any_size }))
}

// An object of `min` to `max` members with any names. The limits work as they do for a list.
pub fn map(take value: Part, min: Size = 0, max: Int = no_max) -> Schema {
  require min <= max
  claim result.shape is :object(layout)
    and layout.fields.is_empty()
    and identical(layout.others, old value)
    and layout.size == Limits { min, max }

  schema_of(:object(Layout {
    is_record: false,
    fields: [],
    others: value,
    size: Limits { min, max },
  }))
}

// One of several records, chosen by the string in the member `tag`. The records may have rules, and
// don't list the tag themselves. So a record's rules only see the tag if it keeps unknown members.
pub fn tagged(tag: Str, records: [(Str, Schema)]) -> Schema fails BadSchema {
  require not records.is_empty()

  var cases = List<Case>()
  for (name, schema) in records {
    if cases.any(case => case.name == name) { fail :repeated_name(name) }
    cases.push(Case { name, schema: with_tag(schema, tag, name) })
  }

  schema_of(:tagged(Choice { tag, cases }))
}

fn with_tag(schema: Schema, tag: Str, name: Str) -> Schema fails BadSchema {
  claim if succeeds { insists_on_tag(result, tag, name) }

  match schema.shape {
    :checked(inner, rule) => {
      case_rule = if keeps_unknown(inner) { rule } else { Rule { ..rule, hidden_tag: tag } }
      schema_of(:checked(with_tag(inner, tag, name), case_rule))
    }
    :scoped(inner, kind) => with_tag(inner, tag, name).as_scope(kind)
    :object(layout) if layout.is_record => {
      if layout.fields.any(field => field.name == tag) { fail :repeated_name(tag) }
      tag_field = Field { name: tag, part: one_of([name]).essential() }
      schema_of(:object(Layout { ..layout, fields: [tag_field] + layout.fields }))
    }
    else => fail :not_a_record(name)
  }
}

fn keeps_unknown(schema: Schema) -> Bool {
  match schema.shape {
    :checked(inner, _) | :scoped(inner, _) => keeps_unknown(inner)
    :object(layout) => layout.others.schema.shape is not :forbidden
    else => false
  }
}

// Accepts null as well.
pub fn Schema.or_null(take self) -> Schema {
  claim result.shape is :nullable(inner) and identical(inner, old self)

  schema_of(:nullable(self))
}

// Adds a rule of your own, whose description completes the sentence "It must …". The rule is tested
// after any repairs inside the value, so it's only given values that satisfy the schema so far.
pub fn Schema.such_that(take self, description: Str, take holds: fn(Tree) -> Bool) -> Schema {
  schema_of(:checked(self, Rule { description, test: holds }))
}

// If this part is invalid or missing, then whatever holds it is invalid.
pub fn Schema.essential(take self) -> Part {
  claim identical(result.schema, old self) and result.recovery is :essential

  Part { schema: self, recovery: :essential }
}

// This member may be absent, but if it's there and invalid, so is its record. That suits one whose
// absence means something, such as a password or a filter.
pub fn Schema.essential_if_present(take self) -> Part {
  claim identical(result.schema, old self) and result.recovery is :essential_if_present

  Part { schema: self, recovery: :essential_if_present }
}

// If this part is invalid, it's left out. So as a record's member, it may be absent.
pub fn Schema.or_drop(take self) -> Part {
  claim identical(result.schema, old self) and result.recovery is :drop

  Part { schema: self, recovery: :drop }
}

// If this part is invalid or missing, `fallback` takes its place.
pub fn Schema.or_default<T: Json>(take self, fallback: T) -> Part fails BadSchema {
  @or_default_json(json.encode(fallback))
}

// Does what `or_default` does, for a fallback that's written as JSON, such as `[]` or `null`.
pub fn Schema.or_default_json(take self, fallback: Str) -> Part fails BadSchema {
  any_depth = json.Options { max_depth: no_max }
  value = json.parse_with(fallback, any_depth).tree() catch _ { fail :invalid_fallback(fallback) }
  if mend(self, value, Location([]), no_rulings) is not :intact { fail :invalid_fallback(fallback) }
  if survey_of(self, value).count > 0 { fail :marked_fallback(fallback) }
  Part { schema: self, recovery: :fall_back(value) }
}

fn Part.is_optional(self) -> Bool { @recovery is :drop | :fall_back(_) }

fn Layout.part_for(self, name: Str) -> read Part {
  claim every field in @fields {
    if field.name == name { identical(result, field.part) }
  }

  claim identical(result, @others) or any field in @fields { field.name == name }

  if @fields.find_where(field => field.name == name) is some(i) { @fields[i].part } else { @others }
}

fn Choice.find_case(self, value: Tree) -> Size? {
  some(:text(name)) = value.get(@tag) else return none
  @cases.find_where(case => case.name == name)
}

fn Rule.holds(self, value: Tree) -> Bool {
  claim if @hidden_tag is none { result == @test(value) }

  tag = @hidden_tag else return @test(value)
  var rest = copy value
  _ = rest.remove(tag)
  @test(rest)
}

fn Simple.accepts(self, value: Tree) -> Bool {
  claim result == fits_simple(self, value)

  match self {
    :anything => true
    :bool => value is :bool(_)
    :int(min, max) => value is :number(written) and written.int() is some(n) and min <= n <= max
    :number(min, max) =>
      value is :number(written) and written.float() is some(x) and min <= x <= max
    :text(limits) => value is :text(string) and limits.min <= string.char_count() <= limits.max
    :one_of(choices) => value is :text(string) and choices.has(string)
  }
}

// Completes the sentence "It must be …".
fn Simple.description(self) -> Text {
  match self {
    :anything => "any value"
    :bool => "true or false"
    :int(min, max) => "an integer{range_phrase(min, max, no_min, no_max)}"
    :number(min, max) => "a number{range_phrase(min, max, -F64.infinity(), F64.infinity())}"
    :text(limits) => {
      range = range_phrase(Int(limits.min), limits.max, 0, no_max)
      if range.is_empty() { "a string" } else { "a string with a length{range}" }
    }
    :one_of(choices) => choice_phrase(choices, choice => json.quote(choice))
  }
}

// Each bad value's problem holds a copy of the description, so that has to stay short.
const max_choices_named = 10

fn choice_phrase<T>(choices: [T], quoted: fn(T) -> Text) -> Text {
  named = choices.first_items(max_choices_named).map(quoted).join(", ")
  unnamed = choices.size - max_choices_named
  if unnamed > 0 { "one of {named} or {unnamed} more" } else { "one of {named}" }
}

// A limit that equals `lowest` or `highest` rules nothing out, so it isn't mentioned.
fn range_phrase<T: Equal + Shown>(min: T, max: T, lowest: T, highest: T) -> Text {
  match (min != lowest, max != highest) {
    (true, true) => " from {min} to {max}"
    (true, false) => " of at least {min}"
    (false, true) => " of at most {max}"
    (false, false) => ""
  }
}
