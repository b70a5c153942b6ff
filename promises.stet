// The terms that the package's claims are written in. None of this is compiled.

part of salvage

// What it means for a value to be valid.
pub spec fn satisfies(schema: Schema, value: Tree) -> Bool {
  match schema.shape {
    :simple(kind) => is_of_kind(kind, value)
    :forbidden => false
    :list(part, size) => value is :list(items) and fits_list(part, size, items)
    :object(layout) => fits_layout(layout, value)
    :tagged(choice) => fits_choice(choice, value)
    :nullable(inner) => value is :null or satisfies(inner, value)
    :checked(inner, rule) => satisfies(inner, value) and rule.holds(value)
  }
}

spec fn fits_list(part: Part, size: Limits, items: [Tree]) -> Bool {
  size.min <= items.size <= size.max and every item in items { satisfies(part.schema, item) }
}

spec fn fits_layout(layout: Layout, value: Tree) -> Bool {
  members_fit(layout, value) and every field in layout.fields { is_supplied(field, value) }
}

spec fn members_fit(layout: Layout, value: Tree) -> Bool {
  value is :object(members)
    and layout.size.min <= members.names.size <= layout.size.max
    and every i, name in members.names {
      satisfies(layout.part_for(name).schema, members.values[i])
    }
}

spec fn is_supplied(field: Field, object: Tree) -> Bool {
  field.part.recovery is :essential_if_present | :drop
    or object.member_named(field.name) is not none
}

spec fn fits_choice(choice: Choice, value: Tree) -> Bool {
  any case in choice.cases {
    has_tag(value, choice.tag, case.name) and satisfies(case.schema, value)
  }
}

spec fn is_of_kind(kind: Simple, value: Tree) -> Bool {
  match (kind, value) {
    (:anything, _) | (:bool, :bool(_)) => true
    (:int(min, max), :number(number)) => number.int() is some(n) and min <= n <= max
    (:number(min, max), :number(number)) => number.float() is some(x) and min <= x <= max
    (:text(length), :text(string)) => length.min <= string.char_count() <= length.max
    (:one_of(choices), :text(string)) => any choice in choices { choice == string }
    else => false
  }
}

spec fn has_tag(value: Tree, tag: Str, name: Str) -> Bool {
  value.member_named(tag) is some(:text(found)) and found == name
}

spec fn insists_on_tag(schema: Schema, tag: Str, name: Str) -> Bool {
  every value: Tree {
    if satisfies(schema, value) { has_tag(value, tag, name) }
  }
}

// Whether every failure in a value has somewhere inside that value to stop. Nothing can be known of
// how a caller's rule treats a repaired value, so under a rule this only counts one that's valid.
pub spec fn is_salvageable(schema: Schema, value: Tree) -> Bool {
  match schema.shape {
    :simple(_) | :forbidden | :checked(_, _) => satisfies(schema, value)
    :list(part, size) => value is :list(items) and is_salvageable_list(part, size, items)
    :object(layout) => is_salvageable_object(layout, value)
    :tagged(choice) => is_salvageable_choice(choice, value)
    :nullable(inner) => value is :null or is_salvageable(inner, value)
  }
}

spec fn is_salvageable_list(part: Part, size: Limits, items: [Tree]) -> Bool {
  (part.recovery is :drop or items.size <= size.max and every item in items { fills(part, item) })
    and usable_count(part, items, items.size) >= size.min
}

spec fn is_salvageable_object(layout: Layout, value: Tree) -> Bool {
  value is :object(members)
    and (members.names.size <= layout.size.max or layout.others.recovery is :drop)
    and (every i, name in members.names {
      layout.part_for(name).recovery is :drop or fills(layout.part_for(name), members.values[i])
    })
    and (every field in layout.fields {
      field.part.recovery is not :essential or is_supplied(field, value)
    })
    and usable_count(layout.others, members.values, members.values.size) >= layout.size.min
}

spec fn is_salvageable_choice(choice: Choice, value: Tree) -> Bool {
  any case in choice.cases {
    has_tag(value, choice.tag, case.name) and is_salvageable(case.schema, value)
  }
}

// Whether a part ends up holding something, and so counts toward a minimum size.
spec fn fills(part: Part, value: Tree) -> Bool {
  part.recovery is :fall_back(_) or is_salvageable(part.schema, value)
}

// How many of the first `end` values fill the part.
spec fn usable_count(part: Part, values: [Tree], end: Int) -> Int {
  if not 0 < end <= values.size { return 0 }
  usable_count(part, values, end - 1) + if fills(part, values[end - 1]) { 1 } else { 0 }
}
