// The terms that the package's claims are written in. None of this is compiled.
// Those that take rulings are about one round, in which whatever they rule out is invalid,
// though they may give a reference another value.

part of salvage

// What it means for a value to be valid, apart from matching up its ids and references.
pub spec fn satisfies(schema: Schema, value: Tree) -> Bool {
  match schema.shape {
    :simple(simple) | :marked(simple, _) => fits_simple(simple, value)
    :forbidden => false
    :list(part, size) => value is :list(items) and fits_list(part, size, items)
    :object(layout) => fits_layout(layout, value)
    :tagged(choice) => fits_choice(choice, value)
    :nullable(inner) => value is :null or satisfies(inner, value)
    :checked(inner, rule) => satisfies(inner, value) and rule.holds(value)
    :scoped(inner, _) => satisfies(inner, value)
  }
}

spec fn fits_list(part: Part, size: Limits, items: [Tree]) -> Bool {
  size.min <= items.size <= size.max and every item in items { satisfies(part.schema, item) }
}

spec fn fits_layout(layout: Layout, value: Tree) -> Bool {
  members_fit(layout, value) and every field in layout.fields { is_supplied(field, value) }
}

spec fn members_fit(layout: Layout, value: Tree) -> Bool {
  value is :object(members)
    and layout.size.min <= members.names.size <= layout.size.max
    and every i, name in members.names {
      satisfies(layout.part_for(name).schema, members.values[i])
    }
}

spec fn is_supplied(field: Field, object: Tree) -> Bool {
  field.part.recovery is :essential_if_present | :drop
    or object.member_named(field.name) is not none
}

spec fn fits_choice(choice: Choice, value: Tree) -> Bool {
  any case in choice.cases {
    has_tag(value, choice.tag, case.name) and satisfies(case.schema, value)
  }
}

spec fn fits_simple(simple: Simple, value: Tree) -> Bool {
  match (simple, value) {
    (:anything, _) | (:bool, :bool(_)) => true
    (:int(min, max), :number(number)) => number.int() is some(n) and min <= n <= max
    (:number(min, max), :number(number)) => number.float() is some(x) and min <= x <= max
    (:text(length), :text(string)) => length.min <= string.char_count() <= length.max
    (:one_of(choices), :text(string)) => any choice in choices { choice == string }
    else => false
  }
}

spec fn are_fields_for(fields: [Field], members: [(Str, Part)]) -> Bool {
  fields.size == members.size and every i, field in fields {
    field.name == members[i].0 and identical(field.part, members[i].1)
  }
}

spec fn is_part_for_unknown(part: Part, unknown: Unknown) -> Bool {
  match unknown {
    :keep => part.schema.shape is :simple(:anything)
    :drop => part.schema.shape is :forbidden and part.recovery is :drop
    :reject => part.schema.shape is :forbidden and part.recovery is :essential
  }
}

spec fn has_tag(value: Tree, tag: Str, name: Str) -> Bool {
  value.member_named(tag) is some(:text(found)) and found == name
}

spec fn insists_on_tag(schema: Schema, tag: Str, name: Str) -> Bool {
  every value: Tree {
    if satisfies(schema, value) { has_tag(value, tag, name) }
  }
}

// Whether this is what a round makes of a document, if what the rulings name is taken as invalid.
pub spec fn is_result_of_round(
  schema: Schema,
  original: Tree,
  rulings: Rulings,
  salvaged: Salvaged,
) -> Bool {
  // All that's usable and fits is kept, in its order. Anything else is gone, or has its own
  // fallback in its place, or is a reference that has moved.
  salvaged.document == remains_given(schema, original, rulings)
    // Each of those changes is reported, in document order, and nothing else is.
    and actions_of(salvaged.repairs) == actions_given(schema, original, rulings)
    // A repair is made at the lowest place that can take it, and only where the schema allows.
    and every repair in salvaged.repairs {
      is_called_for_given(schema, original, steps_of(repair.path), repair.change, rulings)
    }
}

// Whether a round ends in a refusal, or leaves nothing more to rule out.
spec fn is_last_round(schema: Schema, original: Tree, rulings: Rulings) -> Bool {
  not is_salvageable_given(schema, original, rulings)
    or is_well_linked(schema, remains_given(schema, original, rulings))
}

// Whether nothing is ever ruled out.
pub spec fn takes_one_round(schema: Schema, original: Tree) -> Bool {
  claim if not schema.has_marks { result }

  is_last_round(schema, original, no_rulings)
}

spec fn is_ruled_out(rulings: Rulings, target: Target) -> Bool {
  any ruling in rulings.tree.notes() { ruling.target == target }
}

spec fn has_bad_name(part: Part, rulings: Rulings) -> Bool {
  part.name_mark is not none and is_ruled_out(rulings, :name)
}

// What takes the place of a reference that's ruled out, if its schema asks for that and allows it.
spec fn moved_value(simple: Simple, mark: Mark, rulings: Rulings) -> Tree? {
  id = try rulings.destination()
  if mark.may_move and is_ruled_out(rulings, :value) and fits_simple(simple, id) {
    some(id)
  } else {
    none
  }
}

// The rulings for a value that has a rule. If the moves inside it would break the rule, only the
// essential ones are made, or failing that, none.
spec fn under_rule(rule: Rule, inner: Schema, value: Tree, rulings: Rulings) -> Rulings {
  if rulings.moves.is_empty()
      or is_intact(inner, value, rulings)
      or not is_salvageable_given(inner, value, rulings)
      or rule.holds(remains_given(inner, value, rulings)) {
    return rulings
  }

  fewer = rulings.without_optional_moves()
  if rulings.moves.has_both_sorts()
      and is_salvageable_given(inner, value, fewer)
      and rule.holds(remains_given(inner, value, fewer)) {
    fewer
  } else {
    rulings.without_moves()
  }
}

// A list in a claim may be longer than any real one.
spec fn in_item(rulings: Rulings, index: Int) -> Rulings {
  if 0 <= index <= Size.max_items() { rulings.item(index) } else { rulings }
}

// Whether a round has nothing to repair in a value.
spec fn is_intact(schema: Schema, value: Tree, rulings: Rulings) -> Bool {
  satisfies(schema, value) and is_spared(schema, value, rulings)
}

spec fn is_intact_in_part(part: Part, value: Tree, rulings: Rulings) -> Bool {
  satisfies(part.schema, value) and is_spared_in_part(part, value, rulings)
}

// Whether nothing in a value is ruled out. A ruling only counts if it's on something that's marked.
spec fn is_spared(schema: Schema, value: Tree, rulings: Rulings) -> Bool {
  claim if rulings.tree.is_empty() { result }

  match schema.shape {
    :simple(_) | :forbidden => true
    :marked(_, _) => not is_ruled_out(rulings, :value)
    :list(part, _) => if value is :list(items) {
      are_items_spared(part, items, rulings)
    } else {
      true
    }
    :object(layout) => are_members_spared(layout, value, rulings)
    :tagged(choice) => is_case_spared(choice, value, rulings)
    :nullable(inner) => value is :null or is_spared(inner, value, rulings)
    :checked(inner, _) | :scoped(inner, _) => is_spared(inner, value, rulings)
  }
}

spec fn is_spared_in_part(part: Part, value: Tree, rulings: Rulings) -> Bool {
  not has_bad_name(part, rulings) and is_spared(part.schema, value, rulings)
}

spec fn are_items_spared(part: Part, items: [Tree], rulings: Rulings) -> Bool {
  every i, item in items { is_spared_in_part(part, item, in_item(rulings, i)) }
}

spec fn are_members_spared(layout: Layout, value: Tree, rulings: Rulings) -> Bool {
  :object(members) = value else return true
  every i, name in members.names {
    is_spared_in_part(layout.part_for(name), members.values[i], rulings.member(name))
  }
}

spec fn is_case_spared(choice: Choice, value: Tree, rulings: Rulings) -> Bool {
  every case in choice.cases {
    if has_tag(value, choice.tag, case.name) { is_spared(case.schema, value, rulings) }
  }
}

// Whether every failure in a value has somewhere inside that value to stop.
pub spec fn is_salvageable(schema: Schema, value: Tree) -> Bool {
  is_salvageable_given(schema, value, no_rulings)
}

spec fn is_salvageable_given(schema: Schema, value: Tree, rulings: Rulings) -> Bool {
  match schema.shape {
    :simple(_) | :forbidden => is_intact(schema, value, rulings)
    :marked(simple, mark) =>
      is_intact(schema, value, rulings) or moved_value(simple, mark, rulings) is not none
    :list(part, size) => value is :list(items) and is_salvageable_list(part, size, items, rulings)
    :object(layout) => is_salvageable_object(layout, value, rulings)
    :tagged(choice) => is_salvageable_choice(choice, value, rulings)
    :nullable(inner) => value is :null or is_salvageable_given(inner, value, rulings)
    :checked(inner, rule) => {
      inside = under_rule(rule, inner, value, rulings)
      is_salvageable_given(inner, value, inside) and rule.holds(remains_given(inner, value, inside))
    }
    :scoped(inner, _) => is_salvageable_given(inner, value, rulings)
  }
}

spec fn is_salvageable_list(part: Part, size: Limits, items: [Tree], rulings: Rulings) -> Bool {
  (part.recovery is :drop
      or items.size <= size.max
        and every i in 0..items.size { fills(part, items[i], in_item(rulings, i)) })
    and usable_items(part, items, items.size, rulings) >= size.min
}

spec fn is_salvageable_object(layout: Layout, value: Tree, rulings: Rulings) -> Bool {
  value is :object(members)
    and are_members_salvageable(layout, members, rulings)
    and (every field in layout.fields {
      field.part.recovery is not :essential or is_supplied(field, value)
    })
    // No object can have more than this, which is 2^48.
    and final_members(layout, value, rulings).size <= Size.max_items()
}

spec fn are_members_salvageable(layout: Layout, members: json.Fields, rulings: Rulings) -> Bool {
  (members.names.size <= layout.size.max or layout.others.recovery is :drop)
    and (every i, name in members.names {
      layout.part_for(name).recovery is :drop
        or fills(layout.part_for(name), members.values[i], rulings.member(name))
    })
    and usable_members(layout.others, members, members.values.size, rulings) >= layout.size.min
}

spec fn is_salvageable_choice(choice: Choice, value: Tree, rulings: Rulings) -> Bool {
  any case in choice.cases {
    has_tag(value, choice.tag, case.name) and is_salvageable_given(case.schema, value, rulings)
  }
}

// Whether a part ends up holding something, and so counts toward a minimum size.
spec fn fills(part: Part, value: Tree, rulings: Rulings) -> Bool {
  not has_bad_name(part, rulings)
    and (part.recovery is :fall_back(_) or is_salvageable_given(part.schema, value, rulings))
}

// How many of the first `end` values fill the part.
spec fn usable_items(part: Part, values: [Tree], end: Int, rulings: Rulings) -> Int {
  claim 0 <= result <= max(end, 0)

  if not 0 < end <= values.size { return 0 }
  is_usable = fills(part, values[end - 1], in_item(rulings, end - 1))
  usable_items(part, values, end - 1, rulings) + if is_usable { 1 } else { 0 }
}

spec fn usable_members(part: Part, members: json.Fields, end: Int, rulings: Rulings) -> Int {
  claim 0 <= result <= max(end, 0)

  if not 0 < end <= members.names.size { return 0 }
  is_usable = fills(part, members.values[end - 1], rulings.member(members.names[end - 1]))
  usable_members(part, members, end - 1, rulings) + if is_usable { 1 } else { 0 }
}

// Only the usable entries in front of this one count toward a maximum size.
spec fn has_room_for_item(
  part: Part,
  size: Limits,
  values: [Tree],
  index: Int,
  rulings: Rulings,
) -> Bool {
  usable_items(part, values, index, rulings) < size.max
}

spec fn has_room_for_member(
  layout: Layout,
  members: json.Fields,
  index: Int,
  rulings: Rulings,
) -> Bool {
  usable_members(layout.others, members, index, rulings) < layout.size.max
}

// Whether the schema allows a change at this path inside a value, and nothing smaller would do.
pub spec fn is_called_for(schema: Schema, value: Tree, steps: [Step], change: Change) -> Bool {
  is_called_for_given(schema, value, steps, change, no_rulings)
}

spec fn is_called_for_given(
  schema: Schema,
  value: Tree,
  steps: [Step],
  change: Change,
  rulings: Rulings,
) -> Bool {
  claim if result {
    steps.size > 0 or change == :replaced(value) and not rulings.moves.is_empty()
  }

  match schema.shape {
    :simple(_) | :forbidden => false
    :marked(simple, mark) => steps.is_empty()
      and change == :replaced(value)
      and moved_value(simple, mark, rulings) is not none
    :list(part, size) =>
      value is :list(items) and is_called_for_in_list(part, size, items, steps, change, rulings)
    :object(layout) => is_called_for_in_object(layout, value, steps, change, rulings)
    :tagged(choice) => is_called_for_in_choice(choice, value, steps, change, rulings)
    :nullable(inner) | :scoped(inner, _) =>
      is_called_for_given(inner, value, steps, change, rulings)
    :checked(inner, rule) =>
      is_called_for_given(inner, value, steps, change, under_rule(rule, inner, value, rulings))
  }
}

spec fn is_called_for_in_list(
  part: Part,
  size: Limits,
  items: [Tree],
  steps: [Step],
  change: Change,
  rulings: Rulings,
) -> Bool {
  steps.first() is some(:item(index))
    and index < items.size
    and is_called_for_in_part(
      part,
      items[index],
      has_room_for_item(part, size, items, index, rulings),
      steps[1..],
      change,
      in_item(rulings, index),
    )
}

spec fn is_called_for_in_object(
  layout: Layout,
  value: Tree,
  steps: [Step],
  change: Change,
  rulings: Rulings,
) -> Bool {
  :object(members) = value else return false
  some(:member(name)) = steps.first() else return false
  if change is :filled and steps.size == 1 {
    return value.member_named(name) is none and layout.part_for(name).recovery is :fall_back(_)
  }

  any index in 0..members.names.size {
    members.names[index] == name
      and is_called_for_in_part(
        layout.part_for(name),
        members.values[index],
        has_room_for_member(layout, members, index, rulings),
        steps[1..],
        change,
        rulings.member(name),
      )
  }
}

spec fn is_called_for_in_choice(
  choice: Choice,
  value: Tree,
  steps: [Step],
  change: Change,
  rulings: Rulings,
) -> Bool {
  any case in choice.cases {
    has_tag(value, choice.tag, case.name)
      and is_called_for_given(case.schema, value, steps, change, rulings)
  }
}

// A part only takes its value out if that can't be salvaged, or it has no room or a bad name.
// Nothing is changed inside one that is.
spec fn is_called_for_in_part(
  part: Part,
  value: Tree,
  has_room: Bool,
  steps: [Step],
  change: Change,
  rulings: Rulings,
) -> Bool {
  may_stay = has_room and not has_bad_name(part, rulings)
  is_lost = not may_stay or not is_salvageable_given(part.schema, value, rulings)
  if not is_lost {
    return is_called_for_given(part.schema, value, steps, change, rulings)
  }

  steps.is_empty() and match change {
    :dropped(piece) => piece == value and part.recovery is :drop
    :replaced(piece) => piece == value and part.recovery is :fall_back(_) and may_stay
    :filled => false
  }
}

// Whether no action is at the same place as another, or inside it.
pub spec fn are_apart(actions: [Action]) -> Bool {
  every j in 0..actions.size {
    every i in 0..j { diverge(actions[i].steps, actions[j].steps) }
  }
}

// Whether two paths part ways, so that neither leads through the other.
spec fn diverge(a: [Step], b: [Step]) -> Bool {
  a.size > 0 and b.size > 0 and (a[0] != b[0] or diverge(a[1..], b[1..]))
}

// Whether the actions tell the whole story of how `before` became `after`, which is none if it's
// gone. This holds the report to the document, without looking at the schema.
pub spec fn is_carried_out(actions: [Action], before: Tree, after: Tree?) -> Bool {
  if actions.is_empty() and after == some(before) { return true }
  if any action in actions { action.steps.is_empty() } {
    change: Change = if after is none { :dropped(before) } else { :replaced(before) }
    return actions == [Action { steps: [], change }]
  }

  left = after else return false
  match before {
    :list(items) => left is :list(kept) and items_carry_over(actions, items, items.size, kept)
    :object(members) => left is :object(_)
      and (every i, name in members.names {
        is_carried_out(below(:member(name), actions), members.values[i], left.member_named(name))
      })
      and every name: Text {
        if before.member_named(name) is none { is_added_as_told(actions, name, left) }
      }
    else => false
  }
}

// Whether `kept` is what the actions leave of the first `end` items, in their order.
spec fn items_carry_over(actions: [Action], items: [Tree], end: Int, kept: [Tree]) -> Bool {
  if not 0 < end <= min(items.size, Size.max_items()) { return kept.is_empty() }
  own = below(:item(end - 1), actions)
  is_carried_out(own, items[end - 1], none) and items_carry_over(actions, items, end - 1, kept)
    or kept.last() is some(last)
      and is_carried_out(own, items[end - 1], last)
      and items_carry_over(actions, items, end - 1, kept[..kept.size - 1])
}

// Whether a member that the original lacked is there just if it's reported as filled.
spec fn is_added_as_told(actions: [Action], name: Text, after: Tree) -> Bool {
  below(:member(name), actions)
    == if after.member_named(name) is none { [] } else { [Action { steps: [], change: :filled }] }
}

// The actions at or inside one entry, with their paths from that entry.
spec fn below(step: Step, actions: [Action]) -> [Action] {
  last = actions.last() else return []
  earlier = below(step, actions[..actions.size - 1])
  if last.steps.first() == some(step) {
    earlier + [Action { steps: last.steps[1..], change: last.change }]
  } else {
    earlier
  }
}
