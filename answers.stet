// The one right answer for a document that can be salvaged, given what's been ruled out. In the
// first round, nothing has. None of this is compiled.

part of salvage

// What becomes of an item or a member, if the list or the object around it is kept.
spec type Verdict = keep | replace(fallback: Tree) | drop

spec fn verdict(part: Part, value: Tree, has_room: Bool, rulings: Rulings) -> Verdict {
  if not has_room or has_bad_name(part, rulings) { return :drop }
  if is_salvageable_given(part.schema, value, rulings) { return :keep }
  if part.recovery is :fall_back(fallback) { :replace(fallback) } else { :drop }
}

// What's left of a value after its repairs.
pub spec fn remains(schema: Schema, value: Tree) -> Tree {
  remains_given(schema, value, no_rulings)
}

spec fn remains_given(schema: Schema, value: Tree, rulings: Rulings) -> Tree {
  if is_intact(schema, value, rulings) { return value }
  match schema.shape {
    :simple(_) | :forbidden => value
    :marked(simple, mark) => moved_value(simple, mark, rulings) else value
    :list(part, size) => if value is :list(items) {
      remaining_list(part, size, items, rulings)
    } else {
      value
    }
    :object(layout) => remaining_object(layout, value, rulings)
    :tagged(choice) => remaining_choice(choice, value, rulings)
    :nullable(inner) | :scoped(inner, _) => remains_given(inner, value, rulings)
    :checked(inner, rule) => remains_given(inner, value, under_rule(rule, inner, value, rulings))
  }
}

spec fn remains_in_part(part: Part, value: Tree, has_room: Bool, rulings: Rulings) -> Tree? {
  match verdict(part, value, has_room, rulings) {
    :keep => some(remains_given(part.schema, value, rulings))
    :replace(fallback) => some(fallback)
    :drop => none
  }
}

spec fn remaining_list(part: Part, size: Limits, items: [Tree], rulings: Rulings) -> Tree {
  :list(remaining_items(part, size, items, min(items.size, Size.max_items()), rulings))
}

// What's left of the first `end` items.
spec fn remaining_items(
  part: Part,
  size: Limits,
  items: [Tree],
  end: Int,
  rulings: Rulings,
) -> [Tree] {
  claim result.size <= max(end, 0)

  if not 0 < end <= items.size { return [] }
  earlier = remaining_items(part, size, items, end - 1, rulings)
  has_room = has_room_for_item(part, size, items, end - 1, rulings)
  if remains_in_part(part, items[end - 1], has_room, in_item(rulings, end - 1)) is some(item) {
    earlier + [item]
  } else {
    earlier
  }
}

spec fn remaining_object(layout: Layout, value: Tree, rulings: Rulings) -> Tree {
  members = final_members(layout, value, rulings)
  if members.size <= Size.max_items() { json.from_members(members) } else { value }
}

spec fn final_members(layout: Layout, value: Tree, rulings: Rulings) -> [(Str, Tree)] {
  :object(members) = value else return []
  remaining_members(layout, members, members.names.size, rulings)
    + fallbacks(value, layout.fields, layout.fields.size)
}

// What's left of the first `end` members.
spec fn remaining_members(
  layout: Layout,
  members: json.Fields,
  end: Int,
  rulings: Rulings,
) -> [(Str, Tree)] {
  claim result.size <= max(end, 0)

  if not 0 < end <= members.names.size { return [] }
  earlier = remaining_members(layout, members, end - 1, rulings)
  name = members.names[end - 1]
  has_room = has_room_for_member(layout, members, end - 1, rulings)
  if remains_in_part(layout.part_for(name), members.values[end - 1], has_room, rulings.member(name))
      is some(member) {
    earlier + [(name, member)]
  } else {
    earlier
  }
}

// The members that are added for those of the first `end` fields that the object lacks.
spec fn fallbacks(object: Tree, fields: [Field], end: Int) -> [(Str, Tree)] {
  if not 0 < end <= fields.size { return [] }
  earlier = fallbacks(object, fields, end - 1)
  field = fields[end - 1]
  if object.member_named(field.name) is none and field.part.recovery is :fall_back(fallback) {
    earlier + [(field.name[..], fallback)]
  } else {
    earlier
  }
}

spec fn Choice.case_of(self, value: Tree) -> Size? {
  @cases.find_where(case => has_tag(value, @tag, case.name))
}

spec fn remaining_choice(choice: Choice, value: Tree, rulings: Rulings) -> Tree {
  index = choice.case_of(value) else return value
  remains_given(choice.cases[index].schema, value, rulings)
}

// A repair, apart from the problem that explains it.
pub spec data Action { steps: [Step], change: Change }

pub spec fn actions_of(repairs: [Repair]) -> [Action] {
  repairs.map(repair => Action { steps: steps_of(repair.path), change: repair.change })
}

// The repairs that a value needs, in document order. A record's filled members come last.
pub spec fn actions_for(schema: Schema, value: Tree) -> [Action] {
  actions_given(schema, value, no_rulings)
}

spec fn actions_given(schema: Schema, value: Tree, rulings: Rulings) -> [Action] {
  if is_intact(schema, value, rulings) { return [] }
  match schema.shape {
    :simple(_) | :forbidden => []
    :marked(simple, mark) => if moved_value(simple, mark, rulings) is none {
      []
    } else {
      [Action { steps: [], change: :replaced(value) }]
    }
    :list(part, size) => if value is :list(items) {
      item_actions(part, size, items, items.size, rulings)
    } else {
      []
    }
    :object(layout) => object_actions(layout, value, rulings)
    :tagged(choice) => choice_actions(choice, value, rulings)
    :nullable(inner) | :scoped(inner, _) => actions_given(inner, value, rulings)
    :checked(inner, rule) => actions_given(inner, value, under_rule(rule, inner, value, rulings))
  }
}

spec fn actions_in_part(part: Part, value: Tree, has_room: Bool, rulings: Rulings) -> [Action] {
  match verdict(part, value, has_room, rulings) {
    :keep => actions_given(part.schema, value, rulings)
    :replace(_) => [Action { steps: [], change: :replaced(value) }]
    :drop => [Action { steps: [], change: :dropped(value) }]
  }
}

spec fn item_actions(
  part: Part,
  size: Limits,
  items: [Tree],
  end: Int,
  rulings: Rulings,
) -> [Action] {
  if not 0 < end <= min(items.size, Size.max_items()) { return [] }
  has_room = has_room_for_item(part, size, items, end - 1, rulings)
  item_actions(part, size, items, end - 1, rulings) + under(
    :item(end - 1),
    actions_in_part(part, items[end - 1], has_room, in_item(rulings, end - 1)),
  )
}

spec fn object_actions(layout: Layout, value: Tree, rulings: Rulings) -> [Action] {
  :object(members) = value else return []
  member_actions(layout, members, members.names.size, rulings)
    + fillings(value, layout.fields, layout.fields.size)
}

spec fn member_actions(
  layout: Layout,
  members: json.Fields,
  end: Int,
  rulings: Rulings,
) -> [Action] {
  if not 0 < end <= members.names.size { return [] }
  name = members.names[end - 1]
  has_room = has_room_for_member(layout, members, end - 1, rulings)
  member_actions(layout, members, end - 1, rulings) + under(
    :member(name),
    actions_in_part(layout.part_for(name), members.values[end - 1], has_room, rulings.member(name)),
  )
}

spec fn fillings(object: Tree, fields: [Field], end: Int) -> [Action] {
  if not 0 < end <= fields.size { return [] }
  earlier = fillings(object, fields, end - 1)
  field = fields[end - 1]
  if object.member_named(field.name) is none and field.part.recovery is :fall_back(_) {
    earlier + [Action { steps: [:member(field.name)], change: :filled }]
  } else {
    earlier
  }
}

spec fn choice_actions(choice: Choice, value: Tree, rulings: Rulings) -> [Action] {
  index = choice.case_of(value) else return []
  actions_given(choice.cases[index].schema, value, rulings)
}

spec fn under(step: Step, actions: [Action]) -> [Action] {
  actions.map(action => Action { steps: [step] + action.steps, change: action.change })
}
