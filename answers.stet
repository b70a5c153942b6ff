// The one right answer for a document that can be salvaged. None of this is compiled.

part of salvage

// What becomes of an item or a member, if the list or the object around it is kept.
spec type Verdict = keep | replace(fallback: Tree) | drop

spec fn verdict(part: Part, value: Tree, has_room: Bool) -> Verdict {
  if not has_room { return :drop }
  if is_salvageable(part.schema, value) { return :keep }
  if part.recovery is :fall_back(fallback) { :replace(fallback) } else { :drop }
}

// What's left of a value after its repairs.
pub spec fn remains(schema: Schema, value: Tree) -> Tree {
  if satisfies(schema, value) { return value }
  match schema.shape {
    :simple(_) | :marked(_, _) | :forbidden => value
    :list(part, size) => if value is :list(items) {
      remaining_list(part, size, items)
    } else {
      value
    }
    :object(layout) => remaining_object(layout, value)
    :tagged(choice) => remaining_choice(choice, value)
    :nullable(inner) | :checked(inner, _) | :scoped(inner, _) => remains(inner, value)
  }
}

spec fn remains_in_part(part: Part, value: Tree, has_room: Bool) -> Tree? {
  match verdict(part, value, has_room) {
    :keep => some(remains(part.schema, value))
    :replace(fallback) => some(fallback)
    :drop => none
  }
}

spec fn remaining_list(part: Part, size: Limits, items: [Tree]) -> Tree {
  :list(remaining_items(part, size, items, min(items.size, Size.max_items())))
}

// What's left of the first `end` items.
spec fn remaining_items(part: Part, size: Limits, items: [Tree], end: Int) -> [Tree] {
  claim result.size <= max(end, 0)

  if not 0 < end <= items.size { return [] }
  earlier = remaining_items(part, size, items, end - 1)
  has_room = has_room_for(part, size, items, end - 1)
  if remains_in_part(part, items[end - 1], has_room) is some(item) {
    earlier + [item]
  } else {
    earlier
  }
}

spec fn remaining_object(layout: Layout, value: Tree) -> Tree {
  members = final_members(layout, value)
  if members.size <= Size.max_items() { json.from_members(members) } else { value }
}

spec fn final_members(layout: Layout, value: Tree) -> [(Str, Tree)] {
  :object(members) = value else return []
  remaining_members(layout, members, members.names.size)
    + fallbacks(value, layout.fields, layout.fields.size)
}

// What's left of the first `end` members.
spec fn remaining_members(layout: Layout, members: json.Fields, end: Int) -> [(Str, Tree)] {
  claim result.size <= max(end, 0)

  if not 0 < end <= members.names.size { return [] }
  earlier = remaining_members(layout, members, end - 1)
  name = members.names[end - 1]
  has_room = has_room_for(layout.others, layout.size, members.values, end - 1)
  if remains_in_part(layout.part_for(name), members.values[end - 1], has_room) is some(member) {
    earlier + [(name, member)]
  } else {
    earlier
  }
}

// The members that are added for those of the first `end` fields that the object lacks.
spec fn fallbacks(object: Tree, fields: [Field], end: Int) -> [(Str, Tree)] {
  if not 0 < end <= fields.size { return [] }
  earlier = fallbacks(object, fields, end - 1)
  field = fields[end - 1]
  if object.member_named(field.name) is none and field.part.recovery is :fall_back(fallback) {
    earlier + [(field.name[..], fallback)]
  } else {
    earlier
  }
}

spec fn Choice.case_of(self, value: Tree) -> Size? {
  @cases.find_where(case => has_tag(value, @tag, case.name))
}

spec fn remaining_choice(choice: Choice, value: Tree) -> Tree {
  index = choice.case_of(value) else return value
  remains(choice.cases[index].schema, value)
}

// A repair, apart from the problem that explains it.
pub spec data Action { steps: [Step], change: Change }

pub spec fn actions_of(repairs: [Repair]) -> [Action] {
  repairs.map(repair => Action { steps: steps_of(repair.path), change: repair.change })
}

// The repairs that a value needs, in document order. A record's filled members come last.
pub spec fn actions_for(schema: Schema, value: Tree) -> [Action] {
  if satisfies(schema, value) { return [] }
  match schema.shape {
    :simple(_) | :marked(_, _) | :forbidden => []
    :list(part, size) => if value is :list(items) {
      item_actions(part, size, items, items.size)
    } else {
      []
    }
    :object(layout) => object_actions(layout, value)
    :tagged(choice) => choice_actions(choice, value)
    :nullable(inner) | :checked(inner, _) | :scoped(inner, _) => actions_for(inner, value)
  }
}

spec fn actions_in_part(part: Part, value: Tree, has_room: Bool) -> [Action] {
  match verdict(part, value, has_room) {
    :keep => actions_for(part.schema, value)
    :replace(_) => [Action { steps: [], change: :replaced(value) }]
    :drop => [Action { steps: [], change: :dropped(value) }]
  }
}

spec fn item_actions(part: Part, size: Limits, items: [Tree], end: Int) -> [Action] {
  if not 0 < end <= min(items.size, Size.max_items()) { return [] }
  has_room = has_room_for(part, size, items, end - 1)
  item_actions(part, size, items, end - 1)
    + under(:item(end - 1), actions_in_part(part, items[end - 1], has_room))
}

spec fn object_actions(layout: Layout, value: Tree) -> [Action] {
  :object(members) = value else return []
  member_actions(layout, members, members.names.size)
    + fillings(value, layout.fields, layout.fields.size)
}

spec fn member_actions(layout: Layout, members: json.Fields, end: Int) -> [Action] {
  if not 0 < end <= members.names.size { return [] }
  name = members.names[end - 1]
  has_room = has_room_for(layout.others, layout.size, members.values, end - 1)
  member_actions(layout, members, end - 1) + under(
    :member(name),
    actions_in_part(layout.part_for(name), members.values[end - 1], has_room),
  )
}

spec fn fillings(object: Tree, fields: [Field], end: Int) -> [Action] {
  if not 0 < end <= fields.size { return [] }
  earlier = fillings(object, fields, end - 1)
  field = fields[end - 1]
  if object.member_named(field.name) is none and field.part.recovery is :fall_back(_) {
    earlier + [Action { steps: [:member(field.name)], change: :filled }]
  } else {
    earlier
  }
}

spec fn choice_actions(choice: Choice, value: Tree) -> [Action] {
  index = choice.case_of(value) else return []
  actions_for(choice.cases[index].schema, value)
}

spec fn under(step: Step, actions: [Action]) -> [Action] {
  actions.map(action => Action { steps: [step] + action.steps, change: action.change })
}
