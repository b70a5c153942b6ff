// Inductions that the claims need.

part of salvage

// The answer only has changes that are called for.
proof fn actions_are_called_for(schema: Schema, value: Tree) {
  require is_salvageable(schema, value)
  claim every action in actions_for(schema, value) {
    is_called_for(schema, value, action.steps, action.change)
  }

  if satisfies(schema, value) { return }
  match schema.shape {
    :simple(_) | :forbidden => {}
    :list(part, size) => if value is :list(items) {
      item_actions_are_called_for(part, size, items, items.size)
    }
    :object(layout) => if value is :object(members) {
      member_actions_are_called_for(layout, value, members.names.size)
      fillings_are_called_for(layout, value, layout.fields.size)
    }
    :tagged(choice) => if choice.case_of(value) is some(index) {
      actions_are_called_for(choice.cases[index].schema, value)
    }
    :nullable(inner) | :checked(inner, _) => actions_are_called_for(inner, value)
  }
}

proof fn item_actions_are_called_for(part: Part, size: Limits, items: [Tree], end: Int) {
  require is_salvageable_list(part, size, items)
  claim every action in item_actions(part, size, items, end) {
    is_called_for_in_list(part, size, items, action.steps, action.change)
  }

  if not 0 < end <= min(items.size, Size.max_items()) { return }
  item_actions_are_called_for(part, size, items, end - 1)
  part_actions_are_called_for(part, items[end - 1], has_room_for(part, size, items, end - 1))
}

proof fn member_actions_are_called_for(layout: Layout, object: Tree, end: Int) {
  require is_salvageable_object(layout, object)
  claim if object is :object(members) {
    every action in member_actions(layout, members, end) {
      is_called_for_in_object(layout, object, action.steps, action.change)
    }
  }

  if object is :object(members) and 0 < end <= members.names.size {
    member_actions_are_called_for(layout, object, end - 1)
    has_room = has_room_for(layout.others, layout.size, members.values, end - 1)
    part_actions_are_called_for(
      layout.part_for(members.names[end - 1]),
      members.values[end - 1],
      has_room,
    )
  }
}

proof fn fillings_are_called_for(layout: Layout, object: Tree, end: Int) {
  require object is :object(_)
  claim every action in fillings(object, layout.fields, end) {
    is_called_for_in_object(layout, object, action.steps, action.change)
  }

  if 0 < end <= layout.fields.size { fillings_are_called_for(layout, object, end - 1) }
}

proof fn part_actions_are_called_for(part: Part, value: Tree, has_room: Bool) {
  require is_contained(part, value, has_room)
  claim every action in actions_in_part(part, value, has_room) {
    is_called_for_in_part(part, value, has_room, action.steps, action.change)
  }

  if is_salvageable(part.schema, value) { actions_are_called_for(part.schema, value) }
}

// A change that's called for holds just what its path leads to.
proof fn path_leads_to_piece(schema: Schema, value: Tree, steps: [Step], change: Change) {
  require is_called_for(schema, value, steps, change)
  claim paths.leads_to(value, steps) == match change {
    :dropped(piece) | :replaced(piece) => some(piece)
    :filled => none
  }

  match schema.shape {
    :simple(_) | :forbidden => {}
    :list(part, _) => if value is :list(items) and steps[0] is :item(index) and steps.size > 1 {
      path_leads_to_piece(part.schema, items[index], steps[1..], change)
    }
    :object(layout) => if steps[0] is :member(name)
        and value.member_named(name) is some(member)
        and steps.size > 1 {
      path_leads_to_piece(layout.part_for(name).schema, member, steps[1..], change)
    }
    :tagged(choice) => if choice.cases.find_where(
      case => is_called_for(case.schema, value, steps, change)
    ) is some(index) {
      path_leads_to_piece(choice.cases[index].schema, value, steps, change)
    }
    :nullable(inner) | :checked(inner, _) => path_leads_to_piece(inner, value, steps, change)
  }
}

// The answer's changes never overlap, since each entry's are under a step of its own.
proof fn actions_are_apart(schema: Schema, value: Tree) {
  claim are_apart(actions_for(schema, value))

  match schema.shape {
    :simple(_) | :forbidden => {}
    :list(part, size) => if value is :list(items) {
      item_actions_are_apart(part, size, items, items.size)
    }
    :object(layout) => if value is :object(members) {
      member_actions_are_apart(layout, members, members.names.size)
      fillings_are_apart(value, layout.fields, layout.fields.size)
    }
    :tagged(choice) => if choice.case_of(value) is some(index) {
      actions_are_apart(choice.cases[index].schema, value)
    }
    :nullable(inner) | :checked(inner, _) => actions_are_apart(inner, value)
  }
}

proof fn item_actions_are_apart(part: Part, size: Limits, items: [Tree], end: Int) {
  claim are_apart(item_actions(part, size, items, end))
  claim every action in item_actions(part, size, items, end) {
    action.steps.first() is some(:item(index)) and index < end
  }

  if not 0 < end <= min(items.size, Size.max_items()) { return }
  item_actions_are_apart(part, size, items, end - 1)
  has_room = has_room_for(part, size, items, end - 1)
  part_actions_are_apart(:item(end - 1), part, items[end - 1], has_room)
}

proof fn member_actions_are_apart(layout: Layout, members: json.Fields, end: Int) {
  require end <= members.names.size
  claim are_apart(member_actions(layout, members, end))
  claim every action in member_actions(layout, members, end) {
    action.steps.first() is some(:member(name)) and any i in 0..end { members.names[i] == name }
  }

  if end <= 0 { return }
  member_actions_are_apart(layout, members, end - 1)
  name = members.names[end - 1]
  has_room = has_room_for(layout.others, layout.size, members.values, end - 1)
  part_actions_are_apart(:member(name), layout.part_for(name), members.values[end - 1], has_room)
}

proof fn fillings_are_apart(object: Tree, fields: [Field], end: Int) {
  require end <= fields.size
  require every j in 0..fields.size {
    every i in 0..j { fields[i].name != fields[j].name }
  }

  claim are_apart(fillings(object, fields, end))
  claim every action in fillings(object, fields, end) {
    action.steps.first() is some(:member(name))
      and object.member_named(name) is none
      and any i in 0..end { fields[i].name == name }
  }

  if end > 0 { fillings_are_apart(object, fields, end - 1) }
}

proof fn part_actions_are_apart(step: Step, part: Part, value: Tree, has_room: Bool) {
  claim are_apart(under(step, actions_in_part(part, value, has_room)))

  actions_are_apart(part.schema, value)
}

// Whether `outer` reports every place that `inner` does, with `prefix` in front.
spec fn passes_on(outer: [Repair], prefix: [Step], inner: [Repair]) -> Bool {
  every repair in inner { is_reported(outer, prefix + repair.path.steps) }
}

// A difference that's reported stays reported as its repair rises, and as others join it.
proof fn stays_reported(
  before: Tree,
  after: Tree,
  inner: [Repair],
  at: [Step],
  outer: [Repair],
  prefix: [Step],
) {
  about differs_only_at(before, after, inner, at), passes_on(outer, prefix, inner)
  claim if passes_on(outer, prefix, inner) and differs_only_at(before, after, inner, at) {
    differs_only_at(before, after, outer, prefix + at)
  }

  if before is :list(items) and after is :list(kept) {
    items_stay_reported(items, items.size, kept, inner, at, outer, prefix)
  }

  if before is :object(members) and passes_on(outer, prefix, inner) {
    prove every i, name in members.names {
      if after.member_named(name) is some(member)
          and differs_only_at(members.values[i], member, inner, at + [:member(name)]) {
        differs_only_at(members.values[i], member, outer, prefix + at + [:member(name)])
      }
    } by {
      if after.member_named(name) is some(found) {
        stays_reported(members.values[i], found, inner, at + [:member(name)], outer, prefix)
      }
    }
  }
}

proof fn items_stay_reported(
  items: [Tree],
  end: Int,
  kept: [Tree],
  inner: [Repair],
  at: [Step],
  outer: [Repair],
  prefix: [Step],
) {
  claim if passes_on(outer, prefix, inner) and items_carry_over(items, end, kept, inner, at) {
    items_carry_over(items, end, kept, outer, prefix + at)
  }

  if not 0 < end <= min(items.size, Size.max_items()) { return }
  items_stay_reported(items, end - 1, kept, inner, at, outer, prefix)
  if kept.last() is some(last) {
    stays_reported(items[end - 1], last, inner, at + [:item(end - 1)], outer, prefix)
    items_stay_reported(items, end - 1, kept[..kept.size - 1], inner, at, outer, prefix)
  }
}

proof fn nothing_to_fill(object: Tree, fields: [Field], end: Int) {
  require every field in fields { is_supplied(field, object) }
  claim fillings(object, fields, end).is_empty()
}

// Settling an object's own members never takes out one that it has to have.
spec fn lack_the_same(a: Tree, b: Tree, fields: [Field]) -> Bool {
  every field in fields { is_supplied(field, a) == is_supplied(field, b) }
}

proof fn same_fillings(a: Tree, b: Tree, fields: [Field], end: Int) {
  require lack_the_same(a, b, fields)
  claim fillings(a, fields, end) == fillings(b, fields, end)
}
