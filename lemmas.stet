// The walk is proved to give the answer in answers.stet. These inductions show that the answer
// keeps the promises in promises.stet.

part of salvage

// The answer only has changes that are called for.
proof fn actions_are_called_for(schema: Schema, value: Tree, rulings: Rulings) {
  require is_salvageable_given(schema, value, rulings)
  claim every action in actions_given(schema, value, rulings) {
    is_called_for_given(schema, value, action.steps, action.change, rulings)
  }

  if is_intact(schema, value, rulings) { return }
  match schema.shape {
    :simple(_) | :marked(_, _) | :forbidden => {}
    :list(part, size) => if value is :list(items) {
      item_actions_are_called_for(part, size, items, items.size, rulings)
    }
    :object(layout) => if value is :object(members) {
      member_actions_are_called_for(layout, value, members.names.size, rulings)
      fillings_are_called_for(layout, value, layout.fields.size, rulings)
    }
    :tagged(choice) => if choice.case_of(value) is some(index) {
      actions_are_called_for(choice.cases[index].schema, value, rulings)
    }
    :nullable(inner) | :scoped(inner, _) => actions_are_called_for(inner, value, rulings)
    :checked(inner, rule) =>
      actions_are_called_for(inner, value, under_rule(rule, inner, value, rulings))
  }
}

proof fn item_actions_are_called_for(
  part: Part,
  size: Limits,
  items: [Tree],
  end: Int,
  rulings: Rulings,
) {
  require is_salvageable_list(part, size, items, rulings)
  claim every action in item_actions(part, size, items, end, rulings) {
    is_called_for_in_list(part, size, items, action.steps, action.change, rulings)
  }

  if not 0 < end <= min(items.size, Size.max_items()) { return }
  item_actions_are_called_for(part, size, items, end - 1, rulings)
  part_actions_are_called_for(
    part,
    items[end - 1],
    has_room_for_item(part, size, items, end - 1, rulings),
    in_item(rulings, end - 1),
  )
}

proof fn member_actions_are_called_for(layout: Layout, object: Tree, end: Int, rulings: Rulings) {
  require is_salvageable_object(layout, object, rulings)
  claim if object is :object(members) {
    every action in member_actions(layout, members, end, rulings) {
      is_called_for_in_object(layout, object, action.steps, action.change, rulings)
    }
  }

  if object is :object(members) and 0 < end <= members.names.size {
    member_actions_are_called_for(layout, object, end - 1, rulings)
    has_room = has_room_for_member(layout, members, end - 1, rulings)
    part_actions_are_called_for(
      layout.part_for(members.names[end - 1]),
      members.values[end - 1],
      has_room,
      rulings.member(members.names[end - 1]),
    )
  }
}

proof fn fillings_are_called_for(layout: Layout, object: Tree, end: Int, rulings: Rulings) {
  require object is :object(_)
  claim every action in fillings(object, layout.fields, end) {
    is_called_for_in_object(layout, object, action.steps, action.change, rulings)
  }

  if 0 < end <= layout.fields.size { fillings_are_called_for(layout, object, end - 1, rulings) }
}

proof fn part_actions_are_called_for(part: Part, value: Tree, has_room: Bool, rulings: Rulings) {
  require is_contained(part, value, has_room, rulings)
  claim every action in actions_in_part(part, value, has_room, rulings) {
    is_called_for_in_part(part, value, has_room, action.steps, action.change, rulings)
  }

  if is_salvageable_given(part.schema, value, rulings) {
    actions_are_called_for(part.schema, value, rulings)
  }
}

// A change that's called for holds just what its path leads to.
proof fn path_leads_to_piece(
  schema: Schema,
  value: Tree,
  steps: [Step],
  change: Change,
  rulings: Rulings,
) {
  require is_called_for_given(schema, value, steps, change, rulings)
  claim paths.leads_to(value, steps) == match change {
    :dropped(piece) | :replaced(piece) => some(piece)
    :filled => none
  }

  if steps.is_empty() { return }
  match schema.shape {
    :simple(_) | :marked(_, _) | :forbidden => {}
    :list(part, _) => if value is :list(items) and steps[0] is :item(index) and steps.size > 1 {
      path_leads_to_piece(part.schema, items[index], steps[1..], change, in_item(rulings, index))
    }
    :object(layout) => if steps[0] is :member(name)
        and value.member_named(name) is some(member)
        and steps.size > 1 {
      path_leads_to_piece(
        layout.part_for(name).schema,
        member,
        steps[1..],
        change,
        rulings.member(name),
      )
    }
    :tagged(choice) => if choice.cases.find_where(
      case => is_called_for_given(case.schema, value, steps, change, rulings)
    ) is some(index) {
      path_leads_to_piece(choice.cases[index].schema, value, steps, change, rulings)
    }
    :nullable(inner) | :scoped(inner, _) =>
      path_leads_to_piece(inner, value, steps, change, rulings)
    :checked(inner, rule) =>
      path_leads_to_piece(inner, value, steps, change, under_rule(rule, inner, value, rulings))
  }
}

// The answer's changes never overlap, since each entry's are under a step of its own.
proof fn actions_are_apart(schema: Schema, value: Tree, rulings: Rulings) {
  claim are_apart(actions_given(schema, value, rulings))

  match schema.shape {
    :simple(_) | :marked(_, _) | :forbidden => {}
    :list(part, size) => if value is :list(items) {
      item_actions_are_apart(part, size, items, items.size, rulings)
    }
    :object(layout) => if value is :object(members) {
      member_actions_are_apart(layout, members, members.names.size, rulings)
      fillings_are_apart(value, layout.fields, layout.fields.size)
    }
    :tagged(choice) => if choice.case_of(value) is some(index) {
      actions_are_apart(choice.cases[index].schema, value, rulings)
    }
    :nullable(inner) | :scoped(inner, _) => actions_are_apart(inner, value, rulings)
    :checked(inner, rule) =>
      actions_are_apart(inner, value, under_rule(rule, inner, value, rulings))
  }
}

proof fn item_actions_are_apart(
  part: Part,
  size: Limits,
  items: [Tree],
  end: Int,
  rulings: Rulings,
) {
  claim are_apart(item_actions(part, size, items, end, rulings))
  claim every action in item_actions(part, size, items, end, rulings) {
    action.steps.first() is some(:item(index)) and index < end
  }

  if not 0 < end <= min(items.size, Size.max_items()) { return }
  item_actions_are_apart(part, size, items, end - 1, rulings)
  has_room = has_room_for_item(part, size, items, end - 1, rulings)
  part_actions_are_apart(:item(end - 1), part, items[end - 1], has_room, in_item(rulings, end - 1))
}

proof fn member_actions_are_apart(
  layout: Layout,
  members: json.Fields,
  end: Int,
  rulings: Rulings,
) {
  require end <= members.names.size
  claim are_apart(member_actions(layout, members, end, rulings))
  claim every action in member_actions(layout, members, end, rulings) {
    action.steps.first() is some(:member(name)) and any i in 0..end { members.names[i] == name }
  }

  if end <= 0 { return }
  member_actions_are_apart(layout, members, end - 1, rulings)
  name = members.names[end - 1]
  has_room = has_room_for_member(layout, members, end - 1, rulings)
  part_actions_are_apart(
    :member(name),
    layout.part_for(name),
    members.values[end - 1],
    has_room,
    rulings.member(name),
  )
}

proof fn fillings_are_apart(object: Tree, fields: [Field], end: Int) {
  require end <= fields.size
  require every j in 0..fields.size {
    every i in 0..j { fields[i].name != fields[j].name }
  }

  claim are_apart(fillings(object, fields, end))
  claim every action in fillings(object, fields, end) {
    action.steps.first() is some(:member(name))
      and object.member_named(name) is none
      and any i in 0..end { fields[i].name == name }
  }

  if end > 0 { fillings_are_apart(object, fields, end - 1) }
}

proof fn part_actions_are_apart(
  step: Step,
  part: Part,
  value: Tree,
  has_room: Bool,
  rulings: Rulings,
) {
  claim are_apart(under(step, actions_in_part(part, value, has_room, rulings)))

  actions_are_apart(part.schema, value, rulings)
}

// The answer's changes are just the differences between a value and what's left of it.
proof fn actions_are_carried_out(schema: Schema, value: Tree, rulings: Rulings) {
  require is_salvageable_given(schema, value, rulings)
  claim is_carried_out(
    actions_given(schema, value, rulings),
    value,
    remains_given(schema, value, rulings),
  )

  if is_intact(schema, value, rulings) { return }
  actions_are_called_for(schema, value, rulings)
  match schema.shape {
    :simple(_) | :marked(_, _) | :forbidden => {}
    :list(part, size) => if value is :list(items) {
      item_actions_are_carried_out(part, size, items, items.size, rulings)
    }
    :object(layout) => if value is :object(members) {
      left = remaining_object(layout, value, rulings)
      actions = object_actions(layout, value, rulings)
      prove every i, name in members.names {
        is_carried_out(below(:member(name), actions), members.values[i], left.member_named(name))
      } by {
        follow_name(layout, value, name, rulings)
        has_room = has_room_for_member(layout, members, i, rulings)
        part_actions_are_carried_out(
          layout.part_for(name),
          members.values[i],
          has_room,
          rulings.member(name),
        )
      }

      prove every name: Text {
        if value.member_named(name) is none { is_added_as_told(actions, name, left) }
      } by {
        follow_name(layout, value, name, rulings)
      }
    }
    :tagged(choice) => if choice.case_of(value) is some(index) {
      actions_are_carried_out(choice.cases[index].schema, value, rulings)
    }
    :nullable(inner) | :scoped(inner, _) => actions_are_carried_out(inner, value, rulings)
    :checked(inner, rule) =>
      actions_are_carried_out(inner, value, under_rule(rule, inner, value, rulings))
  }
}

proof fn part_actions_are_carried_out(part: Part, value: Tree, has_room: Bool, rulings: Rulings) {
  claim is_carried_out(
    actions_in_part(part, value, has_room, rulings),
    value,
    remains_in_part(part, value, has_room, rulings),
  )

  if is_salvageable_given(part.schema, value, rulings) {
    actions_are_carried_out(part.schema, value, rulings)
  }
}

proof fn item_actions_are_carried_out(
  part: Part,
  size: Limits,
  items: [Tree],
  end: Int,
  rulings: Rulings,
) {
  require end <= items.size <= Size.max_items()
  claim items_carry_over(
    item_actions(part, size, items, items.size, rulings),
    items,
    end,
    remaining_items(part, size, items, end, rulings),
  )

  if end <= 0 { return }
  item_actions_are_carried_out(part, size, items, end - 1, rulings)
  below_item(part, size, items, items.size, end - 1, rulings)
  part_actions_are_carried_out(
    part,
    items[end - 1],
    has_room_for_item(part, size, items, end - 1, rulings),
    in_item(rulings, end - 1),
  )
}

// What the answer for an object says about one name.
proof fn follow_name(layout: Layout, object: Tree, name: Text, rulings: Rulings) {
  require is_salvageable_object(layout, object, rulings)
  claim if object is :object(members) {
    every i, own in members.names {
      if own == name {
        has_room = has_room_for_member(layout, members, i, rulings)
        below(:member(name), object_actions(layout, object, rulings)) == actions_in_part(
          layout.part_for(name),
          members.values[i],
          has_room,
          rulings.member(name),
        )
          and remaining_object(layout, object, rulings).member_named(name) == remains_in_part(
            layout.part_for(name),
            members.values[i],
            has_room,
            rulings.member(name),
          )
      }
    }
  }

  claim if object.member_named(name) is none {
    is_added_as_told(
      object_actions(layout, object, rulings),
      name,
      remaining_object(layout, object, rulings),
    )
  }

  :object(members) = object else return
  end = members.names.size
  follow_name_in_members(layout, members, end, name, rulings)
  kept = remaining_members(layout, members, end, rulings)
  earlier = member_actions(layout, members, end, rulings)
  follow_name_in_fields(layout, object, kept, earlier, layout.fields.size, name)
}

proof fn follow_name_in_members(
  layout: Layout,
  members: json.Fields,
  end: Int,
  name: Text,
  rulings: Rulings,
) {
  require end <= members.names.size
  claim every i in 0..end {
    if members.names[i] == name {
      has_room = has_room_for_member(layout, members, i, rulings)
      below(:member(name), member_actions(layout, members, end, rulings)) == actions_in_part(
        layout.part_for(name),
        members.values[i],
        has_room,
        rulings.member(name),
      )
        and json.last_value_of(remaining_members(layout, members, end, rulings), name)
          == remains_in_part(
            layout.part_for(name),
            members.values[i],
            has_room,
            rulings.member(name),
          )
    }
  }

  claim if every i in 0..end { members.names[i] != name } {
    below(:member(name), member_actions(layout, members, end, rulings)).is_empty()
      and json.last_value_of(remaining_members(layout, members, end, rulings), name) is none
  }

  if end <= 0 { return }
  follow_name_in_members(layout, members, end - 1, name, rulings)
  last = members.names[end - 1]
  has_room = has_room_for_member(layout, members, end - 1, rulings)
  own = actions_in_part(
    layout.part_for(last),
    members.values[end - 1],
    has_room,
    rulings.member(last),
  )
  below_entry(:member(name), member_actions(layout, members, end - 1, rulings), :member(last), own)
}

proof fn follow_name_in_fields(
  layout: Layout,
  object: Tree,
  kept: [(Str, Tree)],
  earlier: [Action],
  end: Int,
  name: Text,
) {
  require end <= layout.fields.size
  claim {
    told = below(:member(name), earlier + fillings(object, layout.fields, end))
    member = json.last_value_of(kept + fallbacks(object, layout.fields, end), name)
    if object.member_named(name) is none and any i in 0..end {
      layout.fields[i].name == name and layout.fields[i].part.recovery is :fall_back(_)
    } {
      told == below(:member(name), earlier) + [Action { steps: [], change: :filled }]
        and member is not none
    } else {
      told == below(:member(name), earlier) and member == json.last_value_of(kept, name)
    }
  }

  if end <= 0 { return }
  follow_name_in_fields(layout, object, kept, earlier, end - 1, name)
}

proof fn below_item(
  part: Part,
  size: Limits,
  items: [Tree],
  end: Int,
  index: Size,
  rulings: Rulings,
) {
  require end <= items.size <= Size.max_items()
  claim below(:item(index), item_actions(part, size, items, end, rulings))
    == if index < end {
      actions_in_part(
        part,
        items[index],
        has_room_for_item(part, size, items, index, rulings),
        in_item(rulings, index),
      )
    } else {
      []
    }

  if end <= 0 { return }
  below_item(part, size, items, end - 1, index, rulings)
  last = actions_in_part(
    part,
    items[end - 1],
    has_room_for_item(part, size, items, end - 1, rulings),
    in_item(rulings, end - 1),
  )
  below_entry(:item(index), item_actions(part, size, items, end - 1, rulings), :item(end - 1), last)
}

// Adding one entry's actions changes what's below that entry, and no other.
proof fn below_entry(step: Step, earlier: [Action], entry: Step, own: [Action]) {
  claim below(step, earlier + under(entry, own))
    == below(step, earlier) + if step == entry { own } else { [] }

  if own.size > 0 {
    below_entry(step, earlier, entry, own[..own.size - 1])
    all = earlier + under(entry, own)
    prove all[..all.size - 1] == earlier + under(entry, own[..own.size - 1])
  }
}

// Moves don't change what's ruled out.
proof fn moves_spare_nothing(schema: Schema, value: Tree, rulings: Rulings) {
  claim is_spared(schema, value, rulings.without_moves()) == is_spared(schema, value, rulings)
  claim is_spared(schema, value, rulings.without_optional_moves())
    == is_spared(schema, value, rulings)
}

// An object that lacks nothing has nothing added.
proof fn nothing_to_fill(object: Tree, fields: [Field], end: Int) {
  require every field in fields { is_supplied(field, object) }
  claim fillings(object, fields, end).is_empty() and fallbacks(object, fields, end).is_empty()
}

// Choosing sightings by their kind chooses the same mentions.
proof fn filters_agree(sightings: [Sighting], kind: Str) {
  claim mentions_of(sightings.filter(sighting => sighting.mention.label.kind == kind))
    == mentions_of(sightings).filter(mention => mention.label.kind == kind)
  claim mentions_of(sightings.filter(sighting => sighting.mention.label.kind != kind))
    == mentions_of(sightings).filter(mention => mention.label.kind != kind)
}
