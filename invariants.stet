// What each function and loop of the walk in mending.stet guarantees to the one above it.

part of salvage

spec fn is_right_outcome(schema: Schema, value: Tree, outcome: Outcome) -> Bool {
  (outcome is :intact) == satisfies(schema, value) and match outcome {
    :intact => true
    :failed(_) => not is_salvageable(schema, value)
    :repaired(mended, repairs) => repairs.size > 0 and satisfies(schema, mended)
  }
}

spec fn is_right_for_list(part: Part, size: Limits, items: [Tree], outcome: Outcome) -> Bool {
  (outcome is :intact) == fits_list(part, size, items) and match outcome {
    :intact => true
    :failed(_) => not is_salvageable_list(part, size, items)
    :repaired(mended, repairs) =>
      repairs.size > 0 and mended is :list(kept) and fits_list(part, size, kept)
  }
}

spec fn is_right_for_object(layout: Layout, object: Tree, outcome: Outcome) -> Bool {
  (outcome is :intact) == fits_layout(layout, object) and match outcome {
    :intact => true
    :failed(_) => not is_salvageable_object(layout, object)
    :repaired(mended, repairs) => repairs.size > 0 and fits_layout(layout, mended)
  }
}

spec fn is_right_for_choice(choice: Choice, object: Tree, outcome: Outcome) -> Bool {
  (outcome is :intact) == fits_choice(choice, object) and match outcome {
    :intact => true
    :failed(_) => not is_salvageable_choice(choice, object)
    :repaired(mended, repairs) => repairs.size > 0 and fits_choice(choice, mended)
  }
}

spec fn is_right_fate(part: Part, value: Tree, fate: Fate) -> Bool {
  (fate is :intact) == satisfies(part.schema, value) and match fate {
    :intact => true
    :failed(_) => part.recovery is not :drop and not fills(part, value)
    :changed(replacement, repairs) => repairs.size > 0 and match replacement {
      some(new) => satisfies(part.schema, new)
      none => part.recovery is :drop and not fills(part, value)
    }
  }
}

// The state of `mend_list` after the first `end` items.
spec fn is_list_settled_to(
  end: Int,
  part: Part,
  size: Limits,
  items: [Tree],
  kept: [Tree],
  count: Int,
  repairs: [Repair],
) -> Bool {
  0 <= count <= end <= items.size
    and count <= size.max
    and count == min(usable_count(part, items, end), size.max)
    and repairs.is_empty()
      == (end <= size.max and every i in 0..end { satisfies(part.schema, items[i]) })
    and (every value in kept { satisfies(part.schema, value) })
    and if repairs.is_empty() { count == end and kept.is_empty() } else { count == kept.size }
}

// The state of `mend_object` after the first `end` members.
spec fn is_object_settled_to(
  end: Int,
  layout: Layout,
  object: Tree,
  kept: [(Str, Tree)],
  count: Int,
  repairs: [Repair],
) -> Bool {
  :object(members) = object else return false
  0 <= count <= end <= members.names.size
    and count <= layout.size.max
    and (layout.fields.size > 0
      or count == min(usable_count(layout.others, members.values, end), layout.size.max))
    and repairs.is_empty()
      == (end <= layout.size.max and every i in 0..end {
        satisfies(layout.part_for(members.names[i]).schema, members.values[i])
      })
    and json.have_distinct_names(kept)
    and (every entry in kept { satisfies(layout.part_for(entry.0).schema, entry.1) })
    and (every entry in kept {
      any i in 0..end { members.names[i] == entry.0 }
    })
    and if repairs.is_empty() {
      count == end and kept.is_empty()
    } else {
      count == kept.size
        and (every i in 0..end {
          layout.part_for(members.names[i]).recovery is :drop
            or any entry in kept { entry.0 == members.names[i] }
        })
    }
}

// An invalid object's own members are settled, and only those that it lacks can still fail it.
spec fn is_ready_to_fill(
  layout: Layout,
  object: Tree,
  kept: [(Str, Tree)],
  repairs: [Repair],
) -> Bool {
  object is :object(members)
    and not fits_layout(layout, object)
    and (repairs.size > 0 or members_fit(layout, object))
    and are_members_salvageable(layout, members)
    and kept == remaining_members(layout, members, members.names.size)
    and actions_of(repairs) == member_actions(layout, members, members.names.size)
    and is_filled_to(0, layout, object, kept)
}

// The state of `fill_in` after the first `end` fields.
spec fn is_filled_to(end: Int, layout: Layout, object: Tree, kept: [(Str, Tree)]) -> Bool {
  has_essentials(layout.fields, end, object)
    and (layout.is_record or layout.size.min <= kept.size <= layout.size.max)
    and json.have_distinct_names(kept)
    and (every entry in kept { satisfies(layout.part_for(entry.0).schema, entry.1) })
    and every i, field in layout.fields {
      field.part.recovery is :essential_if_present | :drop
        or (any entry in kept { entry.0 == field.name }) == (i < end or is_supplied(field, object))
    }
}

// Whether an outcome is the one that answers.stet gives.
spec fn is_answer(outcome: Outcome, can_be_salvaged: Bool, left: Tree, actions: [Action]) -> Bool {
  match outcome {
    :intact => can_be_salvaged and actions.is_empty()
    :failed(_) => not can_be_salvaged
    :repaired(mended, repairs) =>
      can_be_salvaged and mended == left and actions_of(repairs) == actions
  }
}

spec fn is_answer_for_part(part: Part, value: Tree, has_room: Bool, fate: Fate) -> Bool {
  match fate {
    :intact => verdict(part, value, has_room) is :keep
      and remains(part.schema, value) == value
      and actions_for(part.schema, value).is_empty()
    :failed(_) => not is_contained(part, value, has_room)
    :changed(replacement, repairs) => actions_of(repairs) == actions_in_part(part, value, has_room)
      and is_contained(part, value, has_room)
      and replacement == remains_in_part(part, value, has_room)
  }
}

spec fn is_list_answered_to(
  end: Int,
  part: Part,
  size: Limits,
  items: [Tree],
  kept: [Tree],
  repairs: [Repair],
) -> Bool {
  0 <= end <= items.size
    and actions_of(repairs) == item_actions(part, size, items, end)
    and (part.recovery is :drop or end <= size.max and every i in 0..end { fills(part, items[i]) })
    and (part.recovery is :drop or usable_count(part, items, end) == end)
    and remaining_items(part, size, items, end)
      == if repairs.is_empty() { items[..end] } else { kept }
}

spec fn is_object_answered_to(
  end: Int,
  layout: Layout,
  members: json.Fields,
  kept: [(Str, Tree)],
  repairs: [Repair],
) -> Bool {
  left = remaining_members(layout, members, end)
  0 <= end <= members.names.size
    and actions_of(repairs) == member_actions(layout, members, end)
    and (layout.fields.size > 0
      or layout.others.recovery is :drop
      or end <= layout.size.max and usable_count(layout.others, members.values, end) == end)
    and (every i in 0..end {
      layout.part_for(members.names[i]).recovery is :drop
        or fills(layout.part_for(members.names[i]), members.values[i])
    })
    and if repairs.is_empty() {
      left.size == end and every i in 0..end {
        left[i].0 == members.names[i] and left[i].1 == members.values[i]
      }
    } else {
      left == kept
    }
}

spec fn has_essentials(fields: [Field], end: Int, object: Tree) -> Bool {
  end <= fields.size and every i in 0..end {
    fields[i].part.recovery is not :essential or is_supplied(fields[i], object)
  }
}

// Whether an entry lets the list or the object around it be kept.
spec fn is_contained(part: Part, value: Tree, has_room: Bool) -> Bool {
  part.recovery is :drop or has_room and fills(part, value)
}
