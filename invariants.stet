// What each function and loop of mending.stet and surveys.stet guarantees to the one above it.

part of salvage

// The actions inside a value, as they're seen from the top of a document that has it at `path`.
spec fn placed_at(path: Location, actions: [Action]) -> [Action] {
  actions.map(action => Action { steps: steps_of(path) + action.steps, change: action.change })
}

// Whether an outcome is the one that answers.stet gives, for a value of which all this is known.
spec fn is_answer(
  outcome: Outcome,
  needs_no_repair: Bool,
  can_be_salvaged: Bool,
  left: Tree,
  actions: [Action],
) -> Bool {
  (outcome is :intact) == needs_no_repair and match outcome {
    :intact => can_be_salvaged and actions.is_empty()
    :failed(_) => not can_be_salvaged
    :repaired(mended, repairs) =>
      can_be_salvaged and mended == left and repairs.size > 0 and actions_of(repairs) == actions
  }
}

spec fn is_right_outcome(
  schema: Schema,
  value: Tree,
  path: Location,
  outcome: Outcome,
  rulings: Rulings,
) -> Bool {
  is_answer(
    outcome,
    is_intact(schema, value, rulings),
    is_salvageable_given(schema, value, rulings),
    remains_given(schema, value, rulings),
    placed_at(path, actions_given(schema, value, rulings)),
  ) and if outcome is :repaired(mended, _) { satisfies(schema, mended) }
}

spec fn is_right_for_list(
  part: Part,
  size: Limits,
  items: [Tree],
  path: Location,
  outcome: Outcome,
  rulings: Rulings,
) -> Bool {
  is_answer(
    outcome,
    fits_list(part, size, items) and are_items_spared(part, items, rulings),
    is_salvageable_list(part, size, items, rulings),
    remaining_list(part, size, items, rulings),
    placed_at(path, item_actions(part, size, items, items.size, rulings)),
  ) and if outcome is :repaired(mended, _) { mended is :list(kept) and fits_list(part, size, kept) }
}

spec fn is_right_for_object(
  layout: Layout,
  object: Tree,
  path: Location,
  outcome: Outcome,
  rulings: Rulings,
) -> Bool {
  is_answer(
    outcome,
    fits_layout(layout, object) and are_members_spared(layout, object, rulings),
    is_salvageable_object(layout, object, rulings),
    remaining_object(layout, object, rulings),
    placed_at(path, object_actions(layout, object, rulings)),
  ) and if outcome is :repaired(mended, _) { fits_layout(layout, mended) }
}

spec fn is_right_for_choice(
  choice: Choice,
  object: Tree,
  path: Location,
  outcome: Outcome,
  rulings: Rulings,
) -> Bool {
  is_answer(
    outcome,
    fits_choice(choice, object) and is_case_spared(choice, object, rulings),
    is_salvageable_choice(choice, object, rulings),
    remaining_choice(choice, object, rulings),
    placed_at(path, choice_actions(choice, object, rulings)),
  ) and if outcome is :repaired(mended, _) { fits_choice(choice, mended) }
}

spec fn is_right_for_rule(
  inner: Schema,
  rule: Rule,
  value: Tree,
  path: Location,
  outcome: Outcome,
  rulings: Rulings,
) -> Bool {
  inside = under_rule(rule, inner, value, rulings)
  left = remains_given(inner, value, inside)
  is_answer(
    outcome,
    is_intact(inner, value, rulings) and rule.holds(value),
    is_salvageable_given(inner, value, inside) and rule.holds(left),
    left,
    placed_at(path, actions_given(inner, value, inside)),
  ) and if outcome is :repaired(mended, _) { satisfies(inner, mended) }
}

spec fn is_right_fate(
  part: Part,
  value: Tree,
  path: Location,
  has_room: Bool,
  fate: Fate,
  rulings: Rulings,
) -> Bool {
  (fate is :intact) == (has_room and is_intact_in_part(part, value, rulings)) and match fate {
    :intact => verdict(part, value, has_room, rulings) is :keep
      and remains_given(part.schema, value, rulings) == value
      and actions_given(part.schema, value, rulings).is_empty()
    :failed(_) => not is_contained(part, value, has_room, rulings)
    :changed(replacement, repairs) => is_contained(part, value, has_room, rulings)
      and replacement == remains_in_part(part, value, has_room, rulings)
      and repairs.size > 0
      and actions_of(repairs) == placed_at(path, actions_in_part(part, value, has_room, rulings))
      and if replacement is some(new) { satisfies(part.schema, new) }
  }
}

// Whether an entry lets the list or the object around it be kept.
spec fn is_contained(part: Part, value: Tree, has_room: Bool, rulings: Rulings) -> Bool {
  part.recovery is :drop or has_room and fills(part, value, rulings)
}

// The state of `mend_list` after the first `end` items.
spec fn is_list_settled_to(
  end: Int,
  part: Part,
  size: Limits,
  items: [Tree],
  path: Location,
  kept: [Tree],
  count: Int,
  repairs: [Repair],
  rulings: Rulings,
) -> Bool {
  left = remaining_items(part, size, items, end, rulings)
  0 <= count <= end <= items.size
    and count == min(usable_items(part, items, end, rulings), size.max)
    and (part.recovery is :drop
      or count == end and every i in 0..end { fills(part, items[i], in_item(rulings, i)) })
    and actions_of(repairs) == placed_at(path, item_actions(part, size, items, end, rulings))
    and repairs.is_empty()
      == (end <= size.max
        and every i in 0..end { is_intact_in_part(part, items[i], in_item(rulings, i)) })
    and (every value in kept { satisfies(part.schema, value) })
    and if repairs.is_empty() {
      count == end and kept.is_empty() and left == items[..end]
    } else {
      count == kept.size and left == kept
    }
}

// The state of `mend_object` after the first `end` members.
spec fn is_object_settled_to(
  end: Int,
  layout: Layout,
  members: json.Fields,
  path: Location,
  kept: [(Str, Tree)],
  count: Int,
  repairs: [Repair],
  rulings: Rulings,
) -> Bool {
  left = remaining_members(layout, members, end, rulings)
  0 <= count <= end <= members.names.size
    and (layout.is_record
      or count == min(usable_members(layout.others, members, end, rulings), layout.size.max)
        and (layout.others.recovery is :drop or count == end))
    and (every i in 0..end {
      layout.part_for(members.names[i]).recovery is :drop
        or fills(
          layout.part_for(members.names[i]),
          members.values[i],
          rulings.member(members.names[i]),
        )
    })
    and actions_of(repairs) == placed_at(path, member_actions(layout, members, end, rulings))
    and repairs.is_empty()
      == (end <= layout.size.max and every i in 0..end {
        is_intact_in_part(
          layout.part_for(members.names[i]),
          members.values[i],
          rulings.member(members.names[i]),
        )
      })
    and are_valid_members(layout, kept)
    and (every entry in kept {
      any i in 0..end { members.names[i] == entry.0 }
    })
    and if repairs.is_empty() {
      count == end and kept.is_empty() and left.size == end and every i in 0..end {
        left[i].0 == members.names[i] and left[i].1 == members.values[i]
      }
    } else {
      count == kept.size and left == kept and every i in 0..end {
        layout.part_for(members.names[i]).recovery is :drop or has_name(kept, members.names[i])
      }
    }
}

// An invalid object's own members are settled, and only those that it lacks can still fail it.
spec fn is_ready_to_fill(
  layout: Layout,
  object: Tree,
  path: Location,
  kept: [(Str, Tree)],
  repairs: [Repair],
  rulings: Rulings,
) -> Bool {
  object is :object(members)
    and not (fits_layout(layout, object) and are_members_spared(layout, object, rulings))
    and are_members_salvageable(layout, members, rulings)
    and is_filled_to(0, layout, object, path, kept, repairs, rulings)
}

// The state of `fill_in` after the first `end` fields.
spec fn is_filled_to(
  end: Int,
  layout: Layout,
  object: Tree,
  path: Location,
  kept: [(Str, Tree)],
  repairs: [Repair],
  rulings: Rulings,
) -> Bool {
  :object(members) = object else return false
  fields = layout.fields
  end <= fields.size
    and kept
      == remaining_members(layout, members, members.names.size, rulings)
        + fallbacks(object, fields, end)
    and actions_of(repairs) == placed_at(
      path,
      member_actions(layout, members, members.names.size, rulings) + fillings(object, fields, end),
    )
    and (every i in 0..end {
      fields[i].part.recovery is not :essential or is_supplied(fields[i], object)
    })
    and (repairs.size > 0
      or members_fit(layout, object)
        and are_members_spared(layout, object, rulings)
        and every i in 0..end { is_supplied(fields[i], object) })
    and (layout.is_record or layout.size.min <= kept.size <= layout.size.max)
    and are_valid_members(layout, kept)
    and every i, field in fields {
      field.part.recovery is :essential_if_present | :drop
        or has_name(kept, field.name) == (i < end or is_supplied(field, object))
    }
}

spec fn are_valid_members(layout: Layout, kept: [(Str, Tree)]) -> Bool {
  json.have_distinct_names(kept)
    and every entry in kept { satisfies(layout.part_for(entry.0).schema, entry.1) }
}

spec fn has_name(kept: [(Str, Tree)], name: Str) -> Bool {
  any entry in kept { entry.0 == name }
}

// How many schemas a walk passes through before it looks inside a value.
spec fn wrapper_count(schema: Schema, value: Tree) -> Int {
  claim result >= 0

  match schema.shape {
    :tagged(choice) if choice.find_case(value) is some(index) =>
      1 + wrapper_count(choice.cases[index].schema, value)
    :nullable(inner) | :checked(inner, _) | :scoped(inner, _) => 1 + wrapper_count(inner, value)
    else => 0
  }
}

// What a survey has found so far.
spec fn findings(survey: Survey) -> Links {
  Links { unscoped: mentions_of(survey.unmatched), are_scopes_matched: survey.is_clean() }
}

spec fn mentions_of(sightings: [Sighting]) -> [Mention] {
  sightings.map(sighting => sighting.mention)
}

spec fn first_id_of(kind: Text, sightings: [Sighting]) -> Id? {
  last = sightings.last() else return none
  Mention { role, label } = last.mention
  first_id_of(kind, sightings[..sightings.size - 1])
    else if role is :id and label.kind == kind { some(label.id) } else { none }
}

// Until there are followers, a survey only finds strays if it finds a dangling reference.
spec fn has_no_followers(survey: Survey) -> Bool {
  are_no_followers(survey.unmatched)
    and (survey.strays.is_empty() or not survey.dangling.is_empty())
}

spec fn are_no_followers(sightings: [Sighting]) -> Bool {
  every sighting in sightings { sighting.mobility is not :follower(_) }
}

spec fn adds_no_followers(origin: Origin, before: Survey, after: Survey) -> Bool {
  if origin.moves.is_empty() and has_no_followers(before) { has_no_followers(after) } else { true }
}
