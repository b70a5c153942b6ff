// The walk over a document. Each value is judged after everything inside it has been settled.

part of salvage

// What became of a value. A failure carries no repairs, since whoever contains it hands back the
// whole value as it originally was.
type Outcome = intact | repaired(Tree, List<Repair>) | failed(Problem)

// What became of a value once its part's recovery was applied. A dropped one has no replacement.
type Fate = intact | changed(replacement: Tree?, List<Repair>) | failed(Problem)

// allow(deep-input): it goes no deeper than the schema does, however deep the document is.
fn mend(schema: Schema, value: Tree) -> Outcome {
  claim terminates
  claim (result is :intact) == satisfies(schema, value)
  claim if result is :failed(_) { not is_salvageable(schema, value) }
  claim if result is :repaired(mended, repairs) { satisfies(schema, mended) and repairs.size > 0 }
  claim if result is :repaired(_, repairs) {
    every repair in repairs {
      is_called_for(schema, value, repair.path.steps, repair.change)
    }
  }

  claim if result is :repaired(mended, repairs) { differs_only_at(value, mended, repairs, []) }

  match schema.shape {
    :simple(kind) => if kind.accepts(value) { :intact } else { mismatch(kind.description()) }
    :forbidden => :failed(Problem { reason: :unknown_member })
    :list(item, size) => {
      :list(items) = value else return mismatch("a list")
      mend_list(item, size, items)
    }
    :object(layout) => mend_object(layout, value)
    :tagged(choice) => mend_tagged(choice, value)
    :nullable(inner) => if value is :null { :intact } else { mend(inner, value) }
    :checked(inner, rule) => apply_rule(rule, value, mend(inner, value))
  }
}

// Tests a rule on what's left of `original`, since a repair can break a rule or restore it.
fn apply_rule(rule: Rule, original: Tree, take outcome: Outcome) -> Outcome {
  match outcome {
    :intact if not rule.holds(original) => failure_after([], :broken_rule(rule.description))
    :repaired(mended, repairs) if not rule.holds(mended) =>
      failure_after(repairs, :broken_rule(rule.description))
    :intact | :repaired(_, _) | :failed(_) => outcome
  }
}

// Mends a value, and contains its failure if the part allows that.
fn settle(part: Part, value: Tree) -> Fate {
  claim (result is :intact) == satisfies(part.schema, value)
  claim if result is :failed(_) | :changed(none, _) { not fills(part, value) }
  claim if result is :failed(_) { part.recovery is not :drop }
  claim if result is :changed(replacement, repairs) {
    repairs.size > 0
      and if replacement is some(new) {
        satisfies(part.schema, new)
      } else {
        part.recovery is :drop
      }
  }

  claim if result is :changed(replacement, repairs) {
    if replacement is some(new) {
      differs_only_at(value, new, repairs, [])
    } else {
      is_reported(repairs, [])
    }
  }

  claim if result is :changed(_, repairs) {
    every repair in repairs {
      is_called_for_in_part(part, value, false, repair.path.steps, repair.change)
    }
  }

  match take mend(part.schema, value) {
    :intact => :intact
    :repaired(mended, repairs) => :changed(mended, repairs)
    :failed(problem) => match part.recovery {
      :essential | :essential_if_present => :failed(problem)
      :drop => :changed(none, [Repair { change: :dropped(value), problem }])
      :fall_back(fallback) => :changed(fallback, [Repair { change: :replaced(value), problem }])
    }
  }
}

// Settles an entry that there's no room for. A fallback is no help, since it would take room too.
fn turn_away(part: Part, value: Tree, size: Limits) -> Fate {
  problem = Problem { reason: :over_limit(size.max) }
  if part.recovery is not :drop { return :failed(problem) }
  :changed(none, [Repair { change: :dropped(value), problem }])
}

fn mend_list(part: Part, size: Limits, items: [Tree]) -> Outcome {
  claim (result is :intact) == fits_list(part, size, items)
  claim if result is :failed(_) { not is_salvageable_list(part, size, items) }
  claim if result is :repaired(mended, repairs) {
    mended is :list(left) and fits_list(part, size, left) and repairs.size > 0
  }

  claim if result is :repaired(mended, repairs) {
    mended is :list(left) and items_carry_over(items, items.size, left, repairs, [])
  }

  claim if result is :repaired(_, repairs) {
    every repair in repairs {
      is_called_for_in_list(part, size, items, repair.path.steps, repair.change)
    }
  }

  // Nothing is copied into `kept` until the first repair, so a valid list is only read.
  var kept = List<Tree>(), repairs = List<Repair>(), count: Size = 0
  for index, item in items {
    invariant count <= size.max and count <= index
    invariant items_carry_over(
      items,
      index,
      if repairs.is_empty() { items[..index] } else { kept[..] },
      repairs,
      [],
    )
    invariant every repair in repairs {
      is_called_for_in_list(part, size, items, repair.path.steps, repair.change)
    }

    invariant count == size.max or count >= usable_count(part, items, index)
    invariant repairs.is_empty()
      == (index <= size.max and every i in 0..index { satisfies(part.schema, items[i]) })
    invariant if repairs.is_empty() {
      count == index and kept.is_empty()
    } else {
      count == kept.size
    }

    invariant every value in kept { satisfies(part.schema, value) }

    spec so_far = if repairs.is_empty() { items[..index] } else { kept[..] }
    fate = if count < size.max { settle(part, item) } else { turn_away(part, item, size) }
    match take fate {
      :intact => {
        if not repairs.is_empty() { kept.push(item) }
        count += 1
      }
      :changed(replacement, inner) => {
        if repairs.is_empty() { kept.extend(items[..index]) }
        if take replacement is some(value) { kept.push(value) }
        count = kept.size
        spec earlier = repairs
        add_inside(edit repairs, inner, :item(index))
        proof items_stay_reported(items, index, so_far, earlier, [], repairs, [])
      }
      :failed(problem) => return :failed(problem.inside(:item(index)))
    }
  }

  if count < size.min { return failure_after(repairs, :too_few(count, size.min)) }
  if repairs.is_empty() { :intact } else { :repaired(:list(kept), repairs) }
}

fn mend_object(layout: Layout, object: Tree) -> Outcome {
  claim (result is :intact) == fits_layout(layout, object)
  claim if result is :failed(_) { not is_salvageable_object(layout, object) }
  claim if result is :repaired(mended, repairs) { fits_layout(layout, mended) and repairs.size > 0 }
  claim if result is :repaired(_, repairs) {
    every repair in repairs {
      is_called_for_in_object(layout, object, repair.path.steps, repair.change)
    }
  }

  claim if result is :repaired(mended, repairs) { differs_only_at(object, mended, repairs, []) }

  :object(members) = object else return mismatch("an object")

  // As in a list, nothing is copied into `kept` until the first repair.
  var kept = List<(Str, Tree)>(), repairs = List<Repair>(), count: Size = 0
  for index, name in members.names {
    invariant count <= layout.size.max and count <= index
    invariant repairs.is_empty() or every i in 0..index {
      is_reported(repairs, [:member(members.names[i])]) or any entry in kept {
        entry.0 == members.names[i]
          and differs_only_at(members.values[i], entry.1, repairs, [:member(members.names[i])])
      }
    }

    invariant every repair in repairs {
      is_called_for_in_object(layout, object, repair.path.steps, repair.change)
    }

    invariant layout.fields.size > 0
      or count == layout.size.max
      or count >= usable_count(layout.others, members.values, index)
    invariant repairs.is_empty()
      == (index <= layout.size.max and every i in 0..index {
        satisfies(layout.part_for(members.names[i]).schema, members.values[i])
      })

    invariant if repairs.is_empty() {
      count == index and kept.is_empty()
    } else {
      count == kept.size
    }

    invariant every entry in kept { satisfies(layout.part_for(entry.0).schema, entry.1) }
    invariant every entry in kept {
      any i in 0..index { members.names[i] == entry.0 }
    }

    invariant json.have_distinct_names(kept)
    invariant repairs.is_empty() or every i in 0..index {
      layout.part_for(members.names[i]).recovery is :drop
        or any entry in kept { entry.0 == members.names[i] }
    }

    part = layout.part_for(name)
    member = members.values[index]
    fate = if count < layout.size.max {
      settle(part, member)
    } else {
      turn_away(part, member, layout.size)
    }

    match take fate {
      :intact => {
        if not repairs.is_empty() { kept.push((name, member)) }
        count += 1
      }
      :changed(replacement, inner) => {
        if repairs.is_empty() { kept = first_members(members, index) }
        if take replacement is some(value) { kept.push((name, value)) }
        count = kept.size
        add_inside(edit repairs, inner, :member(name))
      }
      :failed(problem) => return :failed(problem.inside(:member(name)))
    }
  }

  if count < layout.size.min {
    return failure_after(repairs, :too_few(count, layout.size.min))
  }

  if not repairs.is_empty() { return fill_in(layout, json.from_members(kept), repairs) }
  if layout.fields.any(field => lacks(object, field)) { return fill_in(layout, object, []) }
  :intact
}

// Finishes an object whose own members are settled, by adding the ones that it lacks.
fn fill_in(layout: Layout, take object: Tree, take repairs: List<Repair>) -> Outcome {
  proved require members_fit(layout, object)
  claim result is not :intact
  claim if result is :repaired(_, all_repairs) {
    every repair in all_repairs {
      (any earlier in old repairs { identical(repair, earlier) })
        or is_filling(layout, old object, repair)
    }
  }

  claim if result is :repaired(mended, all_repairs) {
    passes_on(all_repairs, [], old repairs) and only_adds(old object, mended, all_repairs)
  }

  claim if result is :failed(_) {
    any field in layout.fields {
      field.part.recovery is :essential and not is_supplied(field, old object)
    }
  }

  claim if result is :repaired(mended, all_repairs) {
    fits_layout(layout, mended)
      and (all_repairs.size > 0 or fits_layout(layout, old object))
      and all_repairs.size >= (old repairs).size
  }

  for index, field in layout.fields {
    invariant members_fit(layout, object)
    invariant passes_on(repairs, [], old repairs) and only_adds(old object, object, repairs)

    invariant every i in 0..index { is_supplied(layout.fields[i], object) }

    if not lacks(object, field) { continue }
    :fall_back(fallback) = field.part.recovery else return missing_member(field.name)
    _ = object.put(field.name, fallback)
    repair = Repair { change: :filled, problem: Problem { reason: :missing } }
    repairs.push(repair.inside(:member(field.name)))
  }

  :repaired(object, repairs)
}

fn lacks(object: Tree, field: Field) -> Bool {
  claim result == not is_supplied(field, object)

  match field.part.recovery {
    :essential | :fall_back(_) => object.get(field.name) is none
    :essential_if_present | :drop => false
  }
}

// The tag is never guessed, since the other members could mean something else in another case.
fn mend_tagged(choice: Choice, object: Tree) -> Outcome {
  claim (result is :intact) == fits_choice(choice, object)
  claim if result is :failed(_) { not is_salvageable_choice(choice, object) }
  claim if result is :repaired(mended, repairs) { fits_choice(choice, mended) and repairs.size > 0 }
  claim if result is :repaired(_, repairs) {
    every repair in repairs {
      is_called_for_in_choice(choice, object, repair.path.steps, repair.change)
    }
  }

  claim if result is :repaired(mended, repairs) { differs_only_at(object, mended, repairs, []) }

  Choice { tag, cases } = choice
  if object is not :object(_) { return mismatch("an object") }
  label = object.get(tag) else return missing_member(tag)
  if label is :text(name) and cases.find_where(case => case.name == name) is some(index) {
    return mend(cases[index].schema, object)
  }

  choices = Simple.one_of(cases.map(case => case.name))
  :failed(Problem { reason: :expected(choices.description()) }.inside(:member(tag)))
}

fn first_members(members: json.Fields, count: Size) -> List<(Str, Tree)> {
  require count <= members.names.size
  claim result.size == count
  claim every i in 0..count {
    result[i].0 == members.names[i] and result[i].1 == members.values[i]
  }

  List.filled_by(count, index => (members.names[index][..], members.values[index]))
}

fn add_inside(edit repairs: List<Repair>, take inner: List<Repair>, step: Step) {
  claim repairs.size == (old repairs).size + (old inner).size
  claim every repair in repairs {
    (any earlier in old repairs { identical(repair, earlier) }) or any below in old inner {
      repair.path.steps == [step] + below.path.steps and repair.change == below.change
    }
  }

  claim passes_on(repairs, [], old repairs) and passes_on(repairs, [step], old inner)

  for repair in take inner { repairs.push(repair.inside(step)) }
}

fn mismatch(take description: Text) -> Outcome {
  :failed(Problem { reason: :expected(description) })
}

fn missing_member(name: Str) -> Outcome {
  :failed(Problem { reason: :missing }.inside(:member(name)))
}

// Fails a value that's still invalid after these repairs, or that they made invalid.
fn failure_after(repairs: [Repair], take reason: Reason) -> Outcome {
  :failed(Problem { reason, causes: repairs.map(repair => repair.problem) })
}
