// The walk over a document. Each value is judged after everything inside it has been settled.
// Throughout, `path` is where the value is in the original document, and `rulings` are what's been
// ruled out at it or inside it.

part of salvage

// What became of a value. A failure carries no repairs, since whoever contains it hands back the
// whole value as it originally was.
type Outcome = intact | repaired(Tree, List<Repair>) | failed(Problem)

// What became of a value once its part's recovery was applied. A dropped one has no replacement.
type Fate = intact | changed(replacement: Tree?, List<Repair>) | failed(Problem)

// allow(deep-input): it goes no deeper than the schema does, however deep the document is.
fn mend(schema: Schema, value: Tree, path: Location, rulings: Rulings) -> Outcome {
  claim terminates
  claim is_right_outcome(schema, value, path, result, rulings)

  match schema.shape {
    :marked(simple, mark) if rulings.against(:value) is some(reason) =>
      move_or_fail(simple, mark, value, Problem { path, reason }, rulings)
    :simple(simple) | :marked(simple, _) => if simple.accepts(value) {
      :intact
    } else {
      mismatch(path, simple.description())
    }
    :forbidden => :failed(Problem { path, reason: :unknown_member })
    :list(item, size) => {
      :list(items) = value else return mismatch(path, "a list")
      mend_list(item, size, items, path, rulings)
    }
    :object(layout) => mend_object(layout, value, path, rulings)
    :tagged(choice) => mend_tagged(choice, value, path, rulings)
    :nullable(inner) => if value is :null { :intact } else { mend(inner, value, path, rulings) }
    :checked(inner, rule) => mend_checked(inner, rule, value, path, rulings)
    :scoped(inner, _) => mend(inner, value, path, rulings)
  }
}

// Settles an id or a reference that's been ruled out. A reference can't take an id that's of the
// wrong type for it, or outside its limits.
fn move_or_fail(
  simple: Simple,
  mark: Mark,
  value: Tree,
  take problem: Problem,
  rulings: Rulings,
) -> Outcome {
  if mark.may_move and rulings.destination() is some(id) and simple.accepts(id) {
    :repaired(id, [Repair { path: problem.path, change: :replaced(value), problem }])
  } else {
    :failed(problem)
  }
}

// A move mustn't cost more than ruling the reference out would. So if the rule is broken with moves
// inside the value, it's mended again with just the essential ones, and then with none.
fn mend_checked(
  inner: Schema,
  rule: Rule,
  value: Tree,
  path: Location,
  rulings: Rulings,
) -> Outcome {
  claim is_right_for_rule(inner, rule, value, path, result, rulings)

  outcome = mend(inner, value, path, rulings)
  may_have_moves = outcome is :repaired(_, _) and not rulings.moves.is_empty()
  checked = apply_rule(rule, value, path, outcome)
  if not may_have_moves or checked is not :failed(_) { return checked }
  proof moves_spare_nothing(inner, value, rulings)
  if rulings.moves.has_both_sorts() {
    partly_moved = mend(inner, value, path, rulings.without_optional_moves())
    rechecked = apply_rule(rule, value, path, partly_moved)
    if rechecked is not :failed(_) { return rechecked }
  }

  apply_rule(rule, value, path, mend(inner, value, path, rulings.without_moves()))
}

// Tests a rule on what's left of `original`, since a repair can break a rule or restore it.
fn apply_rule(rule: Rule, original: Tree, path: Location, take outcome: Outcome) -> Outcome {
  match outcome {
    :intact if not rule.holds(original) => broken_rule(path, [], rule)
    :repaired(mended, repairs) if not rule.holds(mended) => broken_rule(path, repairs, rule)
    :intact | :repaired(_, _) | :failed(_) => outcome
  }
}

// Mends a value, and contains its failure if the part allows that.
fn settle(part: Part, value: Tree, path: Location, rulings: Rulings) -> Fate {
  claim is_right_fate(part, value, path, true, result, rulings)

  if part.name_mark is not none and rulings.against(:name) is some(reason) {
    return turn_away(part, value, path, reason)
  }

  match take mend(part.schema, value, path, rulings) {
    :intact => :intact
    :repaired(mended, repairs) => :changed(mended, repairs)
    :failed(problem) => match part.recovery {
      :essential | :essential_if_present => :failed(problem)
      :drop => :changed(none, [Repair { path, change: :dropped(value), problem }])
      :fall_back(fallback) =>
        :changed(fallback, [Repair { path, change: :replaced(value), problem }])
    }
  }
}

// Settles an entry that has no room or a bad name. A fallback is no help, since it would take the
// same room and have the same name.
fn turn_away(part: Part, value: Tree, path: Location, take reason: Reason) -> Fate {
  problem = Problem { path, reason }
  if part.recovery is not :drop { return :failed(problem) }
  :changed(none, [Repair { path, change: :dropped(value), problem }])
}

fn mend_list(part: Part, size: Limits, items: [Tree], path: Location, rulings: Rulings) -> Outcome {
  claim is_right_for_list(part, size, items, path, result, rulings)

  // Nothing is copied into `kept` until the first repair, so a valid list is only read.
  var kept = List<Tree>(), repairs = List<Repair>(), count: Size = 0
  for index, item in items {
    invariant is_list_settled_to(index, part, size, items, path, kept, count, repairs, rulings)

    place = path.child(:item(index))
    fate = if count < size.max {
      settle(part, item, place, rulings.item(index))
    } else {
      turn_away(part, item, place, :over_limit(size.max))
    }

    match take fate {
      :intact => {
        if not repairs.is_empty() { kept.push(item) }
        count += 1
      }
      :changed(replacement, inner) => {
        if repairs.is_empty() { kept.extend(items[..index]) }
        if take replacement is some(value) { kept.push(value) }
        count = kept.size
        repairs.append(inner)
      }
      :failed(problem) => return :failed(problem)
    }
  }

  if count < size.min { return too_short(path, repairs, count, size) }

  if repairs.is_empty() { :intact } else { :repaired(:list(kept), repairs) }
}

fn mend_object(layout: Layout, object: Tree, path: Location, rulings: Rulings) -> Outcome {
  claim is_right_for_object(layout, object, path, result, rulings)

  :object(members) = object else return mismatch(path, "an object")

  // As in a list, nothing is copied into `kept` until the first repair.
  var kept = List<(Str, Tree)>(), repairs = List<Repair>(), count: Size = 0
  for index, name in members.names {
    invariant is_object_settled_to(index, layout, members, path, kept, count, repairs, rulings)

    part = layout.part_for(name)
    member = members.values[index]
    place = path.child(:member(name))
    fate = if count < layout.size.max {
      settle(part, member, place, rulings.member(name))
    } else {
      turn_away(part, member, place, :over_limit(layout.size.max))
    }

    spec has_room = has_room_for_member(layout, members, index, rulings)
    prove has_room == (count < layout.size.max)
    prove is_right_fate(part, member, place, has_room, fate, rulings.member(name))
    match take fate {
      :intact => {
        if not repairs.is_empty() { kept.push((name, member)) }
        count += 1
      }
      :changed(replacement, inner) => {
        if repairs.is_empty() { kept = first_members(members, index) }
        prove kept == remaining_members(layout, members, index, rulings)
        if take replacement is some(value) { kept.push((name, value)) }
        count = kept.size
        repairs.append(inner)
      }
      :failed(problem) => return :failed(problem)
    }
  }

  if count < layout.size.min { return too_short(path, repairs, count, layout.size) }

  if repairs.is_empty() {
    if not layout.fields.any(field => lacks(object, field)) {
      proof nothing_to_fill(object, layout.fields, layout.fields.size)
      return :intact
    }

    kept = first_members(members, members.names.size)
  }

  prove kept == remaining_members(layout, members, members.names.size, rulings)
  fill_in(layout, object, path, kept, repairs, rulings)
}

// Finishes an object whose own members are settled, by adding the ones that it lacks.
fn fill_in(
  layout: Layout,
  object: Tree,
  path: Location,
  take kept: List<(Str, Tree)>,
  take repairs: List<Repair>,
  _rulings: Rulings,
) -> Outcome {
  proved require is_ready_to_fill(layout, object, path, kept, repairs, _rulings)
  claim is_right_for_object(layout, object, path, result, _rulings)

  for index, field in layout.fields {
    invariant is_filled_to(index, layout, object, path, kept, repairs, _rulings)

    if not lacks(object, field) { continue }
    :fall_back(fallback) = field.part.recovery else return :failed(missing_member(path, field.name))
    kept.push((field.name, fallback))
    problem = missing_member(path, field.name)
    repairs.push(Repair { path: problem.path, change: :filled, problem })
  }

  :repaired(json.from_members(kept), repairs)
}

fn lacks(object: Tree, field: Field) -> Bool {
  claim result == not is_supplied(field, object)

  match field.part.recovery {
    :essential | :fall_back(_) => object.get(field.name) is none
    :essential_if_present | :drop => false
  }
}

// The tag is never guessed, since the other members could mean something else in another case.
fn mend_tagged(choice: Choice, object: Tree, path: Location, rulings: Rulings) -> Outcome {
  claim is_right_for_choice(choice, object, path, result, rulings)

  Choice { tag, cases } = choice
  if object is not :object(_) { return mismatch(path, "an object") }
  label = object.get(tag) else return :failed(missing_member(path, tag))
  if label is :text(name) and cases.find_where(case => case.name == name) is some(index) {
    return mend(cases[index].schema, object, path, rulings)
  }

  mismatch(path.child(:member(tag)), choice_phrase(cases, case => json.quote(case.name)))
}

fn first_members(members: json.Fields, count: Size) -> List<(Str, Tree)> {
  require count <= members.names.size
  claim result.size == count
  claim every i in 0..count {
    result[i].0 == members.names[i] and result[i].1 == members.values[i]
  }

  List.filled_by(count, index => (members.names[index][..], members.values[index]))
}

fn mismatch(path: Location, take description: Text) -> Outcome {
  :failed(Problem { path, reason: :expected(description) })
}

fn missing_member(object_path: Location, name: Str) -> Problem {
  Problem { path: object_path.child(:member(name)), reason: :missing }
}

// A repair inside an entry that was kept did nothing to shorten its list or map.
fn too_short(path: Location, take repairs: List<Repair>, count: Size, size: Limits) -> Outcome {
  repairs.retain(repair => repair.is_drop() and repair.path.depth() - 1 == path.depth())
  failure_after(path, repairs, :too_few(count, size.min))
}

// Any repair may have broken a rule, but a drop is the likeliest to have.
fn broken_rule(path: Location, take repairs: List<Repair>, rule: Rule) -> Outcome {
  repairs.sort_by_int(repair => if repair.is_drop() { 0 } else { 1 })
  failure_after(path, repairs, :broken_rule(rule.description))
}

// Fails a value that's still invalid after these repairs, or that they made invalid.
fn failure_after(path: Location, take repairs: List<Repair>, take reason: Reason) -> Outcome {
  var causes = List<Problem>()
  for repair in take repairs { causes.push(take repair.problem) }
  :failed(Problem { path, reason, causes })
}
