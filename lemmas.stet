// Inductions that the claims need.

part of salvage

// A change that's called for holds just what its path leads to.
proof fn path_leads_to_piece(schema: Schema, value: Tree, steps: [Step], change: Change) {
  require is_called_for(schema, value, steps, change)
  claim paths.leads_to(value, steps) == match change {
    :dropped(piece) | :replaced(piece) => some(piece)
    :filled => none
  }

  match schema.shape {
    :simple(_) | :forbidden => {}
    :list(part, _) => if value is :list(items) and steps[0] is :item(index) and steps.size > 1 {
      path_leads_to_piece(part.schema, items[index], steps[1..], change)
    }
    :object(layout) => if steps[0] is :member(name)
        and value.member_named(name) is some(member)
        and steps.size > 1 {
      path_leads_to_piece(layout.part_for(name).schema, member, steps[1..], change)
    }
    :tagged(choice) => if choice.cases.find_where(
      case => is_called_for(case.schema, value, steps, change)
    ) is some(index) {
      path_leads_to_piece(choice.cases[index].schema, value, steps, change)
    }
    :nullable(inner) | :checked(inner, _) => path_leads_to_piece(inner, value, steps, change)
  }
}

// Whether `outer` reports every place that `inner` does, with `prefix` in front.
spec fn passes_on(outer: [Repair], prefix: [Step], inner: [Repair]) -> Bool {
  every repair in inner { is_reported(outer, prefix + repair.path.steps) }
}

// A difference that's reported stays reported as its repair rises, and as others join it.
proof fn stays_reported(
  before: Tree,
  after: Tree,
  inner: [Repair],
  at: [Step],
  outer: [Repair],
  prefix: [Step],
) {
  about differs_only_at(before, after, inner, at), passes_on(outer, prefix, inner)
  claim if passes_on(outer, prefix, inner) and differs_only_at(before, after, inner, at) {
    differs_only_at(before, after, outer, prefix + at)
  }

  if before is :list(items) and after is :list(kept) {
    items_stay_reported(items, items.size, kept, inner, at, outer, prefix)
  }

  if before is :object(members) and passes_on(outer, prefix, inner) {
    prove every i, name in members.names {
      if after.member_named(name) is some(member)
          and differs_only_at(members.values[i], member, inner, at + [:member(name)]) {
        differs_only_at(members.values[i], member, outer, prefix + at + [:member(name)])
      }
    } by {
      if after.member_named(name) is some(found) {
        stays_reported(members.values[i], found, inner, at + [:member(name)], outer, prefix)
      }
    }
  }
}

proof fn items_stay_reported(
  items: [Tree],
  end: Int,
  kept: [Tree],
  inner: [Repair],
  at: [Step],
  outer: [Repair],
  prefix: [Step],
) {
  claim if passes_on(outer, prefix, inner) and items_carry_over(items, end, kept, inner, at) {
    items_carry_over(items, end, kept, outer, prefix + at)
  }

  if not 0 < end <= min(items.size, Size.max_items()) { return }
  items_stay_reported(items, end - 1, kept, inner, at, outer, prefix)
  if kept.last() is some(last) {
    stays_reported(items[end - 1], last, inner, at + [:item(end - 1)], outer, prefix)
    items_stay_reported(items, end - 1, kept[..kept.size - 1], inner, at, outer, prefix)
  }
}

proof fn nothing_to_fill(object: Tree, fields: [Field], end: Int) {
  require every field in fields { is_supplied(field, object) }
  claim fillings(object, fields, end).is_empty()
}

// Settling an object's own members never takes out one that it has to have.
spec fn lack_the_same(a: Tree, b: Tree, fields: [Field]) -> Bool {
  every field in fields { is_supplied(field, a) == is_supplied(field, b) }
}

proof fn same_fillings(a: Tree, b: Tree, fields: [Field], end: Int) {
  require lack_the_same(a, b, fields)
  claim fillings(a, fields, end) == fillings(b, fields, end)
}
