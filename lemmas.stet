// Inductions that the claims need.

part of salvage

// A change that's called for holds just what its path leads to.
proof fn path_leads_to_piece(schema: Schema, value: Tree, steps: [Step], change: Change) {
  require is_called_for(schema, value, steps, change)
  claim paths.leads_to(value, steps) == match change {
    :dropped(piece) | :replaced(piece) => some(piece)
    :filled => none
  }

  match schema.shape {
    :simple(_) | :forbidden => {}
    :list(part, _) => if value is :list(items) and steps[0] is :item(index) and steps.size > 1 {
      path_leads_to_piece(part.schema, items[index], steps[1..], change)
    }
    :object(layout) => if steps[0] is :member(name)
        and value.member_named(name) is some(member)
        and steps.size > 1 {
      path_leads_to_piece(layout.part_for(name).schema, member, steps[1..], change)
    }
    :tagged(choice) => if choice.cases.find_where(
      case => is_called_for(case.schema, value, steps, change)
    ) is some(index) {
      path_leads_to_piece(choice.cases[index].schema, value, steps, change)
    }
    :nullable(inner) | :checked(inner, _) => path_leads_to_piece(inner, value, steps, change)
  }
}
