// What it means for a document's ids and references to be right. None of this is compiled.

part of salvage

pub spec fn is_valid(schema: Schema, document: Tree) -> Bool {
  claim if not schema.has_marks { result == satisfies(schema, document) }

  satisfies(schema, document) and is_well_linked(schema, document)
}

// Whether no id repeats and every reference has its id, within their kind and scope.
spec fn is_well_linked(schema: Schema, document: Tree) -> Bool {
  links = links_in(schema, document)
  links.are_scopes_matched and are_matched(links.unscoped)
}

spec fn are_matched(mentions: [Mention]) -> Bool {
  has_no_repeat(mentions) and every mention in mentions { has_id(mentions, mention.label) }
}

spec fn has_no_repeat(mentions: [Mention]) -> Bool {
  every j in 0..mentions.size {
    every i in 0..j { mentions[j].role is :reference or mentions[i] != mentions[j] }
  }
}

spec fn has_id(mentions: [Mention], label: Label) -> Bool {
  any mention in mentions { mention.role is :id and mention.label == label }
}

// A value's ids and references that have no scope in it, and whether the others are matched.
spec data Links { unscoped: [Mention], are_scopes_matched: Bool }

spec fn no_links() -> Links { Links { unscoped: [], are_scopes_matched: true } }

spec fn link(mark: Mark, id: Id) -> Links {
  mention = Mention { role: mark.role, label: Label { kind: mark.kind, id } }
  Links { unscoped: [mention], are_scopes_matched: true }
}

spec fn joined(a: Links, b: Links) -> Links {
  Links {
    unscoped: a.unscoped + b.unscoped,
    are_scopes_matched: a.are_scopes_matched and b.are_scopes_matched,
  }
}

spec fn links_in(schema: Schema, value: Tree) -> Links {
  claim if not schema.has_marks { result == no_links() }

  match (schema.shape.value, value) {
    (:marked(_, mark), :text(string)) => link(mark, :text(string))
    (:marked(_, mark), :number(number)) if number.int() is some(n) => link(mark, :int(n))
    (:list(part, _), :list(items)) => item_links(part.schema, items, items.size)
    (:object(layout), :object(members)) => member_links(layout, members, members.names.size)
    (:tagged(choice), _) if choice.case_of(value) is some(index) =>
      links_in(choice.cases[index].schema, value)
    (:nullable(inner) | :checked(inner, _), _) => links_in(inner, value)
    (:scoped(inner, kind), _) => in_scope(kind, links_in(inner, value))
    else => no_links()
  }
}

spec fn in_scope(kind: Str, links: Links) -> Links {
  Links {
    unscoped: links.unscoped.filter(mention => mention.label.kind != kind),
    are_scopes_matched: links.are_scopes_matched
      and are_matched(links.unscoped.filter(mention => mention.label.kind == kind)),
  }
}

spec fn item_links(schema: Schema, items: [Tree], end: Int) -> Links {
  claim if not schema.has_marks { result == no_links() }

  if not 0 < end <= items.size { return no_links() }
  joined(item_links(schema, items, end - 1), links_in(schema, items[end - 1]))
}

spec fn member_links(layout: Layout, members: json.Fields, end: Int) -> Links {
  claim if not layout.has_marks() { result == no_links() }

  if not 0 < end <= members.names.size { return no_links() }
  name = members.names[end - 1]
  part = layout.part_for(name)
  in_name = if part.name_mark is some(mark) { link(mark, :text(name)) } else { no_links() }
  in_value = links_in(part.schema, members.values[end - 1])
  joined(member_links(layout, members, end - 1), joined(in_name, in_value))
}
