// Marks for ids and references, and the functions that put them in a schema.

part of salvage

type Mark { role: Role, kind: Text, may_move: Bool = false }
type Role = id | reference

// Makes this string or integer an id. No two ids of one kind may be the same.
pub fn Schema.as_id(self, kind: Str) -> Schema fails BadSchema {
  with_mark(self, Mark { role: :id, kind })
}

// Makes this string or integer a reference, which has to be the same as an id of that kind.
pub fn Schema.as_reference(self, kind: Str) -> Schema fails BadSchema {
  with_mark(self, Mark { role: :reference, kind })
}

// If this string or integer reference dangles, it's moved to the first id of its kind and scope in
// the document that's returned. Only if it can't be does its part decide what becomes of it.
pub fn Schema.or_first_id(self) -> Schema fails BadSchema {
  schema_of(match @shape {
    :marked(simple, mark) if mark.role is :reference =>
      :marked(simple, Mark { ..mark, may_move: true })
    :nullable(inner) => :nullable(inner.or_first_id())
    :checked(inner, rule) => :checked(inner.or_first_id(), rule)
    :scoped(inner, kind) => :scoped(inner.or_first_id(), kind)
    else => fail :not_movable
  })
}

// Makes the name of each of this map's members an id.
pub fn Schema.names_as_ids(self, kind: Str) -> Schema fails BadSchema {
  with_name_mark(self, Mark { role: :id, kind })
}

// Makes the name of each of this map's members a reference.
pub fn Schema.names_as_references(self, kind: Str) -> Schema fails BadSchema {
  with_name_mark(self, Mark { role: :reference, kind })
}

// Makes each value of this schema a scope. Ids and references of that kind only meet those that
// have the same nearest scope around them.
pub fn Schema.as_scope(take self, kind: Str) -> Schema {
  claim result.shape is :scoped(inner, name) and identical(inner, old self) and name == kind

  schema_of(:scoped(self, kind))
}

// The mark goes on the innermost schema, so it doesn't matter what was added to that first.
fn with_mark(schema: Schema, mark: Mark) -> Schema fails BadSchema {
  schema_of(match schema.shape {
    :simple(simple) if simple is :int(_, _) | :text(_) | :one_of(_) => :marked(simple, mark)
    :marked(_, _) => fail :marked_twice(mark.kind)
    :nullable(inner) => :nullable(with_mark(inner, mark))
    :checked(inner, rule) => :checked(with_mark(inner, mark), rule)
    :scoped(inner, kind) => :scoped(with_mark(inner, mark), kind)
    else => fail :not_markable(mark.kind)
  })
}

fn with_name_mark(schema: Schema, mark: Mark) -> Schema fails BadSchema {
  schema_of(match schema.shape {
    :object(layout) if not layout.is_record => {
      if layout.others.name_mark is not none { fail :marked_twice(mark.kind) }
      :object(Layout { ..layout, others: Part { ..layout.others, name_mark: mark } })
    }
    :nullable(inner) => :nullable(with_name_mark(inner, mark))
    :checked(inner, rule) => :checked(with_name_mark(inner, mark), rule)
    :scoped(inner, kind) => :scoped(with_name_mark(inner, mark), kind)
    else => fail :not_markable(mark.kind)
  })
}

fn Part.has_marks(self) -> Bool { @name_mark is not none or @schema.has_marks }

fn Layout.has_marks(self) -> Bool {
  @others.has_marks() or @fields.any(field => field.part.has_marks())
}

fn Shape.has_marks(self) -> Bool {
  match self {
    :simple(_) | :forbidden => false
    :marked(_, _) => true
    :list(item, _) => item.has_marks()
    :object(layout) => layout.has_marks()
    :tagged(choice) => choice.cases.any(case => case.schema.has_marks)
    :nullable(inner) | :checked(inner, _) | :scoped(inner, _) => inner.has_marks
  }
}
