// Three walks look for marks. They all read a schema with `site_at`, and the first two keep track
// of original paths with an `Origin`. The rest differs, because they're given different things:
//
// - `Survey.visit` has a round's result, and matches up each scope as it leaves it. It's proved to
//   find just what links.stet defines, since it decides whether a document is valid.
// - `Outline.visit` has the original as well, since a crowded list's entries with no room are only
//   there. It numbers the scopes and leaves them open, since more entries will be let in.
// - `add_id_kinds` has just the original, which may be damaged anywhere, so it has to judge each
//   id. It needs no paths or scopes.

part of salvage

// What a walk meets at a value. A wrapper is a schema that only leads to another for that value.
type Site =
  | nothing
  | mark(read Simple, read Mark)
  | items(read Part, Limits, [Tree])
  | members(read Layout, read json.Fields)
  | wrapper(read Schema)
  | scope(read Schema, kind: Str)

// Each walk matches on the result at once, so inlining saves building it.
inline fn site_at(schema: Schema, value: Tree) -> Site {
  if not schema.has_marks { return :nothing }
  match schema.shape {
    :simple(_) | :forbidden => :nothing
    :marked(simple, mark) => :mark(simple, mark)
    :list(part, size) => if value is :list(items) { :items(part, size, items) } else { :nothing }
    :object(layout) => if value is :object(members) { :members(layout, members) } else { :nothing }
    :tagged(choice) => :wrapper(choice.cases[choice.find_case(value) else return :nothing].schema)
    :nullable(inner) | :checked(inner, _) => :wrapper(inner)
    :scoped(inner, kind) => :scope(inner, kind)
  }
}

// Where a value was in the original document, and which places in it have been dropped or moved.
type Origin { path: Location, drops: PathTree<Dropped>, moves: Moves, is_optional: Bool }
type Dropped {}

fn Origin.item(self, index: Size, part: Part) -> Origin {
  Origin {
    path: @path.child(:item(index)),
    drops: @drops.item(index),
    moves: @moves.item(index),
    is_optional: part.is_optional(),
  }
}

fn Origin.member(self, name: Str, part: Part) -> Origin {
  Origin {
    path: @path.child(:member(name)),
    drops: @drops.member(name),
    moves: @moves.member(name),
    is_optional: part.is_optional(),
  }
}

// Each item of a list has moved up by the number that were dropped in front of it.
type ItemIndexes { dropped: List<Size>, shift: Size = 0 } where shift <= dropped.size

fn Origin.item_indexes(self) -> ItemIndexes { ItemIndexes { dropped: @drops.noted_items() } }

// Returns the original index of the item that's now at `index`. Items have to be asked for in
// order.
fn ItemIndexes.original(edit self, index: Size) -> Size {
  require index <= Size.max_items()

  while @dropped.get(@shift) == index + @shift { @shift += 1 }
  index + @shift
}

fn Origin.mobility(self, mark: Mark) -> Mobility {
  if not mark.may_move { return :fixed }
  if @moves.own() is some(move) { :follower(move.serial) } else { :movable }
}

fn Origin.sighting(self, mark: Mark, take id: Id, target: Target, order: Size = 0) -> Sighting {
  mention = Mention { role: mark.role, label: Label { kind: mark.kind, id } }
  Sighting {
    mention,
    path: @path,
    target,
    order,
    mobility: @mobility(mark),
    is_optional: @is_optional,
  }
}

fn origin_of_document(repairs: [Repair], moves: Moves) -> Origin {
  var drops = PathTree<Dropped>()
  drops.add(repairs.filter_map(repair => {
    if repair.is_drop() { some((repair.path, Dropped {})) } else { none }
  }))

  Origin { path: Location([]), drops, moves, is_optional: false }
}

// The kinds that a document has ids of, however damaged the rest of it is. That takes a walk, so
// they aren't `found` until they're needed.
type IdKinds { schema: Schema, document: read Tree, found: Set<Text>? = none }

fn IdKinds.has(edit self, kind: Str) -> Bool {
  if @found is none {
    var kinds = Set<Text>()
    add_id_kinds(edit kinds, @schema, @document)
    @found = kinds
  }

  @found is some(kinds) and kinds.has(kind)
}

// allow(deep-input): it goes no deeper than the schema does, however deep the document is.
fn add_id_kinds(edit kinds: Set<Text>, schema: Schema, value: Tree) {
  claim terminates

  match site_at(schema, value) {
    :nothing => {}
    :mark(simple, mark) => if mark.role is :id and simple.accepts(value) { kinds.add(mark.kind) }
    :items(part, _, items) => for item in items { add_id_kinds(edit kinds, part.schema, item) }
    :members(layout, members) => for index, name in members.names {
      part = layout.part_for(name)
      if part.name_mark is some(mark) and mark.role is :id { kinds.add(mark.kind) }
      add_id_kinds(edit kinds, part.schema, members.values[index])
    }
    :wrapper(inner) | :scope(inner, _) => add_id_kinds(edit kinds, inner, value)
  }
}
