// Where the references that have dangled are moved to.

part of salvage

// The value that a ruled-out reference is given instead. None means that there's no id to move to.
type Move { serial: Serial, destination: Tree? }

// The optional references' moves are kept apart, since a broken rule gives up on those first.
type Moves { essential: PathTree<Move> = PathTree(), optional: PathTree<Move> = PathTree() }

fn Moves.is_empty(self) -> Bool { @essential.is_empty() and @optional.is_empty() }
fn Moves.has_both_sorts(self) -> Bool { not @essential.is_empty() and not @optional.is_empty() }

fn Moves.item(self, index: Size) -> Moves {
  Moves { essential: @essential.item(index), optional: @optional.item(index) }
}

fn Moves.member(self, name: Str) -> Moves {
  Moves { essential: @essential.member(name), optional: @optional.member(name) }
}

// Returns the move of this value itself.
fn Moves.own(self) -> read Move? { @essential.notes().first() else @optional.notes().first() }

// Sends each of these references, which have to be in document order, to an id.
fn Moves.put(edit self, moves: [(Sighting, Id?)]) {
  var essential = List<(Location, Move)>(), optional = List<(Location, Move)>()
  for (sighting, id) in moves {
    edit notes = if sighting.is_optional { optional } else { essential }
    notes.push((sighting.path, Move { serial: sighting.serial(), destination: id.map(value_of) }))
  }

  @essential.put(essential)
  @optional.put(optional)
}

// Leaves each reference that isn't among these with nowhere to move to.
fn Moves.keep_only(edit self, followers: [Sighting]) {
  self = Moves {}
  @put(followers.map(sighting => (sighting, some(sighting.mention.label.id))))
}

// The kinds that a document has ids of, however damaged the rest of it is. That takes a walk, so
// they aren't `found` until they're needed.
type IdKinds { schema: Schema, document: read Tree, found: Set<Text>? = none }

fn IdKinds.has(edit self, kind: Str) -> Bool {
  if @found is none {
    var kinds = Set<Text>()
    add_id_kinds(edit kinds, @schema, @document)
    @found = kinds
  }

  @found is some(kinds) and kinds.has(kind)
}

// allow(deep-input): it goes no deeper than the schema does, however deep the document is.
fn add_id_kinds(edit kinds: Set<Text>, schema: Schema, value: Tree) {
  claim terminates

  if not schema.has_marks { return }
  match schema.shape {
    :simple(_) | :forbidden => {}
    :marked(simple, mark) => if mark.role is :id and simple.accepts(value) { kinds.add(mark.kind) }
    :list(part, _) => if value is :list(items) {
      for item in items { add_id_kinds(edit kinds, part.schema, item) }
    }
    :object(layout) => if value is :object(members) {
      for index, name in members.names {
        part = layout.part_for(name)
        if part.name_mark is some(mark) and mark.role is :id { kinds.add(mark.kind) }
        add_id_kinds(edit kinds, part.schema, members.values[index])
      }
    }
    :tagged(choice) => if choice.find_case(value) is some(index) {
      add_id_kinds(edit kinds, choice.cases[index].schema, value)
    }
    :nullable(inner) | :checked(inner, _) | :scoped(inner, _) =>
      add_id_kinds(edit kinds, inner, value)
  }
}
