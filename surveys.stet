// The walk that finds a document's ids and references, and matches them up. It's given documents
// that are valid in every other way, and reports where things were before any repairs.

part of salvage

// An id or a reference. Two of them match if they have the same label.
type Mention { role: Role, label: Label }
type Label { kind: Text, id: Id }

// A mention at `path`, which has `order` others in front of it in the document. It's optional if
// its own part is droppable or has a fallback.
type Sighting {
  mention: Mention,
  path: Location,
  target: Target,
  order: Size,
  mobility: Mobility,
  is_optional: Bool,
}

// A `movable` reference has asked to move, and becomes a `follower` once it has dangled. From then
// on it follows the first id, though it may have to wait a few rounds for its first move.
type Mobility = fixed | movable | follower(Serial)

// This tells one follower from the others, which costs less than comparing their paths.
type Serial = distinct Int

fn Sighting.serial(self) -> Serial {
  :follower(serial) = @mobility else panic("a stray is numbered before it's moved")
  serial
}

// A reference that has to move, and the first id of its kind and scope. That's shared, since it may
// be long, and any number of strays may be offered it.
type Stray { sighting: Sighting, first: Frozen<Id>? }

// An id that's the same as the one at `first`.
type Repeat { sighting: Sighting, first: Location }

// A sighting is `unmatched` until the walk leaves its scope, or the document. The followers are in
// document order.
type Survey {
  count: Size = 0,
  unmatched: List<Sighting> = [],
  dangling: List<Sighting> = [],
  repeats: List<Repeat> = [],
  strays: List<Stray> = [],
  followers: List<Sighting> = [],
}

fn survey_of(
  schema: Schema,
  document: Tree,
  repairs: [Repair] = [],
  moves: Moves = Moves {},
) -> Survey {
  claim result.is_clean() == is_well_linked(schema, document)
  claim if moves.is_empty() { has_no_followers(result) }

  var survey = Survey {}
  if not schema.has_marks { return survey }
  survey.visit(schema, document, origin_of_document(repairs, moves))
  survey.match_up(replace(edit survey.unmatched, []))
  survey
}

fn Survey.is_clean(self) -> Bool { @dangling.is_empty() and @repeats.is_empty() }
fn Survey.is_settled(self) -> Bool { @is_clean() and @strays.is_empty() }

// allow(deep-input): it goes no deeper than the schema does, however deep the document is.
fn Survey.visit(edit self, schema: Schema, value: Tree, origin: Origin) {
  claim terminates
  decreases (value.weight(), 2 * wrapper_count(schema, value))
  claim findings(self) == joined(findings(old self), links_in(schema, value))
  claim adds_no_followers(origin, old self, self)

  match site_at(schema, value) {
    :nothing => {}
    :mark(_, mark) => if id_in(value) is some(id) { @note(mark, id, origin, :value) }
    :items(part, _, items) => @visit_items(part, items, origin)
    :members(layout, members) => @visit_members(layout, members, origin)
    :wrapper(inner) => @visit(inner, value, origin)
    :scope(inner, kind) => @visit_scope(inner, kind, value, origin)
  }
}

fn Survey.visit_scope(edit self, schema: Schema, kind: Str, value: Tree, origin: Origin) {
  decreases (value.weight(), 2 * wrapper_count(schema, value) + 1)
  claim findings(self) == joined(findings(old self), in_scope(kind, links_in(schema, value)))
  claim adds_no_followers(origin, old self, self)

  start = @unmatched.size
  @visit(schema, value, origin)
  inside = @unmatched.split_off(start)
  proof filters_agree(inside, kind)
  @match_up(inside.filter(sighting => sighting.mention.label.kind == kind))
  @unmatched += inside.filter(sighting => sighting.mention.label.kind != kind)
}

fn Survey.visit_items(edit self, part: Part, items: [Tree], origin: Origin) {
  decreases (1 + items.sum(item => item.weight()), 0)
  claim findings(self) == joined(findings(old self), item_links(part.schema, items, items.size))
  claim adds_no_followers(origin, old self, self)

  var indexes = origin.item_indexes()
  for index, item in items {
    invariant findings(self) == joined(findings(old self), item_links(part.schema, items, index))
    invariant adds_no_followers(origin, old self, self)

    @visit(part.schema, item, origin.item(indexes.original(index), part))
  }
}

fn Survey.visit_members(edit self, layout: Layout, members: json.Fields, origin: Origin) {
  decreases (1 + members.values.sum(member => member.weight()), 0)
  claim findings(self)
    == joined(findings(old self), member_links(layout, members, members.names.size))
  claim adds_no_followers(origin, old self, self)

  for index, name in members.names {
    invariant findings(self) == joined(findings(old self), member_links(layout, members, index))
    invariant adds_no_followers(origin, old self, self)

    part = layout.part_for(name)
    if not part.has_marks() { continue }
    inner = origin.member(name, part)
    if part.name_mark is some(mark) { @note(mark, :text(name), inner, :name) }
    @visit(part.schema, members.values[index], inner)
  }
}

fn Survey.note(edit self, mark: Mark, take id: Id, origin: Origin, target: Target) {
  sighting = origin.sighting(mark, id, target, @count)
  if sighting.mobility is :follower(_) { @followers.push(sighting) }
  @unmatched.push(sighting)
  @count += 1
}

// Finds the faults among sightings that all meet each other.
fn Survey.match_up(edit self, sightings: [Sighting]) {
  spec mentions = mentions_of(sightings)

  claim identical(@unmatched, old @unmatched)
  claim @is_clean() == ((old self).is_clean() and are_matched(mentions))
  claim if has_no_followers(old self) and are_no_followers(sightings) { has_no_followers(self) }

  var first_ids = Map<Label, Location>()
  for _index, sighting in sightings {
    invariant every label: Label { first_ids.has(label) == has_id(mentions[.._index], label) }
    invariant @repeats.is_empty()
      == ((old @repeats).is_empty() and has_no_repeat(mentions[.._index]))

    Mention { role, label } = sighting.mention
    if role is :reference { continue }
    if first_ids.get(label) is some(first) {
      @repeats.push(Repeat { sighting, first })
    } else {
      first_ids[label] = sighting.path
    }
  }

  for _index, sighting in sightings {
    invariant @dangling.is_empty()
      == ((old @dangling).is_empty()
        and every i in 0.._index { has_id(mentions, mentions[i].label) })

    Mention { role, label } = sighting.mention
    if role is :reference and not first_ids.has(label) { @dangling.push(sighting) }
  }

  @strays += strays_among(sightings, first_ids)
}

// A follower is a stray whenever it doesn't have the first id, even if it has another.
fn strays_among(sightings: [Sighting], ids: Map<Label, Location>) -> List<Stray> {
  // Only one that may move and has dangled is a stray, and it's only given an id of its own kind.
  claim every stray in result {
    label = stray.sighting.mention.label
    sightings.has(stray.sighting)
      and (stray.sighting.mobility is :follower(_)
        or stray.sighting.mobility is :movable and not ids.has(label))
      and stray.first?.value == first_id_of(label.kind, sightings)
  }

  if sightings.all(sighting => sighting.mobility is :fixed) { return [] }
  firsts = first_of_each_kind(sightings)
  sightings.filter_map(sighting => {
    label = sighting.mention.label
    first = firsts.get(label.kind)
    is_stray = match sighting.mobility {
      :fixed => false
      :movable => not ids.has(label)
      :follower(_) => not is_same_id(first, label.id)
    }

    if is_stray { some(Stray { sighting, first }) } else { none }
  })
}

fn first_of_each_kind(sightings: [Sighting]) -> Map<Text, Frozen<Id>> {
  claim every kind: Text { result.get(kind)?.value == first_id_of(kind, sightings) }

  var firsts = Map<Text, Frozen<Id>>()
  for _index, sighting in sightings {
    invariant every kind: Text {
      firsts.get(kind)?.value == first_id_of(kind, sightings[.._index])
    }

    Mention { role, label } = sighting.mention
    if role is :id and not firsts.has(label.kind) { firsts[label.kind] = Frozen.of(label.id) }
  }

  firsts
}

fn is_same_id(first: Frozen<Id>?, id: Id) -> Bool { first is some(shared) and shared.value == id }

fn value_of(id: Id) -> Tree {
  match id {
    :text(string) => json.from_text(string)
    :int(n) => json.from_int(n)
  }
}

fn id_in(value: Tree) -> Id? {
  match value {
    :text(string) => :text(string)
    :number(written) => :int(try written.int())
    else => none
  }
}
