// A crowded list is a list or a map that's well over its maximum. Each entry that it loses lets
// another in, which may be lost in turn, so it can take a round for each entry. While rounds only
// change such entries, just those are mended again. An outline keeps track of them:
//
//   Outline
//     Unit: the whole document
//       Filing ...................... each id and reference that's directly inside the unit
//       CrowdedList ................. each crowded list that's directly inside it
//         Source .................... the list's original entries, including those with no room
//         Unit ...................... each entry that has room, with filings and lists of its own
//     Ledger ........................ the same filings, grouped so that their faults can be found

part of salvage

// Rules around a crowded list aren't checked between its rounds. So one that's no more than this
// over its maximum, which can only add a few rounds, isn't treated as crowded.
const max_excess_uncrowded = 8

// These are given out as things are found, so a unit's number is lower than those inside it.
type UnitNumber = distinct Int
type ListNumber = distinct Int
type ScopeNumber = distinct Int

type Outline {
  ledger: Ledger = Ledger {},
  units: Map<UnitNumber, Unit> = Map(),
  lists: Map<ListNumber, CrowdedList> = Map(),
  last_number: Int = 0,
  // The followers that have been filed since the last round.
  followers: List<Sighting> = [],
}

// What's mended as one: an entry of a crowded list, or with no `position`, the whole document.
type Unit {
  position: Position?,
  rank: Rank,
  filings: List<Frozen<Filing>> = [],
  lists: List<ListNumber> = [],
}

// An entry's list, and its index among that list's original entries.
type Position { list: ListNumber, index: Size }

// A crowded list inside the unit `owner`. `count` of its entries have room, and those from `next`
// on are over the limit. `units` may still name some that have been removed.
type CrowdedList {
  source: Frozen<Source>,
  owner: UnitNumber,
  units: List<UnitNumber> = [],
  count: Int = 0,
  next: Size,
}

// All that's needed to mend one of a crowded list's entries by itself.
type Source { part: Part, size: Limits, entries: Tree, path: Location, rank: Rank, scopes: Scopes }

// The nearest scope of each kind that has one.
type Scopes = Map<Text, ScopeNumber>

// Ranks compare in document order. Each is that of the unit or list around it, and one more number.
type Rank = List<Size>

// How many entries were over a limit in the last round that mended the whole document, how often
// that number has changed, and whether it changed in that round.
type Backlog { size: Size? = none, changes: Int = 0, has_just_changed: Bool = false }

// An outline costs more than a round, and one change may only be one loss that let one entry in.
// A second shows that the entries which are let in get lost too.
const min_changes_for_outline = 2

fn Backlog.record(edit self, repairs: [Repair]) {
  size = repairs.count(repair => repair.problem.reason is :over_limit(_))
  @has_just_changed = @size is some(last) and last != size
  if @has_just_changed { @changes += 1 }
  @size = size
}

// Whether entries keep being let in, and enough are left to be worth an outline.
fn Backlog.is_draining(self) -> Bool {
  @has_just_changed
    and @changes >= min_changes_for_outline
    and @size is some(size)
    and size > max_excess_uncrowded
}

// Carries out the plan for a round that made `left` of the document, and goes on for as many rounds
// as it can without mending all of that again.
fn take_crowded_rounds(
  edit course: Course,
  edit rulings: Rulings,
  order: Order,
  left: Tree,
  repairs: [Repair],
) {
  var outline = Outline {}
  whole = outline.add_unit(none, [])
  origin = origin_of_document(repairs, rulings.moves)
  outline.visit(course.schema, course.document, left, origin, whole, Map())
  loop {
    (plan, units) = outline.ledger.take_plan(order, edit course.id_kinds) else return
    if course.last_moves.could_circle(plan) { return }
    course.carry_out(edit rulings, plan)

    outline.followers.clear()
    for unit in units {
      if not outline.mend_again(unit, rulings) { return }
    }

    // It takes a round of the whole document to end a trial, or to begin one.
    if order is :trial and not course.last_moves.is_empty() { return }
    if not course.last_moves.blocked(outline.followers).is_empty() { return }
  }
}

// Mends a unit again, unless it has been already, and fills any room that's left. Returns false
// if it's the whole document that has to be mended.
fn Outline.mend_again(edit self, unit: UnitNumber, rulings: Rulings) -> Bool {
  var current = unit
  while @units.get(current) is some(found) {
    Position { list, index } = found.position else return false
    @remove(current)
    @list(list).count -= 1
    @admit(list, index, rulings)
    source = @list(list).source
    while @list(list).count < source.size.max and @list(list).next < size_of(source.entries) {
      @admit(list, @list(list).next, rulings)
      @list(list).next += 1
    }

    // A list that's too short fails, and what that costs is decided further up.
    if @list(list).count >= source.size.min { break }
    current = @list(list).owner
  }

  true
}

// Mends one of a list's original entries, and adds it unless it's dropped.
fn Outline.admit(edit self, list: ListNumber, index: Size, rulings: Rulings) {
  source = @list(list).source
  (step, original) = entry_at(source.entries, index)
  path = source.path.child(step)
  own = rulings.at(path)
  (left, repairs) = match take settle(source.part, original, Location([]), own) {
    :intact => (copy original, List<Repair>())
    :changed(replacement, inner) => (replacement else return, inner)
    :failed(_) => panic("only droppable entries can be over the limit")
  }

  origin = Origin { ..origin_of_document(repairs, own.moves), path, is_optional: true }
  @add_entry(list, index, left, origin)
}

// allow(may-not-terminate): a crowded list inside this entry is at least one level down the schema.
fn Outline.add_entry(edit self, list: ListNumber, index: Size, left: Tree, origin: Origin) {
  source = @list(list).source
  unit = @add_unit(Position { list, index }, source.rank + [index])
  @list(list).units.push(unit)
  @list(list).count += 1
  (step, original) = entry_at(source.entries, index)
  @visit_entry(source.part, step, original, left, origin, unit, source.scopes)
}

// allow(may-not-terminate): each call is one crowded list deeper in the document.
fn Outline.remove(edit self, unit: UnitNumber) {
  found = @units.swap_remove(unit) else return
  @ledger.remove(unit, found.filings)
  for number in found.lists {
    list = @lists.swap_remove(number) else panic("a list is in just one unit")
    for inner in list.units { @remove(inner) }
  }
}

// Adds the filings and crowded lists in `left`, which is what a round has made of `original`.
// allow(deep-input): it goes no deeper than the schema does, however deep the document is.
fn Outline.visit(
  edit self,
  schema: Schema,
  original: Tree,
  left: Tree,
  origin: Origin,
  unit: UnitNumber,
  scopes: Scopes,
) {
  match site_at(schema, left) {
    :nothing => {}
    :mark(_, mark) => if id_in(left) is some(id) {
      @note(origin.sighting(mark, id, :value), unit, scopes)
    }
    :items(part, size, items) => {
      kept = kept_items(part, original, items, origin)
      @visit_entries(kept, size, original, origin, unit, scopes)
    }
    :members(layout, members) => {
      kept = kept_members(layout, original, members)
      @visit_entries(kept, layout.size, original, origin, unit, scopes)
    }
    :wrapper(inner) => @visit(inner, original, left, origin, unit, scopes)
    :scope(inner, kind) => {
      var nearest = copy scopes
      nearest[kind] = ScopeNumber(@new_number())
      @visit(inner, original, left, origin, unit, nearest)
    }
  }
}

// Visits what's kept of a list or an object. If that's crowded, each entry is a unit of its own.
fn Outline.visit_entries(
  edit self,
  kept: [Kept],
  size: Limits,
  original: Tree,
  origin: Origin,
  unit: UnitNumber,
  scopes: Scopes,
) {
  last = kept.last() else return
  var crowded: ListNumber? = none
  if size_of(original) - size.max > max_excess_uncrowded {
    // A record has no maximum, so all these entries have the same part.
    rank = @next_rank(unit)
    source = Source { part: last.part, size, entries: original, path: origin.path, rank, scopes }
    next = if kept.size == size.max { last.index + 1 } else { size_of(original) }
    crowded = @add_list(CrowdedList { source: Frozen.of(source), owner: unit, next })
  }

  for Kept { index, part, left } in kept {
    (step, entry) = entry_at(original, index)
    inner = match step {
      :item(_) => origin.item(index, part)
      :member(name) => origin.member(name, part)
    }

    match crowded {
      some(list) => @add_entry(list, index, left, inner)
      none => @visit_entry(part, step, entry, left, inner, unit, scopes)
    }
  }
}

fn Outline.visit_entry(
  edit self,
  part: Part,
  step: Step,
  original: Tree,
  left: Tree,
  origin: Origin,
  unit: UnitNumber,
  scopes: Scopes,
) {
  if part.name_mark is some(mark) and step is :member(name) {
    @note(origin.sighting(mark, :text(name), :name), unit, scopes)
  }

  @visit(part.schema, original, left, origin, unit, scopes)
}

fn Outline.note(edit self, take sighting: Sighting, unit: UnitNumber, scopes: Scopes) {
  if sighting.mobility is :follower(_) { @followers.push(sighting) }

  // The whole document is scope 0.
  scope = scopes.get(sighting.mention.label.kind) else ScopeNumber(0)
  filing = Frozen.of(Filing { sighting, scope, unit, rank: @next_rank(unit) })
  @ledger.add(filing)
  @unit(unit).filings.push(filing)
}

fn Outline.add_unit(edit self, position: Position?, take rank: Rank) -> UnitNumber {
  number = UnitNumber(@new_number())
  @units[number] = Unit { position, rank }
  number
}

fn Outline.add_list(edit self, take list: CrowdedList) -> ListNumber {
  number = ListNumber(@new_number())
  @unit(list.owner).lists.push(number)
  @lists[number] = list
  number
}

fn Outline.next_rank(self, unit: UnitNumber) -> Rank {
  found = @unit(unit)
  found.rank + [found.filings.size + found.lists.size]
}

fn Outline.new_number(edit self) -> Int {
  @last_number += 1
  @last_number
}

fn Outline.unit(self, number: UnitNumber) -> edit Unit {
  @units.get(number) else panic("nothing is added to a removed unit")
}

fn Outline.list(self, number: ListNumber) -> edit CrowdedList {
  @lists.get(number) else panic("a list outlasts its units")
}

type Index = Size where it < Size.max_items()

// What a round has left of an entry, and that entry's original index. Inside a fallback, entries
// may be left out or match up wrongly, but it has no ids or references to misplace.
type Kept { index: Index, part: read Part, left: read Tree }

fn kept_items(part: Part, original: Tree, items: [Tree], origin: Origin) -> List<Kept> {
  :list(before) = original else return []
  var kept = List<Kept>(), indexes = origin.item_indexes()
  for position, left in items {
    index = indexes.original(position)
    if index < before.size { kept.push(Kept { index, part, left }) }
  }

  kept
}

// Members keep their names and their order. Filled ones come last, and are left out.
fn kept_members(layout: Layout, original: Tree, members: json.Fields) -> List<Kept> {
  :object(before) = original else return []
  var kept = List<Kept>()
  for index, name in before.names {
    if members.names.get(kept.size) == name {
      kept.push(Kept { index, part: layout.part_for(name), left: members.values[kept.size] })
    }
  }

  kept
}

fn size_of(collection: Tree) -> Size {
  match collection {
    :list(items) => items.size
    :object(members) => members.names.size
    else => 0
  }
}

fn entry_at(collection: Tree, index: Size) -> (Step, read Tree) {
  match collection {
    :list(items) if index < items.size => (:item(index), items[index])
    :object(members) if index < members.names.size =>
      (:member(members.names[index]), members.values[index])
    else => panic("an index is checked against its collection's size")
  }
}
