// In a list or a map that's over its maximum, each entry that's lost lets another in, which may be
// lost in turn. That can take a round for each entry. So while a round only changes entries of such
// a queue, just those are mended again, and a ledger says what the next round would find.

part of salvage

// Rules around a queue aren't checked between its rounds. So a list or a map that's no more than
// this over its maximum, which can only add a few rounds, isn't treated as one.
const max_excess_without_queue = 8

// A list or a map inside the seat `owner`. `count` of its entries are seated, and those from `next`
// on are waiting for room.
type Queue { place: Frozen<Place>, owner: Int, seats: List<Int> = [], count: Int = 0, next: Size }

// Where a queue's original entries are, and which scope of each kind is nearest to them.
type Place { layout: Layout, entries: Tree, path: Location, rank: List<Size>, scopes: Scopes }
type Scopes = Map<Text, Int>

// What's mended as one: an entry of a queue, or else the whole document. `lines` and `queues` are
// the ones directly inside it.
type Seat {
  entry: Entry?,
  rank: List<Size>,
  lines: List<Frozen<Line>> = [],
  queues: List<Int> = [],
}

type Entry { queue: Int, index: Size }

// Seats, queues and scopes are numbered as they're found, so an outer seat's number is the lower.
type Seating {
  id_kinds: Set<Text>,
  ledger: Ledger = Ledger {},
  seats: Map<Int, Seat> = Map(),
  queues: Map<Int, Queue> = Map(),
  last_number: Int = 0,
  // The followers that have been seated since the last round.
  followers: List<Sighting> = [],
}

// Returns true if entries have been let in before, and again in this round, and more are waiting.
fn Course.notices_queue(edit self, repairs: [Repair]) -> Bool {
  waiting = repairs.count(repair => repair.problem.reason is :over_limit(_))
  has_changed = @waiting_counts.last() != waiting
  if has_changed { @waiting_counts.push(waiting) }
  has_changed and @waiting_counts.size > 2 and waiting > max_excess_without_queue
}

// Does what `rule_out` would about this round's result, and goes on for as many rounds as it can
// without mending the whole document.
fn Course.rule_out_in_queues(edit self, edit rulings: Rulings, left: Tree, repairs: [Repair]) {
  var seating = Seating { id_kinds: id_kinds_in(@schema, @document) }
  whole = seating.add_seat(none, [])
  seating.visit(@schema, @document, left, origin_of_document(repairs, rulings.moves), whole, Map())
  loop {
    lines = seating.ledger.take_faults(@is_trial)
    survey = seating.ledger.survey(lines)
    if lines.is_empty() or @could_circle(survey) { return }
    @rule_out(edit rulings, survey)
    @had_repeats = seating.ledger.repeat_count > 0

    seating.followers.clear()
    for seat in lines.map(line => line.seat).sorted() {
      if not seating.mend_again(seat, rulings) { return }
    }

    has_ended_trial = @is_trial and not @just_moved.is_empty()
    if has_ended_trial or not @blocked_strays(seating.followers).is_empty() { return }
  }
}

// Mends a seat's entry, unless it has been already, and fills any room that's left. Returns false
// if it's the whole document that has to be mended.
fn Seating.mend_again(edit self, seat: Int, rulings: Rulings) -> Bool {
  var current = seat
  while @seats.get(current) is some(found) {
    Entry { queue, index } = found.entry else return false
    @vacate(current)
    @queue(queue).count -= 1
    @admit(queue, index, rulings)
    place = @queue(queue).place
    while @queue(queue).count < place.layout.size.max
        and @queue(queue).next < size_of(place.entries) {
      @admit(queue, @queue(queue).next, rulings)
      @queue(queue).next += 1
    }

    // A queue that's too short fails, and what that costs is decided further up.
    if @queue(queue).count >= place.layout.size.min { break }
    current = @queue(queue).owner
  }

  true
}

// Mends one of a queue's original entries, and seats it unless it's dropped.
fn Seating.admit(edit self, queue: Int, index: Size, rulings: Rulings) {
  place = @queue(queue).place
  (step, original) = entry_at(place.entries, index)
  path = place.path.child(step)
  own = rulings.at(path)
  (left, repairs) = match take settle(place.layout.others, original, Location([]), own) {
    :intact => (copy original, List<Repair>())
    :changed(replacement, inner) => (replacement else return, inner)
    :failed(_) => panic("only droppable entries can be waiting for room")
  }

  origin = Origin { ..origin_of_document(repairs, own.moves), path, is_optional: true }
  @seat(queue, index, left, origin)
}

// allow(may-not-terminate): a queue inside this entry is at least one level down the schema.
fn Seating.seat(edit self, queue: Int, index: Size, left: Tree, origin: Origin) {
  place = @queue(queue).place
  seat = @add_seat(Entry { queue, index }, place.rank + [index])
  @queue(queue).seats.push(seat)
  @queue(queue).count += 1
  (step, original) = entry_at(place.entries, index)
  @visit_entry(place.layout.others, step, original, left, origin, seat, place.scopes)
}

// allow(may-not-terminate): each call is one queue deeper in the document.
fn Seating.vacate(edit self, seat: Int) {
  found = @seats.swap_remove(seat) else return
  @ledger.vacate(seat, found.lines)
  for number in found.queues {
    queue = @queues.swap_remove(number) else panic("a queue is in just one seat")
    for inner in queue.seats { @vacate(inner) }
  }
}

// Adds the lines and queues in `left`, which is what a round has made of `original`.
// allow(deep-input): it goes no deeper than the schema does, however deep the document is.
fn Seating.visit(
  edit self,
  schema: Schema,
  original: Tree,
  left: Tree,
  origin: Origin,
  seat: Int,
  scopes: Scopes,
) {
  if not schema.has_marks { return }
  match schema.shape {
    :simple(_) | :forbidden => {}
    :marked(_, mark) => if id_in(left) is some(id) {
      @note(origin.sighting(mark, id, :value), seat, scopes)
    }
    :list(others, size) => {
      layout = Layout { is_record: false, fields: [], others, size }
      @visit_entries(layout, original, left, origin, seat, scopes)
    }
    :object(layout) => @visit_entries(layout, original, left, origin, seat, scopes)
    :tagged(choice) => if choice.find_case(left) is some(index) {
      @visit(choice.cases[index].schema, original, left, origin, seat, scopes)
    }
    :nullable(inner) | :checked(inner, _) => @visit(inner, original, left, origin, seat, scopes)
    :scoped(inner, kind) => {
      var nearest = copy scopes
      nearest[kind] = @new_number()
      @visit(inner, original, left, origin, seat, nearest)
    }
  }
}

fn Seating.visit_entries(
  edit self,
  layout: Layout,
  original: Tree,
  left: Tree,
  origin: Origin,
  seat: Int,
  scopes: Scopes,
) {
  kept = kept_indexes(original, left, origin)
  last = kept.last() else return
  var queue: Int? = none
  if size_of(original) - layout.size.max > max_excess_without_queue {
    next = if kept.size == layout.size.max { last + 1 } else { size_of(original) }
    place = Place { layout, entries: original, path: origin.path, rank: @next_rank(seat), scopes }
    number = @new_number()
    @queues[number] = Queue { place: Frozen.of(place), owner: seat, next }
    @seat_numbered(seat).queues.push(number)
    queue = number
  }

  for position, index in kept {
    (step, entry) = entry_at(original, index)
    part: read Part = if step is :member(name) { layout.part_for(name) } else { layout.others }
    inner = match step {
      :item(_) => origin.item(index, part)
      :member(name) => origin.member(name, part)
    }

    mended = entry_at(left, position).1
    match queue {
      some(number) => @seat(number, index, mended, inner)
      none => @visit_entry(part, step, entry, mended, inner, seat, scopes)
    }
  }
}

fn Seating.visit_entry(
  edit self,
  part: Part,
  step: Step,
  original: Tree,
  left: Tree,
  origin: Origin,
  seat: Int,
  scopes: Scopes,
) {
  if part.name_mark is some(mark) and step is :member(name) {
    @note(origin.sighting(mark, :text(name), :name), seat, scopes)
  }

  @visit(part.schema, original, left, origin, seat, scopes)
}

fn Seating.note(edit self, take sighting: Sighting, seat: Int, scopes: Scopes) {
  kind = sighting.mention.label.kind
  if not @id_kinds.has(kind) { sighting.mobility = :fixed }
  if sighting.mobility is :follower(_) { @followers.push(sighting) }

  // The whole document is scope 0.
  scope = scopes.get(kind) else 0
  line = Frozen.of(Line { sighting, scope, seat, rank: @next_rank(seat) })
  @ledger.add(line)
  @seat_numbered(seat).lines.push(line)
}

fn Seating.add_seat(edit self, entry: Entry?, take rank: List<Size>) -> Int {
  number = @new_number()
  @seats[number] = Seat { entry, rank }
  number
}

fn Seating.next_rank(self, seat: Int) -> List<Size> {
  found = @seat_numbered(seat)
  found.rank + [found.lines.size + found.queues.size]
}

fn Seating.new_number(edit self) -> Int {
  @last_number += 1
  @last_number
}

fn Seating.seat_numbered(self, number: Int) -> edit Seat {
  @seats.get(number) else panic("nothing is added to a vacated seat")
}

fn Seating.queue(self, number: Int) -> edit Queue {
  @queues.get(number) else panic("a queue outlasts its seats")
}

// Returns the original index of each of the entries that are left, apart from filled members. If
// `left` is a fallback, they may match up wrongly, but it then has no ids or references to
// misplace.
fn kept_indexes(original: Tree, left: Tree, origin: Origin) -> List<Size> {
  var kept = List<Size>()
  for index in 0..size_of(original) {
    is_kept = match (original, left) {
      (:list(_), :list(items)) =>
        kept.size < items.size and origin.drops.item(index).notes().is_empty()
      (:object(before), :object(after)) => after.names.get(kept.size) == before.names.get(index)
      else => false
    }

    if is_kept { kept.push(index) }
  }

  kept
}

fn size_of(collection: Tree) -> Size {
  match collection {
    :list(items) => items.size
    :object(members) => members.names.size
    else => 0
  }
}

fn entry_at(collection: Tree, index: Size) -> (Step, read Tree) {
  match collection {
    :list(items) if index < items.size => (:item(index), items[index])
    :object(members) if index < members.names.size =>
      (:member(members.names[index]), members.values[index])
    else => panic("an index is checked against its collection's size")
  }
}
