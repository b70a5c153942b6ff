// Keeps track of a document's ids and references as entries come and go, so that what's wrong with
// them is found in time that depends on what changed.

part of salvage

// A sighting in a numbered scope and seat. Ranks compare in document order.
type Line { sighting: Sighting, scope: Int, seat: Int, rank: List<Size> }

// The lines that have one label in one scope. `references` are those that have never dangled.
type Namesakes {
  id_count: Int = 0,
  ids: List<Frozen<Line>> = [],
  references: List<Frozen<Line>> = [],
}

// The lines that have one kind in one scope. A follower is `checked` while it's known to have the
// id `followed`.
type Kin {
  ids: Heap<Frozen<Line>> = Heap(),
  followed: Id? = none,
  checked: List<Frozen<Line>> = [],
  unchecked: List<Frozen<Line>> = [],
}

// A line stays in its lists once its seat has been vacated, until it's next come across.
type Ledger {
  by_label: Map<(Int, Label), Namesakes> = Map(),
  by_kind: Map<(Int, Text), Kin> = Map(),
  vacated: Set<Int> = Set(),
  repeat_count: Int = 0,
  // The lines around which each sort of fault has yet to be looked for.
  may_dangle: List<Frozen<Line>> = [],
  may_strand: List<Frozen<Line>> = [],
  may_stray: List<Frozen<Line>> = [],
  may_repeat: List<Frozen<Line>> = [],
}

fn Line.label(self) -> (Int, Label) { (@scope, @sighting.mention.label) }
fn Line.kind(self) -> (Int, Text) { (@scope, @sighting.mention.label.kind) }
fn Line.is_id(self) -> Bool { @sighting.mention.role is :id }
fn comes_first(a: Frozen<Line>, b: Frozen<Line>) -> Bool { a.rank < b.rank }

fn Ledger.add(edit self, line: Frozen<Line>) {
  if line.is_id() {
    edit namesakes = @by_label.get_or_insert(line.label(), Namesakes {})
    namesakes.ids.push(line)
    namesakes.id_count += 1
    if namesakes.id_count > 1 {
      @repeat_count += 1
      @may_repeat.push(line)
    }

    @by_kind.get_or_insert(line.kind(), Kin {}).ids.push(line, comes_first)
    @may_strand.push(line)
  } else if line.sighting.mobility is :follower(_) {
    @by_kind.get_or_insert(line.kind(), Kin {}).unchecked.push(line)
    @may_strand.push(line)
  } else {
    @by_label.get_or_insert(line.label(), Namesakes {}).references.push(line)
    @may_dangle.push(line)
  }
}

// Forgets a seat, given all its lines.
fn Ledger.vacate(edit self, seat: Int, lines: [Frozen<Line>]) {
  @vacated.add(seat)
  for line in lines {
    if not line.is_id() { continue }
    edit namesakes = @by_label.get(line.label()) else panic("each id was added")
    namesakes.id_count -= 1
    if namesakes.id_count > 0 { @repeat_count -= 1 } else { @may_dangle.push(line) }
    @may_strand.push(line)
  }
}

// Returns the lines that the next round would rule out or move, in document order, as
// `Course.stage_for` chooses them. They aren't found again, so their seats have to be vacated.
fn Ledger.take_faults(edit self, is_trial: Bool) -> List<Frozen<Line>> {
  var lines = @take_dangling()
  if not lines.any(line => line.sighting.mobility is :fixed) {
    lines += @take_stranded()
    if lines.all(line => @first_id(line) is not none) {
      is_held_up = is_trial and @repeat_count > 0
      if not is_held_up { lines += @take_strays() }
      if lines.is_empty() or is_held_up { lines += @take_repeats() }
    }
  }

  lines.sort_with(comes_first)
  lines
}

// Describes the lines that `take_faults` returned, as a survey would.
fn Ledger.survey(edit self, lines: [Frozen<Line>]) -> Survey {
  var survey = Survey {}
  for order, line in lines {
    sighting = Sighting { ..line.sighting, order }
    Label { kind, id } = sighting.mention.label
    if line.is_id() {
      first = @by_label.get(line.label())?.ids.first() else panic("a repeat has a first id")
      survey.repeats.push(Fault { sighting, reason: :repeated_id(kind, id, first.sighting.path) })
      continue
    }

    if sighting.mobility is not :follower(_) {
      survey.dangling.push(Fault { sighting, reason: :dangling_reference(kind, id) })
    }

    if sighting.mobility is not :fixed {
      survey.strays.push(Stray { sighting, first: @first_id(line) })
    }
  }

  survey
}

fn Ledger.take_dangling(edit self) -> List<Frozen<Line>> {
  var lines = List<Frozen<Line>>()
  for changed in replace(edit @may_dangle, []) {
    edit namesakes = @by_label.get(changed.label()) else panic("each line was added")
    if namesakes.id_count == 0 { lines += replace(edit namesakes.references, []) }
  }

  @still_seated(lines)
}

fn Ledger.take_stranded(edit self) -> List<Frozen<Line>> {
  var lines = List<Frozen<Line>>()
  for changed in replace(edit @may_strand, []) {
    first = @first_id(changed)
    edit kin = @by_kind.get(changed.kind()) else panic("each line was added")
    if kin.followed != first { kin.unchecked += replace(edit kin.checked, []) }
    kin.followed = first
    if first is none { lines += replace(edit kin.unchecked, []) }
    if not kin.unchecked.is_empty() { @may_stray.push(changed) }
  }

  @still_seated(lines)
}

fn Ledger.take_strays(edit self) -> List<Frozen<Line>> {
  var lines = List<Frozen<Line>>()
  for changed in replace(edit @may_stray, []) {
    edit kin = @by_kind.get(changed.kind()) else panic("each line was added")
    for line in replace(edit kin.unchecked, []) {
      if kin.followed == line.sighting.mention.label.id {
        kin.checked.push(line)
      } else {
        lines.push(line)
      }
    }
  }

  @still_seated(lines)
}

fn Ledger.take_repeats(edit self) -> List<Frozen<Line>> {
  var lines = List<Frozen<Line>>()
  for changed in replace(edit @may_repeat, []) {
    edit namesakes = @by_label.get(changed.label()) else panic("each id was added")
    namesakes.ids.retain(line => not @vacated.has(line.seat))
    namesakes.ids.sort_with(comes_first)
    if namesakes.ids.size > 1 { lines += namesakes.ids.split_off(1) }
  }

  lines
}

// Returns the first id of this line's kind and scope.
fn Ledger.first_id(edit self, line: Line) -> Id? {
  edit kin = try @by_kind.get(line.kind())
  while kin.ids.peek() is some(first) and @vacated.has(first.seat) { kin.ids.pop(comes_first) }
  kin.ids.peek()?.sighting.mention.label.id
}

fn Ledger.still_seated(self, take lines: List<Frozen<Line>>) -> List<Frozen<Line>> {
  lines.retain(line => not @vacated.has(line.seat))
  lines
}
