// Keeps track of a document's ids and references as entries come and go, so that what's wrong with
// them is found in time that depends on what changed.

part of salvage

// A sighting as it's filed, with where it is in the outline that crowds.stet describes.
type Filing { sighting: Sighting, scope: ScopeNumber, unit: UnitNumber, rank: Rank }

// The filings that have one label in one scope. `references` are those that have never dangled.
type LabelGroup {
  id_count: Int = 0,
  ids: List<Frozen<Filing>> = [],
  references: List<Frozen<Filing>> = [],
}

// The filings that have one kind in one scope. A follower is `checked` while it's known to have the
// id `followed`.
type KindGroup {
  ids: Heap<Frozen<Filing>> = Heap(),
  // The id that was last found to be first, which all its strays share.
  first: Frozen<Id>? = none,
  followed: Frozen<Id>? = none,
  checked: List<Frozen<Filing>> = [],
  unchecked: List<Frozen<Filing>> = [],
}

// A filing stays in its lists once its unit has been removed, until it's next come across.
type Ledger {
  by_label: Map<(ScopeNumber, Label), LabelGroup> = Map(),
  by_kind: Map<(ScopeNumber, Text), KindGroup> = Map(),
  removed: Set<UnitNumber> = Set(),
  repeat_count: Int = 0,
  // The filings around which each sort of fault has yet to be looked for.
  may_dangle: List<Frozen<Filing>> = [],
  may_strand: List<Frozen<Filing>> = [],
  may_stray: List<Frozen<Filing>> = [],
  may_repeat: List<Frozen<Filing>> = [],
}

fn Filing.label(self) -> (ScopeNumber, Label) { (@scope, @sighting.mention.label) }
fn Filing.kind(self) -> (ScopeNumber, Text) { (@scope, @sighting.mention.label.kind) }
fn Filing.is_id(self) -> Bool { @sighting.mention.role is :id }
fn comes_first(a: Frozen<Filing>, b: Frozen<Filing>) -> Bool { a.rank < b.rank }

fn Ledger.add(edit self, filing: Frozen<Filing>) {
  if filing.is_id() {
    edit group = @by_label.get_or_insert(filing.label(), LabelGroup {})
    group.ids.push(filing)
    group.id_count += 1
    if group.id_count > 1 {
      @repeat_count += 1
      @may_repeat.push(filing)
    }

    @by_kind.get_or_insert(filing.kind(), KindGroup {}).ids.push(filing, comes_first)
    @may_strand.push(filing)
  } else if filing.sighting.mobility is :follower(_) {
    @by_kind.get_or_insert(filing.kind(), KindGroup {}).unchecked.push(filing)
    @may_strand.push(filing)
  } else {
    @by_label.get_or_insert(filing.label(), LabelGroup {}).references.push(filing)
    @may_dangle.push(filing)
  }
}

// Forgets a unit, given all its filings.
fn Ledger.remove(edit self, unit: UnitNumber, filings: [Frozen<Filing>]) {
  @removed.add(unit)
  for filing in filings {
    if not filing.is_id() { continue }
    edit group = @by_label.get(filing.label()) else panic("each id was added")
    group.id_count -= 1
    if group.id_count > 0 { @repeat_count -= 1 } else { @may_dangle.push(filing) }
    @may_strand.push(filing)
  }
}

type Finding { fault: Fault, filing: Frozen<Filing> }

// Returns the next round's plan, if there's a fault, and the units that it changes, outer ones
// first. Its faults aren't found again, so those units have to be removed.
fn Ledger.take_plan(edit self, order: Order, edit id_kinds: IdKinds) -> (Plan, List<UnitNumber>)? {
  (stage, found) =
    try order.choose(next => @take_findings(next, edit id_kinds), finding => finding.fault.stage())

  var findings = found, faults = List<Fault>(), units = List<UnitNumber>()
  findings.sort_with((a, b) => comes_first(a.filing, b.filing))
  for finding in take findings {
    units.push(finding.filing.unit)
    faults.push(take finding.fault)
  }

  units.sort()
  (Plan { stage, faults, has_repeats: @repeat_count > 0 }, units)
}

fn Ledger.take_findings(edit self, stage: Stage, edit id_kinds: IdKinds) -> List<Finding> {
  filings = match stage {
    :lose_dangling => @take_dangling()
    :lose_stranded => @take_stranded()
    :move => @take_strays()
    :lose_repeats => @take_repeats()
  }

  filings.map(filing => Finding { fault: @fault_at(filing, edit id_kinds), filing })
}

fn Ledger.fault_at(edit self, filing: Filing, edit id_kinds: IdKinds) -> Fault {
  sighting = filing.sighting
  if filing.is_id() {
    first = @by_label.get(filing.label())?.ids.first() else panic("a repeat has a first id")
    :repeat(Repeat { sighting, first: first.sighting.path })
  } else if sighting.mobility is :fixed {
    :dangling(sighting)
  } else {
    fault_of(Stray { sighting, first: @first_id(filing) }, edit id_kinds)
  }
}

fn Ledger.take_dangling(edit self) -> List<Frozen<Filing>> {
  var filings = List<Frozen<Filing>>()
  for changed in replace(edit @may_dangle, []) {
    edit group = @by_label.get(changed.label()) else panic("each filing was added")
    if group.id_count == 0 { filings += replace(edit group.references, []) }
  }

  @still_there(filings)
}

fn Ledger.take_stranded(edit self) -> List<Frozen<Filing>> {
  var filings = List<Frozen<Filing>>()
  for changed in replace(edit @may_strand, []) {
    first = @first_id(changed)
    edit group = @by_kind.get(changed.kind()) else panic("each filing was added")
    if group.followed != first { group.unchecked += replace(edit group.checked, []) }
    group.followed = first
    if first is none { filings += replace(edit group.unchecked, []) }
    if not group.unchecked.is_empty() { @may_stray.push(changed) }
  }

  @still_there(filings)
}

fn Ledger.take_strays(edit self) -> List<Frozen<Filing>> {
  var filings = List<Frozen<Filing>>()
  for changed in replace(edit @may_stray, []) {
    edit group = @by_kind.get(changed.kind()) else panic("each filing was added")
    for filing in replace(edit group.unchecked, []) {
      if is_same_id(group.followed, filing.sighting.mention.label.id) {
        group.checked.push(filing)
      } else {
        filings.push(filing)
      }
    }
  }

  @still_there(filings)
}

fn Ledger.take_repeats(edit self) -> List<Frozen<Filing>> {
  var filings = List<Frozen<Filing>>()
  for changed in replace(edit @may_repeat, []) {
    edit group = @by_label.get(changed.label()) else panic("each id was added")
    group.ids.retain(filing => not @removed.has(filing.unit))
    group.ids.sort_with(comes_first)
    if group.ids.size > 1 { filings += group.ids.split_off(1) }
  }

  filings
}

// Returns the first id of this filing's kind and scope.
fn Ledger.first_id(edit self, filing: Filing) -> Frozen<Id>? {
  edit group = try @by_kind.get(filing.kind())
  while group.ids.peek() is some(first) and @removed.has(first.unit) { group.ids.pop(comes_first) }
  id = (try group.ids.peek()).sighting.mention.label.id
  if not is_same_id(group.first, id) { group.first = Frozen.of(id) }
  group.first
}

fn Ledger.still_there(self, take filings: List<Frozen<Filing>>) -> List<Frozen<Filing>> {
  filings.retain(filing => not @removed.has(filing.unit))
  filings
}
