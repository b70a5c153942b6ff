// What's done about the faults that a round leaves. A survey of the whole document can find them,
// and so can the ledger of its crowded lists, but only this file decides what comes of them.

part of salvage

// A reference that dangles and can't move, one that has to move, or an id that repeats another.
type Fault = dangling(Sighting) | stray(Stray) | repeat(Repeat)

// A round takes just one stage, since losing a reference can change which id is first, and may take
// away the ids that others repeat. A stray is stranded if it has no id to move to.
type Stage = lose_dangling | lose_stranded | move | lose_repeats

table Order | stages: [Stage; 4] {
  usual     | [:lose_dangling, :lose_stranded, :move, :lose_repeats]
  trial     | [:lose_dangling, :lose_stranded, :lose_repeats, :move]
}

// A round's stage, and its faults in document order. They include strays whose stage comes later.
// `has_repeats` says whether any id repeats, even if that isn't among the faults yet.
type Plan { stage: Stage, faults: List<Fault>, has_repeats: Bool }

// Returns the first stage that has a fault, and all that was found on the way to it. `find` gives a
// stage's faults, unless it has already. At the first stage, it has to give each reference that has
// begun to dangle, since even one that will move later is ruled out at once.
fn Order.choose<Found: Owned>(
  self,
  find: fn(Stage) -> List<Found>,
  stage_of: fn(Found) -> Stage,
) -> (Stage, List<Found>)? {
  var found = List<Found>()
  for stage in @stages {
    found.append(find(stage))
    if found.any(fault => stage_of(fault) == stage) { return (stage, found) }
  }

  none
}

fn Fault.stage(self) -> Stage {
  match self {
    :dangling(_) => :lose_dangling
    :stray(stray) => stray.stage()
    :repeat(_) => :lose_repeats
  }
}

fn Stray.stage(self) -> Stage {
  if @first is none { :lose_stranded } else { :move }
}

fn Fault.sighting(self) -> read Sighting {
  match self {
    :dangling(sighting) => sighting
    :stray(stray) => stray.sighting
    :repeat(repeat) => repeat.sighting
  }
}

fn only_strays(take faults: List<Fault>) -> List<Stray> {
  var strays = List<Stray>()
  for fault in take faults {
    if take fault is :stray(stray) { strays.push(stray) }
  }

  strays
}

// A follower keeps its first ruling, which names its original value.
fn Fault.new_ruling(self) -> (Location, Ruling)? {
  sighting = @sighting()
  if sighting.mobility is :follower(_) { return none }
  Label { kind, id } = sighting.mention.label
  reason: Reason = match self {
    :dangling(_) | :stray(_) => :dangling_reference(kind, id)
    :repeat(repeat) => :repeated_id(kind, id, repeat.first)
  }

  (sighting.path, Ruling { target: sighting.target, reason })
}

// Waiting is no use to a reference if the document has no id of its kind at all, and it could keep
// a good entry out meanwhile. So it's treated as if it hadn't asked to move.
fn fault_of(take stray: Stray, edit id_kinds: IdKinds) -> Fault {
  if stray.first is none and not id_kinds.has(stray.sighting.mention.label.kind) {
    :dangling(take stray.sighting)
  } else {
    :stray(stray)
  }
}

// Takes the plan out of a survey that isn't settled.
fn Survey.take_plan(edit self, order: Order, edit id_kinds: IdKinds) -> Plan {
  has_repeats = not @repeats.is_empty()
  (stage, found) = order.choose(next => @take_faults(next, edit id_kinds), fault => fault.stage())
    else panic("a survey that isn't settled has a fault")
  var faults = found
  faults.sort_by_int(fault => fault.sighting().order)
  Plan { stage, faults, has_repeats }
}

fn Survey.take_faults(edit self, stage: Stage, edit id_kinds: IdKinds) -> List<Fault> {
  var faults = List<Fault>()
  match stage {
    :lose_dangling => {
      // The others that dangle are strays too.
      for sighting in replace(edit @dangling, []) {
        if sighting.mobility is :fixed { faults.push(:dangling(sighting)) }
      }

      for stray in replace(edit @strays, []) { faults.push(fault_of(stray, edit id_kinds)) }
    }
    :lose_stranded | :move => {}
    :lose_repeats => for repeat in replace(edit @repeats, []) { faults.push(:repeat(repeat)) }
  }

  faults
}
