// Where the references that have dangled are moved to.

part of salvage

// The value that a ruled-out reference is given instead. None means that there's no id to move to.
type Move { serial: Serial, destination: Frozen<Id>? }

// The optional references' moves are kept apart, since a broken rule gives up on those first.
type Moves { essential: PathTree<Move> = PathTree(), optional: PathTree<Move> = PathTree() }

fn Moves.is_empty(self) -> Bool { @essential.is_empty() and @optional.is_empty() }
fn Moves.has_both_sorts(self) -> Bool { not @essential.is_empty() and not @optional.is_empty() }

fn Moves.item(self, index: Size) -> Moves {
  Moves { essential: @essential.item(index), optional: @optional.item(index) }
}

fn Moves.member(self, name: Str) -> Moves {
  Moves { essential: @essential.member(name), optional: @optional.member(name) }
}

// Returns the move of this value itself.
fn Moves.own(self) -> read Move? { @essential.notes().first() else @optional.notes().first() }

// Moves the strays whose stage this is, and holds the rest. One that can't take the first id is
// lost for good, so it mustn't be offered one before its turn.
fn Moves.move_or_hold(edit self, strays: [Stray], stage: Stage) {
  @put(strays.map(stray => {
    if stray.stage() == stage { (stray.sighting, stray.first) } else { held(stray.sighting) }
  }))
}

fn Moves.hold(edit self, followers: [Sighting]) { @put(followers.map(follower => held(follower))) }

// Holds these followers, and leaves any other with nowhere to move to.
fn Moves.keep_only(edit self, followers: [Sighting]) {
  self = Moves {}
  @hold(followers)
}

// A follower has been ruled out, so it only stays in the document while it has somewhere to move
// to. To hold it as it is, it's moved to the value that it had when it was sighted.
fn held(follower: Sighting) -> (Sighting, Frozen<Id>?) {
  (follower, Frozen.of(follower.mention.label.id))
}

// Gives each of these followers, which have to be in document order, its destination.
fn Moves.put(edit self, moves: [(Sighting, Frozen<Id>?)]) {
  var essential = List<(Location, Move)>(), optional = List<(Location, Move)>()
  for (sighting, destination) in moves {
    edit notes = if sighting.is_optional { optional } else { essential }
    notes.push((sighting.path, Move { serial: sighting.serial(), destination }))
  }

  @essential.put(essential)
  @optional.put(optional)
}

type Serials { count: Int = 0 }

// Gives a serial to each stray that's dangling for the first time.
fn Serials.make_followers(edit self, edit strays: List<Stray>) {
  for edit stray in strays {
    if stray.sighting.mobility is :movable {
      stray.sighting.mobility = :follower(Serial(@count))
      @count += 1
    }
  }
}

// The strays that the last round moved, and whether any id was a repeat when it did.
type LastMoves { strays: List<Stray> = [], had_repeats: Bool = false }

fn LastMoves.is_empty(self) -> Bool { @strays.is_empty() }

// Returns the strays that were lost by moving while ids still repeated, given the followers that
// are left. A trial may save them.
fn LastMoves.blocked(self, followers: [Sighting]) -> List<Stray> {
  if @had_repeats { missing_from(followers, @strays) } else { [] }
}

// A move that breaks a rule can cost a reference, and so the first id. The others' next move could
// mend the rule and bring that id back, without end, unless the references that are lost stay so.
fn LastMoves.could_circle(self, next: Plan) -> Bool {
  not @is_empty()
    and next.stage is :move
    and next.faults.any(fault => fault.sighting().mobility is :follower(_))
}

fn missing_from(sightings: [Sighting], strays: [Stray]) -> List<Stray> {
  if strays.is_empty() { return [] }
  serials = Set.of(sightings.map(sighting => sighting.serial()))
  strays.filter(stray => not serials.has(stray.sighting.serial()))
}
