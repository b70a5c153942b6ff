// Losing an id can cost the references to it, so a document is mended in rounds.

part of salvage

// What has been ruled out, and why, by its path in the original document. It's only public so that
// claims can name it.
pub type Rulings { tree: PathTree<Ruling>, moves: Moves }
type Ruling { target: Target, reason: Reason }

// The values that some of the references in `tree` are given instead. None means that there's no id
// to move to.
type Moves = PathTree<Tree?>

// A member's name has the same path as its value.
type Target = name | value

const no_rulings = Rulings { tree: PathTree(), moves: PathTree() }

fn Rulings.item(self, index: Size) -> Rulings {
  Rulings { tree: @tree.item(index), moves: @moves.item(index) }
}

fn Rulings.member(self, name: Str) -> Rulings {
  Rulings { tree: @tree.member(name), moves: @moves.member(name) }
}

fn Rulings.without_moves(self) -> Rulings { Rulings { tree: @tree, moves: PathTree() } }
fn Rulings.destination(self) -> Tree? { try @moves.notes().first() }

fn Rulings.against(self, target: Target) -> Reason? {
  claim (result is not none) == is_ruled_out(self, target)

  @tree.notes().first_where(ruling => ruling.target == target)?.reason
}

// Each round starts again from the original, so that its repairs tell the whole story. Only so much
// can be ruled out, and a reference only needs a new destination after something has been.
fn mend_in_rounds(schema: Schema, document: Tree, edit rulings: Rulings) -> Outcome {
  claim is_right_outcome(schema, document, Location([]), result, rulings)
  claim is_last_round(schema, document, rulings)
  claim if (old rulings).moves.is_empty() and is_last_round(schema, document, old rulings) {
    identical(rulings, old rulings)
  }

  loop {
    outcome = mend(schema, document, Location([]), rulings)
    survey = match outcome {
      :intact => survey_of(schema, document)
      :repaired(left, repairs) => survey_of(schema, left, repairs, rulings.moves)
      :failed(_) => return outcome
    }

    if survey.is_clean() and survey.strays.is_empty() { return outcome }

    // So a schema without marks never takes a second round.
    prove schema.has_marks
    rule_out(edit rulings, survey)
  }
}

// Dangling references go first, since losing them may take away the ids that others repeat.
fn rule_out(edit rulings: Rulings, take survey: Survey) {
  are_references_settled = survey.dangling.is_empty() and survey.strays.is_empty()
  if not survey.strays.is_empty() {
    rulings.moves.put(moves_for(take survey.strays, survey.dangling))
  }

  var faults = if are_references_settled { take survey.repeats } else { take survey.dangling }

  // A moved reference keeps its first ruling, which names its original value.
  faults.retain(fault => fault.sighting.mobility is not :moved)
  faults.sort_by_int(fault => fault.sighting.order)
  rulings.tree.add(faults.map(fault => {
    (fault.sighting.path, Ruling { target: fault.sighting.target, reason: fault.reason })
  }))
}

// Losing a reference can change which id is first, and one that can't take the first id is lost for
// good. So the fixed references are lost first, and then the strays with no id to move to. Until
// its turn comes, a stray is moved to the value that it already has.
fn moves_for(take strays: List<Stray>, dangling: [Fault]) -> List<(Location, Tree?)> {
  is_any_fixed = dangling.any(fault => fault.sighting.mobility is :fixed)
  is_any_stranded = strays.any(stray => stray.first is none)
  strays.sort_by_int(stray => stray.sighting.order)
  strays.map(stray => {
    has_to_wait = is_any_fixed or is_any_stranded and stray.first is not none
    id = if has_to_wait { some(stray.sighting.mention.label.id) } else { stray.first }
    (stray.sighting.path, id.map(value_of))
  })
}
