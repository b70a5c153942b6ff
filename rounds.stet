// Losing an id can cost the references to it, so a document is mended in rounds.

part of salvage

// What has been ruled out, and why, by its path in the original document. It's only public so that
// claims can name it.
pub type Rulings { tree: PathTree<Ruling> }
type Ruling { target: Target, reason: Reason }

// A member's name has the same path as its value.
type Target = name | value

const no_rulings = Rulings { tree: PathTree() }

fn Rulings.item(self, index: Size) -> Rulings { Rulings { tree: @tree.item(index) } }
fn Rulings.member(self, name: Str) -> Rulings { Rulings { tree: @tree.member(name) } }

fn Rulings.against(self, target: Target) -> Reason? {
  claim (result is not none) == is_ruled_out(self, target)

  @tree.notes().first_where(ruling => ruling.target == target)?.reason
}

// Each round starts again from the original, so that its repairs tell the whole story. What's ruled
// out is never left in a later round, so there's at most one for each id or reference, and one
// more.
fn mend_in_rounds(schema: Schema, document: Tree, edit rulings: Rulings) -> Outcome {
  claim is_right_outcome(schema, document, Location([]), result, rulings)
  claim is_last_round(schema, document, rulings)
  claim if is_last_round(schema, document, old rulings) { identical(rulings, old rulings) }

  loop {
    outcome = mend(schema, document, Location([]), rulings)
    survey = match outcome {
      :intact => survey_of(schema, document)
      :repaired(left, repairs) => survey_of(schema, left, repairs)
      :failed(_) => return outcome
    }

    if survey.is_clean() { return outcome }

    // So a schema without marks never takes a second round.
    prove schema.has_marks
    rule_out(edit rulings, survey)
  }
}

// Dangling references go first, since losing them may take away the ids that others repeat.
fn rule_out(edit rulings: Rulings, take survey: Survey) {
  var faults = if survey.dangling.is_empty() { take survey.repeats } else { take survey.dangling }
  faults.sort_by_int(fault => fault.sighting.order)
  rulings.tree.add(faults.map(fault => {
    (fault.sighting.path, Ruling { target: fault.sighting.target, reason: fault.reason })
  }))
}
