// Losing an id can cost the references to it, so a document is mended in rounds.

part of salvage

// What has been ruled out, and why, by its path in the original document. It's only public so that
// claims can name it.
pub type Rulings { tree: PathTree<Ruling>, moves: Moves }
type Ruling { target: Target, reason: Reason }

// A member's name has the same path as its value.
type Target = name | value

const no_rulings = Rulings { tree: PathTree(), moves: Moves {} }

fn Rulings.item(self, index: Size) -> Rulings {
  Rulings { tree: @tree.item(index), moves: @moves.item(index) }
}

fn Rulings.member(self, name: Str) -> Rulings {
  Rulings { tree: @tree.member(name), moves: @moves.member(name) }
}

fn Rulings.at(self, path: Location) -> Rulings {
  var inner = copy self
  for step in path.steps() {
    inner = match step {
      :item(index) => inner.item(index)
      :member(name) => inner.member(name)
    }
  }

  inner
}

fn Rulings.without_moves(self) -> Rulings { Rulings { tree: @tree, moves: Moves {} } }

fn Rulings.without_optional_moves(self) -> Rulings {
  Rulings { tree: @tree, moves: Moves { essential: @moves.essential } }
}

fn Rulings.destination(self) -> Tree? { value_of((try (try @moves.own()).destination).value) }

fn Rulings.against(self, target: Target) -> Reason? {
  claim (result is not none) == is_ruled_out(self, target)

  @tree.notes().first_where(ruling => ruling.target == target)?.reason
}

// What's carried from one round to the next, apart from the rulings.
type Course {
  schema: Schema,
  document: read Tree,
  id_kinds: IdKinds,
  serials: Serials = Serials {},
  last_moves: LastMoves = LastMoves {},
  backlog: Backlog = Backlog {},
}

// Each round starts again from the original, so that its repairs tell the whole story. Only so much
// can be ruled out, and a reference only needs a new destination after something is lost for good.
fn mend_in_rounds(schema: Schema, document: Tree, edit rulings: Rulings) -> Outcome {
  claim is_right_outcome(schema, document, Location([]), result, rulings)
  claim is_last_round(schema, document, rulings)
  claim if (old rulings).moves.is_empty() and is_last_round(schema, document, old rulings) {
    identical(rulings, old rulings)
  }

  var course = Course { schema, document, id_kinds: IdKinds { schema, document } }
  loop {
    outcome = mend(schema, document, Location([]), rulings)
    survey = survey_after(schema, document, outcome, rulings)
    blocked = course.last_moves.blocked(survey.followers)
    if save_by_trial(edit course, edit rulings, blocked) { continue }
    if survey.is_settled() { return outcome }

    // So a schema without marks never takes a second round.
    prove schema.has_marks
    course.advance(edit rulings, :usual, outcome, survey)
  }
}

// A refusal leaves nothing to survey.
fn survey_after(schema: Schema, original: Tree, outcome: Outcome, rulings: Rulings) -> Survey {
  match outcome {
    :intact => survey_of(schema, original)
    :repaired(left, repairs) => survey_of(schema, left, repairs, rulings.moves)
    :failed(_) => Survey {}
  }
}

// Carries out the plan for a round's survey, and in a crowded list, perhaps the next rounds' too.
fn Course.advance(
  edit self,
  edit rulings: Rulings,
  order: Order,
  outcome: Outcome,
  take survey: Survey,
) {
  plan = survey.take_plan(order, edit @id_kinds)
  if outcome is :repaired(_, repairs) { @backlog.record(repairs) }
  if @last_moves.could_circle(plan) {
    rulings.moves.keep_only(survey.followers)
    @carry_out(edit rulings, plan)
  } else if outcome is :repaired(left, repairs) and @backlog.is_draining() {
    take_crowded_rounds(edit self, edit rulings, order, left, repairs)
  } else {
    @carry_out(edit rulings, plan)
  }
}

fn Course.carry_out(edit self, edit rulings: Rulings, take plan: Plan) {
  Plan { stage, faults, has_repeats } = take plan
  rulings.tree.add(faults.filter_map(fault => fault.new_ruling()))
  var strays = only_strays(faults)
  @serials.make_followers(edit strays)
  rulings.moves.move_or_hold(strays, stage)
  @last_moves = if stage is :move {
    LastMoves { strays, had_repeats: has_repeats }
  } else {
    LastMoves {}
  }
}
