// Losing an id can cost the references to it, so a document is mended in rounds.

part of salvage

// What has been ruled out, and why, by its path in the original document. It's only public so that
// claims can name it.
pub type Rulings { tree: PathTree<Ruling>, moves: Moves }
type Ruling { target: Target, reason: Reason }

// A member's name has the same path as its value.
type Target = name | value

const no_rulings = Rulings { tree: PathTree(), moves: Moves {} }

fn Rulings.item(self, index: Size) -> Rulings {
  Rulings { tree: @tree.item(index), moves: @moves.item(index) }
}

fn Rulings.member(self, name: Str) -> Rulings {
  Rulings { tree: @tree.member(name), moves: @moves.member(name) }
}

fn Rulings.at(self, path: Location) -> Rulings {
  var inner = copy self
  for step in path.steps() {
    inner = match step {
      :item(index) => inner.item(index)
      :member(name) => inner.member(name)
    }
  }

  inner
}

fn Rulings.without_moves(self) -> Rulings { Rulings { tree: @tree, moves: Moves {} } }

fn Rulings.without_optional_moves(self) -> Rulings {
  Rulings { tree: @tree, moves: Moves { essential: @moves.essential } }
}

fn Rulings.destination(self) -> Tree? { (try @moves.own()).destination }

fn Rulings.against(self, target: Target) -> Reason? {
  claim (result is not none) == is_ruled_out(self, target)

  @tree.notes().first_where(ruling => ruling.target == target)?.reason
}

// What's carried from one round to the next, apart from the rulings.
type Course {
  schema: Schema,
  document: read Tree,
  id_kinds: IdKinds,
  // The strays that the last round moved, and whether any id was a repeat when it did.
  just_moved: List<Stray> = [],
  had_repeats: Bool = false,
  next_serial: Serial = 0,
  // How many entries have been over a limit, each time that it changed.
  waiting_counts: List<Size> = [],
}

// Each round starts again from the original, so that its repairs tell the whole story. Only so much
// can be ruled out, and a reference only needs a new destination after something is lost for good.
fn mend_in_rounds(schema: Schema, document: Tree, edit rulings: Rulings) -> Outcome {
  claim is_right_outcome(schema, document, Location([]), result, rulings)
  claim is_last_round(schema, document, rulings)
  claim if (old rulings).moves.is_empty() and is_last_round(schema, document, old rulings) {
    identical(rulings, old rulings)
  }

  var course = Course { schema, document, id_kinds: IdKinds { schema, document } }
  loop {
    outcome = mend(schema, document, Location([]), rulings)
    survey = survey_after(schema, document, outcome, rulings)
    if course.saves_by_trial(edit rulings, course.blocked_strays(survey.followers)) { continue }
    if survey.is_settled() { return outcome }

    // So a schema without marks never takes a second round.
    prove schema.has_marks
    course.advance(edit rulings, :usual, outcome, survey)
  }
}

// A refusal leaves nothing to survey.
fn survey_after(schema: Schema, original: Tree, outcome: Outcome, rulings: Rulings) -> Survey {
  match outcome {
    :intact => survey_of(schema, original)
    :repaired(left, repairs) => survey_of(schema, left, repairs, rulings.moves)
    :failed(_) => Survey {}
  }
}

// Rules out what a round's survey calls for, and perhaps what the next rounds' would too.
fn Course.advance(
  edit self,
  edit rulings: Rulings,
  order: Order,
  outcome: Outcome,
  take survey: Survey,
) {
  plan = survey.take_plan(order, edit @id_kinds)
  if outcome is :repaired(left, repairs)
      and @notices_crowding(repairs)
      and not @could_circle(plan) {
    @rule_out_in_crowds(edit rulings, order, left, repairs)
    return
  }

  if @could_circle(plan) { rulings.moves.keep_only(survey.followers) }
  @carry_out(edit rulings, plan)
}

fn Course.carry_out(edit self, edit rulings: Rulings, take plan: Plan) {
  Plan { stage, faults, has_repeats } = take plan
  rulings.tree.add(faults.filter_map(fault => fault.new_ruling()))

  var strays = List<Stray>()
  for fault in take faults {
    if take fault is :stray(stray) { strays.push(stray) }
  }

  for edit stray in strays {
    if stray.sighting.mobility is :movable {
      stray.sighting.mobility = :follower(@next_serial)
      @next_serial += 1
    }
  }

  rulings.moves.put(strays.map(stray => (stray.sighting, stray.destination(stage))))
  @just_moved = if stage is :move { strays } else { [] }
  @had_repeats = has_repeats
}

// A move that breaks a rule can cost a reference, and so the first id. The others' next move could
// mend the rule and bring that id back, without end, unless the references that are lost stay so.
fn Course.could_circle(self, plan: Plan) -> Bool {
  not @just_moved.is_empty()
    and plan.stage is :move
    and plan.faults.any(fault => fault.sighting().mobility is :follower(_))
}

// One that can't take the first id is lost for good. So until its turn comes, a stray is moved to
// the value that it already has.
fn Stray.destination(self, stage: Stage) -> Id? {
  if @stage() == stage { @first } else { @sighting.mention.label.id }
}
