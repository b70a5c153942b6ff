// A reference may be unable to take an id that's about to be lost for a repeat. But the repeats
// can't simply go first, since a window that's lost in the end mustn't cost another its tabs. So
// that order is tried out, and only kept if it saves the references.

part of salvage

// Looks for a trial that saves these strays, or some of them, and returns whether there is one.
// If not, nothing changes.
fn save_by_trial(edit course: Course, edit rulings: Rulings, take blocked: List<Stray>) -> Bool {
  claim if result { not (old blocked).is_empty() } else { identical(rulings, old rulings) }

  while not blocked.is_empty() {
    var trial = copy course, tried = copy rulings
    tried.moves.hold(blocked.map(stray => stray.sighting))
    failed = missing_from(run_trial(edit trial, edit tried).followers, blocked)
    if failed.is_empty() {
      course = trial
      rulings = tried
      return true
    }

    // One that was offered the same id again was never going to move. It may be all that stood in
    // the others' way, since its window's tabs took part in the trial.
    offers = Map.of(trial.last_moves.strays, stray => (stray.sighting.serial(), stray.first))
    hopeless = failed.filter(stray => offers.get(stray.sighting.serial()) == some(stray.first))
    given_up = if hopeless.is_empty() { failed } else { hopeless }
    blocked = missing_from(given_up.map(stray => stray.sighting), blocked)
  }

  false
}

// Takes rounds until the strays have moved or there are none, and returns the last survey.
fn run_trial(edit course: Course, edit rulings: Rulings) -> Survey {
  var has_moved = false
  loop {
    outcome = mend(course.schema, course.document, Location([]), rulings)
    survey = survey_after(course.schema, course.document, outcome, rulings)
    if has_moved or survey.is_settled() { return survey }
    course.advance(edit rulings, :trial, outcome, survey)
    has_moved = not course.last_moves.is_empty()
  }
}
