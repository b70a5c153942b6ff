// A reference may be unable to take an id that's about to be lost for a repeat. But the repeats
// can't simply go first, since a window that's lost in the end mustn't cost another its tabs. So
// that order is tried out, and only kept if it saves the references.

part of salvage

// Returns the strays that were lost by moving while ids still repeated. `moved` is what's left.
fn Course.blocked_strays(self, moved: [Sighting]) -> List<Stray> {
  if @had_repeats { missing_from(moved, @just_moved) } else { [] }
}

fn missing_from(moved: [Sighting], strays: [Stray]) -> List<Stray> {
  if strays.is_empty() { return [] }
  serials = Set.of(moved.map(sighting => sighting.serial()))
  strays.filter(stray => not serials.has(stray.sighting.serial()))
}

// Takes these strays' moves back, and makes them after the repeats have gone. If that doesn't save
// them all, some are moved as before, and the others are left for another trial.
fn Course.reconsider(edit self, edit rulings: Rulings, blocked: [Stray]) {
  rulings.moves.put(blocked.map(stray => (stray.sighting, some(stray.sighting.mention.label.id))))

  var trial = Course { ..self, is_trial: true }, tried = copy rulings
  failed = missing_from(trial.run_until_moved(edit tried).moved, blocked)
  if failed.is_empty() {
    self = Course { ..trial, is_trial: false }
    rulings = tried
    return
  }

  // One that was offered the same id again was never going to move. It may be all that stood in the
  // others' way, since its window's tabs took part in the trial.
  offers = Map.of(trial.just_moved, stray => (stray.sighting.serial(), stray.first))
  hopeless = failed.filter(stray => offers.get(stray.sighting.serial()) == some(stray.first))
  given_up = if hopeless.is_empty() { failed } else { hopeless }
  rulings.moves.put(given_up.map(stray => (stray.sighting, stray.first)))
  @had_repeats = false
}

// Takes rounds until the strays have moved or there are none, and returns the last survey.
fn Course.run_until_moved(edit self, edit rulings: Rulings) -> Survey {
  var has_moved = false
  loop {
    outcome = mend(@schema, @document, Location([]), rulings)
    survey = survey_after(@schema, @document, outcome, rulings)
    if has_moved or survey.is_settled() { return survey }
    @advance(edit rulings, outcome, survey)
    has_moved = not @just_moved.is_empty()
  }
}
