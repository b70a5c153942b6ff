// A reference may be unable to take an id that's about to be lost for a repeat. But the repeats
// can't simply go first, since a window that's lost in the end mustn't cost another its tabs. So
// that order is tried out, and only kept if it saves the references.

part of salvage

// Returns the strays that were lost by moving while ids still repeated. `followers` are those left.
fn Course.blocked_strays(self, followers: [Sighting]) -> List<Stray> {
  if @had_repeats { missing_from(followers, @just_moved) } else { [] }
}

fn missing_from(sightings: [Sighting], strays: [Stray]) -> List<Stray> {
  if strays.is_empty() { return [] }
  serials = Set.of(sightings.map(sighting => sighting.serial()))
  strays.filter(stray => not serials.has(stray.sighting.serial()))
}

// Looks for a trial that saves these strays, or some of them. If there's none, nothing changes.
fn Course.saves_by_trial(edit self, edit rulings: Rulings, take blocked: List<Stray>) -> Bool {
  claim if result { not (old blocked).is_empty() } else { identical(rulings, old rulings) }

  while not blocked.is_empty() {
    var trial = copy self, tried = copy rulings
    tried.moves.put(blocked.map(stray => (stray.sighting, some(stray.sighting.mention.label.id))))
    failed = missing_from(trial.run_until_moved(edit tried).followers, blocked)
    if failed.is_empty() {
      self = trial
      rulings = tried
      return true
    }

    // One that was offered the same id again was never going to move. It may be all that stood in
    // the others' way, since its window's tabs took part in the trial.
    offers = Map.of(trial.just_moved, stray => (stray.sighting.serial(), stray.first))
    hopeless = failed.filter(stray => offers.get(stray.sighting.serial()) == some(stray.first))
    given_up = if hopeless.is_empty() { failed } else { hopeless }
    blocked = missing_from(given_up.map(stray => stray.sighting), blocked)
  }

  false
}

// Takes rounds until the strays have moved or there are none, and returns the last survey.
fn Course.run_until_moved(edit self, edit rulings: Rulings) -> Survey {
  var has_moved = false
  loop {
    outcome = mend(@schema, @document, Location([]), rulings)
    survey = survey_after(@schema, @document, outcome, rulings)
    if has_moved or survey.is_settled() { return survey }
    @advance(edit rulings, :trial, outcome, survey)
    has_moved = not @just_moved.is_empty()
  }
}
