// Keeps the usable parts of an invalid JSON document.

pub module

// This runs on damaged input, so no index or sum may be left to chance.
must only panic explicitly

part schemas
part marks
part rounds
part plans
part moves
part trials
part crowds
part ledgers
part mending
part walks
part surveys
part promises
part links
part answers
part invariants
part lemmas

import json { Json, Tree }
import ./path_trees { PathTree }
import ./paths { steps_of }
import ./reports

pub type Location = paths.Location
pub type Step = paths.Step
pub type Salvaged = reports.Salvaged
pub type Repair = reports.Repair
pub type Change = reports.Change
pub type Problem = reports.Problem
pub type Reason = reports.Reason
pub type Id = reports.Id
pub type Refusal = reports.Refusal

// Returns a document that satisfies the schema, along with each repair that it took. It fails if a
// problem has nothing around it that can be dropped or defaulted.
pub fn Schema.salvage(self, take document: Tree) -> Salvaged fails Refusal {
  // Whatever is returned satisfies the schema, and has no repeated id or dangling reference.
  claim if succeeds { is_valid(self, result.document) }

  // A valid document comes back untouched, and any other is reported.
  claim if is_valid(self, old document) {
    succeeds and result.document == old document and result.repairs.is_empty()
  } else {
    fails or not result.repairs.is_empty()
  }

  // The answer is that of one round, which `is_result_of_round` spells out. A document is refused
  // just when that round has a failure that can't be contained.
  claim any rulings: Rulings {
    succeeds == is_salvageable_given(self, old document, rulings)
      and if succeeds { is_result_of_round(self, old document, rulings, result) }
  }

  // Nothing is ruled out unless the first round leaves a repeated id or a dangling reference.
  claim if takes_one_round(self, old document) { succeeds == is_salvageable(self, old document) }
  claim if takes_one_round(self, old document) and succeeds {
    result.document == remains(self, old document)
      and actions_of(result.repairs) == actions_for(self, old document)
      and every repair in result.repairs {
        is_called_for(self, old document, steps_of(repair.path), repair.change)
      }
  }

  // No piece is reported twice, or inside another.
  claim if succeeds { are_apart(actions_of(result.repairs)) }

  // Each piece is handed back as it was, with its original path.
  claim if succeeds {
    every repair in result.repairs { repair.path.find_in(old document) == repair.discarded() }
  }

  // What's reported as dropped is gone, what's reported as filled is there, and nothing is lost,
  // added or moved without a repair that says so.
  claim if succeeds {
    is_carried_out(actions_of(result.repairs), old document, result.document)
  }

  var rulings = no_rulings
  match take mend_in_rounds(self, document, edit rulings) {
    :intact => Salvaged { document, repairs: [] }
    :repaired(value, repairs) => {
      proof actions_are_apart(self, document, rulings)
      proof actions_are_carried_out(self, document, rulings)
      proof actions_are_called_for(self, document, rulings)

      prove every repair in repairs {
        paths.leads_to(document, steps_of(repair.path)) == repair.discarded()
      } by {
        path_leads_to_piece(self, document, steps_of(repair.path), repair.change, rulings)
      }

      Salvaged { document: value, repairs }
    }
    :failed(problem) => fail Refusal { problem }
  }
}

// Returns true if the document is valid as it is.
pub fn Schema.accepts(self, document: Tree) -> Bool {
  claim result == is_valid(self, document)

  mend(self, document, Location([]), no_rulings) is :intact and survey_of(self, document).is_clean()
}
