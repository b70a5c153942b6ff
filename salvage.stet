// Keeps the usable parts of an invalid JSON document.

pub module

part src/schemas, src/mending

import json { Tree }
import ./src/paths
import ./src/reports

pub type Location = paths.Location
pub type Step = paths.Step
pub type Problem = reports.Problem
pub type Reason = reports.Reason
pub type Refusal = reports.Refusal

// Returns the document if it satisfies the schema.
pub fn Schema.salvage(self, take document: Tree) -> Tree fails Refusal {
  match mend(self, document) {
    :intact => document
    :failed(problem) => fail Refusal { problem }
  }
}
