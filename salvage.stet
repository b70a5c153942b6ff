// Keeps the usable parts of an invalid JSON document.

pub module

import ./src/paths

pub type Location = paths.Location
pub type Step = paths.Step
