// What a caller is told about a damaged document.

import json { Tree }
import ./paths { Location, Step }

// A valid document, and what was done to the original to get it.
pub data Salvaged { document: Tree, repairs: List<Repair> }

// A change at `path` in the original document, which contained a problem at or below that path.
pub data Repair { path: Location, change: Change, problem: Problem }

// A case holds the piece that was taken out, exactly as it was in the original.
// Nothing is taken out when a missing member is filled in with its fallback.
pub type Change = dropped(Tree) | replaced(Tree) | filled

// Something that's wrong with the value at `path` in the original document. If a list or a map is
// too short, `causes` has the problems of the entries that were dropped from it. If a rule is
// broken, it has those of all the repairs inside the value, with the drops first.
pub data Problem { path: Location, reason: Reason, causes: List<Problem> = [] }

pub type Reason =
  | expected(Text)
  | missing
  | unknown_member
  | too_few(usable: Size, min: Int)
  | over_limit(max: Int)
  | broken_rule(Text)
  | dangling_reference(kind: Text, id: Id)
  | repeated_id(kind: Text, id: Id, first: Location)

// The value of an id or a reference.
pub type Id = text(Text) | int(Int)

// An id is written as JSON.
pub Id is Shown {
  fn text(self) -> Text {
    match self {
      :text(string) => json.quote(string)
      :int(n) => "{n}"
    }
  }
}

// A problem rose to the top of the document, since nothing around it could be dropped or defaulted.
pub data Refusal { problem: Problem }

// Returns the piece of the original document that this repair took out, if any.
pub fn Repair.discarded(self) -> Tree? {
  match @change {
    :dropped(piece) | :replaced(piece) => piece
    :filled => none
  }
}

internal fn Repair.is_drop(self) -> Bool { @change is :dropped(_) }

pub Repair is Shown {
  fn text(self) -> Text {
    match @change {
      :dropped(_) => "dropped {@path}, because {@problem.sentence(@path)}"
      :replaced(_) => "reset {@path}, because {@problem.sentence(@path)}"
      :filled => "filled in {@path}, which was missing"
    }
  }
}

pub Problem is Shown {
  fn text(self) -> Text { @sentence(Location([])) }
}

// Describes the problem to a reader who already has the value at `topic` in mind. Each cause spells
// out its path, so after `causes_left` of them it skips to the one where the failure began.
fn Problem.sentence(self, topic: Location, causes_left: Size = 2) -> Text {
  subject = if @path == topic { "it" } else { "{@path}" }
  cause = @causes.first() else return "{subject} {@reason}"
  why = if causes_left > 0 {
    cause.sentence(topic, causes_left - 1)
  } else {
    origin = cause.origin()
    "in the end, {origin.path} {origin.reason}"
  }

  others = if @causes.size > 1 { ", and {@causes.size - 1} more" } else { "" }
  "{subject} {@reason} ({why}{others})"
}

// allow(deep-input): causes are nested no deeper than the schema that found them.
fn Problem.origin(self) -> read Problem {
  if @causes.first() is some(cause) { cause.origin() } else { self }
}

pub Reason is Shown {
  fn text(self) -> Text {
    match self {
      :expected(description) => "must be {description}"
      :broken_rule(description) => "must {description}"
      :missing => "is missing"
      :unknown_member => "isn't a known member"
      :too_few(usable, min) =>
        "has {usable.with_noun("usable entry", "usable entries")}, but needs {min}"
      :over_limit(max) => "is over the limit of {max.with_noun("entry", "entries")}"
      :dangling_reference(kind, id) => "refers to the {json.quote(kind)} {id}, which wasn't there"
      :repeated_id(kind, id, first) => "repeats the {json.quote(kind)} {id} at {first}"
    }
  }
}

pub Refusal is Shown {
  fn text(self) -> Text { "can't salvage the document: {@problem}" }
}
