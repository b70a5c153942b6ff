// What a caller is told about a damaged document.

import ./paths { Location }

pub type Reason = expected(Text)

// Something that's wrong with the value at `path` in the original document.
pub data Problem { path: Location = Location {}, reason: Reason }

// A problem rose to the top of the document, since nothing around it could be dropped or defaulted.
pub data Refusal { problem: Problem }

pub Reason is Shown {
  fn text(self) -> Text {
    match self {
      :expected(description) => "must be {description}"
    }
  }
}

pub Problem is Shown {
  fn text(self) -> Text { "{place_name(@path)} {@reason}" }
}

pub Refusal is Shown {
  fn text(self) -> Text { "can't salvage the document: {@problem}" }
}

fn place_name(path: Location) -> Text {
  if path.steps.is_empty() { "it" } else { "{path}" }
}
