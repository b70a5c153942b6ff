import json { Tree }
import salvage { Schema }

pub fn tree(source: Str) -> Tree { json.parse(source).tree() }

// Returns the salvaged document as JSON, or the problem that it was refused for.
pub fn salvaged(schema: Schema, source: Str) -> Text {
  original = tree(source)
  document = schema.salvage(original) catch refusal { return "refused: {refusal.problem}" }
  document.json()
}
