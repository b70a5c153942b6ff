import json { Tree }
import salvage { Schema }

pub fn tree(source: Str) -> Tree { json.parse(source).tree() }

// Returns the salvaged document as JSON, or the problem that it was refused for.
pub fn salvaged(schema: Schema, source: Str) -> Text {
  original = tree(source)
  outcome = schema.salvage(original) catch refusal { return "refused: {refusal.problem}" }
  outcome.document.json()
}

// Lists each repair by its path, what was done there, and the piece that was handed back.
pub fn repairs(schema: Schema, source: Str) -> List<Text> {
  schema.salvage(tree(source)).repairs.map(repair => match repair.change {
    :dropped(piece) => "dropped {repair.path} {piece.json()}"
    :replaced(piece) => "replaced {repair.path} {piece.json()}"
    :filled => "filled {repair.path}"
  })
}

// Lists each repair as it prints.
pub fn messages(schema: Schema, source: Str) -> List<Text> {
  schema.salvage(tree(source)).repairs.map(repair => "{repair}")
}
