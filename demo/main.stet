// Opens an editor's saved workspace: the file that's named on the command line, or else the damaged
// one in workspace.json.

import io
import json
import salvage { Schema, int, list, one_of, record, tagged, text }

const sample: [u8] = embed "workspace.json"

fn workspace_schema() -> Schema {
  id = ("id", text().as_id("pane").or_drop())
  editor = record([id, ("file", text(min: 1).essential()), ("line", int(min: 1).or_default(1))])
  terminal = record([id, ("folder", text().or_drop())])
  pane = tagged("type", [("editor", editor), ("terminal", terminal)])

  // A window with no panes left is no use, so it goes too. Its focus is one of its own panes,
  // and if that one is lost, it moves to the first that has an id.
  window = record([
    ("focus", text().as_reference("pane").or_first_id().or_drop()),
    ("panes", list(pane.or_drop(), min: 1).essential()),
  ]).as_scope("pane")

  record([
    ("version", int(1, 2).essential()),
    ("theme", one_of(["light", "dark"]).or_default("light")),
    ("font_size", int(6, 72).or_default(14)),
    ("windows", list(window.or_drop(), min: 1).essential()),
  ])
}

fn report(source: [u8]) -> Text {
  // With plain `json.parse`, one entry that's over 100 levels deep would fail the whole file.
  document = json.parse_with(source, json.Options { max_depth: 10_000 }).tree()
  salvaged = workspace_schema().salvage(document)
  var lines: List<Text> = [salvaged.document.json()]
  for repair in salvaged.repairs {
    lines.push("{repair}")
    if repair.discarded() is some(piece) { lines.push("  it was {piece.json()}") }
  }

  lines.join("\n")
}

fn main() {
  match Env.args() {
    [file, ..] => Console.print(report(io.read("{file}")))
    [] => Console.print(report(sample))
  }
}
