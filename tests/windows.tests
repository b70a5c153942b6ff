// The tabs and windows that the tests of ids and references share.

import salvage { Part, Schema, list, record, text }

pub fn reference() -> Schema { text().as_reference("tab") }
pub fn moving() -> Schema { reference().or_first_id() }

// A tab that has these members as well as its id.
pub fn tab_with(members: [(Str, Part)]) -> Schema {
  record([("id"[..], text().as_id("tab").essential())] + members)
}

pub fn tab() -> Schema {
  tab_with([("file", text().essential()), ("parent", reference().essential_if_present())])
}

// An essential list of droppable tabs.
pub fn tabs_of(entry: Schema, min: Size = 0, max: Int = Int.max_value()) -> Part {
  list(entry.or_drop(), min, max).essential()
}

pub fn window_with(active: Part = moving().essential(), tabs: Part = tabs_of(tab())) -> Schema {
  record([("active", active), ("tabs", tabs)])
}

// A window that needs a tab, and in which nothing moves.
pub fn window(max_tabs: Int = Int.max_value()) -> Schema {
  window_with(reference().or_null().or_default_json("null"), tabs_of(tab(), 1, max_tabs))
}
