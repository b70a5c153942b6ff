// The tabs and windows that the tests of ids and references share.

import salvage { Schema, list, record, text }

pub fn tab() -> Schema {
  record([
    ("id", text().as_id("tab").essential()),
    ("file", text().essential()),
    ("parent", text().as_reference("tab").essential_if_present()),
  ])
}

pub fn window(max_tabs: Int = Int.max_value()) -> Schema {
  record([
    ("active", text().as_reference("tab").or_null().or_default_json("null")),
    ("tabs", list(tab().or_drop(), 1, max_tabs).essential()),
  ])
}
