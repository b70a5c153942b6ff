// The rules that several tests share.

import json { Tree }
import salvage { Schema }

pub fn is_short(value: Tree) -> Bool { value.json().size <= 3 }
pub fn has_type(value: Tree) -> Bool { value.get("type") is not none }

// These can be put on any value, since each looks at everything inside it.
pub table Rule  | description: Str {
  no_zero       | "have no zero"
  no_own_parent | "have no tab that's its own parent"
  not_on_hidden | "not have a hidden tab active"
  no_orphan     | "have a parent for each hidden tab"
}

pub fn Rule.holds(self, value: Tree) -> Bool {
  match self {
    // Dropping a zero restores this rule, and a fallback that has one breaks it.
    :no_zero => not value.json().contains("0")
    :no_own_parent =>
      not has_any(value, tab => tab.get("id") is some(id) and tab.get("parent") == id)
    :not_on_hidden => not has_any(value, window => {
      tabs = window.list_at("tabs") else return false
      tabs.any(tab => is_hidden(tab) and tab.get("id") == window.get("active"))
    })
    :no_orphan => not has_any(value, tab => is_hidden(tab) and tab.get("parent") is none)
  }
}

pub fn ruled(schema: Schema, rule: Rule) -> Schema {
  schema.such_that(rule.description, keeps(_, rule))
}

fn keeps(value: Tree, rule: Rule) -> Bool { rule.holds(value) }

fn is_hidden(tab: Tree) -> Bool { tab.get("hidden") is not none }

fn has_any(value: Tree, is_wanted: fn(Tree) -> Bool) -> Bool {
  match value {
    :list(items) => items.any(item => has_any(item, is_wanted))
    :object(members) => is_wanted(value) or members.values.any(item => has_any(item, is_wanted))
    else => false
  }
}
