// Random workspaces of windows and tabs. Unlike blueprints of any shape, they often have a move
// that meets a rule, a repeat or a limit.

import json { Tree }
import random { Rng }
import ./blueprints { Blueprint, Mark, Policy, Slot }
import ./sample_rules { Rule }

// A narrow reference can't take the id "zz".
pub data Reference { policy: Policy, may_move: Bool = true, is_narrow: Bool = false }

pub data Limits { min: Size, max: Size }

// The choices that make a workspace's schema. With no `windows`, it's a single window.
pub data Plan {
  active: Reference,
  parent: Reference,
  font: Reference,
  tabs: Limits,
  windows: Limits?,
  has_files: Bool,
  has_scopes: Bool,
  tab_rule: Rule?,
  window_rule: Rule?,
  top_rule: Rule?,
}

const tab_ids: List<Text> = ["a", "b", "c", "d", "e", "zz"]
const files: List<Text> = ["s", "t", "u", "v", "w", "x"]

const policies: List<Policy> = [
  :essential_if_present,
  :essential_if_present,
  :drop,
  :default(:null),
]

pub fn random_plan(edit rng: Rng) -> Plan {
  Plan {
    active: random_reference(edit rng),
    parent: random_reference(edit rng),
    font: random_reference(edit rng),
    tabs: random_limits(edit rng),
    windows: if rng.below(4) > 0 { random_limits(edit rng) } else { none },
    has_files: rng.below(3) > 0,
    has_scopes: rng.below(4) > 0,
    tab_rule: perhaps(edit rng, [:no_own_parent, :no_orphan]),
    window_rule: perhaps(edit rng, [:no_own_parent, :not_on_hidden, :not_on_hidden]),
    top_rule: perhaps(edit rng, [:no_own_parent, :not_on_hidden]),
  }
}

fn random_reference(edit rng: Rng) -> Reference {
  policy = policies[rng.below(policies.size)]
  Reference { policy, may_move: rng.below(5) > 0, is_narrow: rng.below(4) == 0 }
}

fn random_limits(edit rng: Rng) -> Limits {
  max = if rng.below(2) == 0 { Size(1 + rng.below(3)) } else { 100 }
  Limits { min: Size(min(max, rng.below(5) / 2)), max }
}

fn perhaps(edit rng: Rng, rules: [Rule]) -> Rule? { rules.get(rng.below(rules.size + 3)) }

pub fn Plan.blueprint(self) -> Blueprint {
  var members = List<(Text, Slot)>()
  members.push(("id", id_slot("tab")))
  members.push(("parent", @parent.slot("tab")))
  members.push(("font", @font.slot("font")))
  members.push(("new_font", Slot { ..id_slot("font"), policy: :drop }))
  if @has_files { members.push(("file", id_slot("file"))) }
  tab = ruled(:record(members, :keep), @tab_rule)
  tabs = Slot { blueprint: list_of(tab, @tabs), policy: :essential }
  plain = ruled(:record([("active", @active.slot("tab")), ("tabs", tabs)], :keep), @window_rule)
  window = if @has_scopes { Blueprint.scope(plain, "tab") } else { plain }
  ruled(if @windows is some(limits) { list_of(window, limits) } else { window }, @top_rule)
}

fn id_slot(kind: Str) -> Slot {
  Slot { blueprint: :marked(:word, Mark { is_id: true, kind }), policy: :essential }
}

fn Reference.slot(self, kind: Str) -> Slot {
  mark = Mark { is_id: false, kind, may_move: @may_move }
  blueprint = Blueprint.nullable(:marked(if @is_narrow { :letter } else { :word }, mark))
  Slot { blueprint, policy: @policy }
}

fn list_of(take entry: Blueprint, limits: Limits) -> Blueprint {
  :list(Slot { blueprint: entry, policy: :drop }, limits.min, limits.max)
}

fn ruled(take blueprint: Blueprint, rule: Rule?) -> Blueprint {
  :checked(blueprint, rule else return blueprint)
}

pub fn random_workspace(
  edit rng: Rng,
  plan: Plan,
  most_windows: Int = 4,
  most_tabs: Int = 5,
) -> Tree {
  if plan.windows is none { return random_window(edit rng, most_tabs) }
  var windows = List<Tree>()
  for _ in 0..1 + rng.below(most_windows) { windows.push(random_window(edit rng, most_tabs)) }
  :list(windows)
}

// Returns a plan with little room for tabs or windows, and a workspace that has far too many.
pub fn crowded_workspace(edit rng: Rng) -> (Plan, Tree) {
  drawn = random_plan(edit rng)
  few = Limits { min: Size(rng.below(2)), max: Size(1 + rng.below(4)) }
  (plan, windows, tabs) = match rng.below(3) {
    0 => (Plan { ..drawn, tabs: few }, 2, 30)
    1 => (Plan { ..drawn, windows: few }, 30, 3)
    else => (Plan { ..drawn, windows: few, tabs: few }, 16, 16)
  }

  (plan, random_workspace(edit rng, plan, windows, tabs))
}

fn random_window(edit rng: Rng, most_tabs: Int) -> Tree {
  var tabs = List<Tree>()
  for _ in 0..1 + rng.below(most_tabs) { tabs.push(random_tab(edit rng)) }
  json.from_members([("active", random_target(edit rng)), ("tabs", :list(tabs))])
}

// No font's id is ever valid, so a font has nothing to move to.
fn random_tab(edit rng: Rng) -> Tree {
  var tab = json.from_members([("id", pick(edit rng, tab_ids)), ("file", pick(edit rng, files))])
  if rng.below(3) == 0 { _ = tab.put("parent", random_target(edit rng)) }
  if rng.below(6) == 0 { _ = tab.put("font", json.from_text("q")) }
  if rng.below(12) == 0 { _ = tab.put("new_font", json.from_int(7)) }
  if rng.below(4) == 0 { _ = tab.put("hidden", :bool(true)) }
  if rng.below(12) == 0 { _ = tab.put("id", json.from_int(7)) }
  tab
}

// No tab has the id "q".
fn random_target(edit rng: Rng) -> Tree {
  if rng.below(2) == 0 { json.from_text("q") } else { pick(edit rng, tab_ids) }
}

fn pick(edit rng: Rng, texts: [Text]) -> Tree { json.from_text(texts[rng.below(texts.size)]) }
