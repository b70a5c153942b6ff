// What a move that can't be made may cost.

import json { Tree }
import random { Rng }
import salvage { Part, Schema, list, text }
import ./helpers { repairs, salvaged, tree }
import ./sample_rules { ruled }
import ./windows { moving, tab_with, tabs_of, window_with }
import ./workspaces { Plan, Reference, random_plan, random_workspace }

fn child_tab(parent: Part) -> Schema { tab_with([("parent", parent)]) }

test "a droppable reference that can't move doesn't cost another window" {
  window = window_with(tabs: tabs_of(child_tab(moving().or_drop()))).as_scope("tab")
  windows = ruled(list(window.or_drop()), :no_own_parent)
  source = `[{"active":"a","tabs":[{"id":"a","parent":"gone"}]},`
    + `{"active":"q","tabs":[{"id":"b"},{"id":"c"}]}]`
  expect salvaged(windows, source)
    == `[{"active":"a","tabs":[{"id":"a"}]},{"active":"b","tabs":[{"id":"b"},{"id":"c"}]}]`
  expect repairs(windows, source) == [`dropped /0/tabs/0/parent "gone"`, `replaced /1/active "q"`]
}

const orphans = `{"active":"a","tabs":[{"id":7},{"id":"b","parent":"a"},{"id":"c","parent":"a"}]}`

test "a droppable move that breaks a rule stops the droppable moves, and causes no refusal" {
  tab = child_tab(moving().or_drop())
  window = ruled(window_with(tabs: tabs_of(tab)), :no_own_parent)
  expect salvaged(window, orphans) == `{"active":"b","tabs":[{"id":"b"},{"id":"c"}]}`
  expect repairs(window, orphans) == [
    `replaced /active "a"`,
    `dropped /tabs/0 {"id":7}`,
    `dropped /tabs/1/parent "a"`,
    `dropped /tabs/2/parent "a"`,
  ]

  expect salvaged(window, orphans.replace(`"b","parent":"a"`, `"b"`))
    == `{"active":"b","tabs":[{"id":"b"},{"id":"c","parent":"b"}]}`
}

test "references whose moves break a rule take their fallbacks, and cause no refusal" {
  tab = child_tab(moving().or_null().or_default_json("null"))
  window = ruled(window_with(tabs: tabs_of(tab)), :no_own_parent)
  expect salvaged(window, orphans)
    == `{"active":"b","tabs":[{"id":"b","parent":null},{"id":"c","parent":null}]}`
}

test "if an essential reference's move breaks the rule, nothing inside moves" {
  tab = child_tab(moving().essential_if_present())
  window = ruled(window_with(tabs: tabs_of(tab)), :no_own_parent)
  expect salvaged(window, orphans) == `refused: /active refers to the "tab" "a", which wasn't there`
}

test "a reference that's ruled out for a rule stays so, if that changes which id is first" {
  window = window_with(tabs: tabs_of(ruled(child_tab(moving().or_drop()), :no_orphan)))
  source = `{"active":"q","tabs":[{"id":"a","hidden":true,"parent":"q"},{"id":"b"}]}`
  expect salvaged(ruled(window, :not_on_hidden), source) == `{"active":"b","tabs":[{"id":"b"}]}`
}

fn file() -> Part { text().as_id("file").essential() }
fn tabs_with_files() -> Part { tabs_of(tab_with([("file", file())])) }

fn picky_windows() -> Schema {
  list(ruled(window_with(tabs: tabs_with_files()), :not_on_hidden).as_scope("tab").or_drop())
}

const plain = `{"active":"a","tabs":[{"id":"a","file":"x"}]}`
const hidden_tab = `{"id":"b","file":"x","hidden":true}`
const hidden_first = `{"active":"q","tabs":[` + hidden_tab + `,{"id":"c","file":"y"}]}`
const saved = `{"active":"c","tabs":[{"id":"c","file":"y"}]}`

test "a first id that breaks a rule is no matter if its tab is dropped for a repeat" {
  source = "[{plain},{hidden_first}]"
  expect salvaged(picky_windows(), source) == "[{plain},{saved}]"
  expect repairs(picky_windows(), source)
    == [`replaced /1/active "q"`, "dropped /1/tabs/0 {hidden_tab}"]
  expect "{picky_windows().salvage(tree(source)).repairs[1].problem}"
    == `/1/tabs/0/file repeats the "file" "x" at /0/tabs/0/file`
}

test "a first id outside a reference's limits is no matter if its tab is dropped for a repeat" {
  active = text(max: 1).as_reference("tab").or_first_id().or_drop()
  windows = list(window_with(active, tabs_with_files()).as_scope("tab").or_drop())
  source = "[{plain},{hidden_first}]".replace(`"b"`, `"long"`)
  expect salvaged(windows, source) == "[{plain},{saved}]"
  expect repairs(windows, source)
    == [`replaced /1/active "q"`, `dropped /1/tabs/0 {"id":"long","file":"x","hidden":true}`]
}

test "a window that can't be saved doesn't cost a later one its tab" {
  source = "[{hidden_first},{plain}]"
  expect salvaged(picky_windows(), source) == "[{plain}]"
  expect repairs(picky_windows(), source) == ["dropped /0 {hidden_first}"]
}

test "a window that can't be saved doesn't cost a later one the tab that it would move to" {
  hopeless = `{"active":"q","tabs":[{"id":"h","file":"y","hidden":true}]}`
  expect salvaged(picky_windows(), "[{hopeless},{plain},{hidden_first}]") == "[{plain},{saved}]"
}

test "a window that still can't be saved without its repeats costs no other tab" {
  hopeless = hidden_first.replace(`"y"`, `"y","hidden":true`)
  expect salvaged(picky_windows(), "[{plain},{hopeless},{saved}]") == "[{plain},{saved}]"
}

test "a trial can't bring back the first id, and so go round in circles" {
  tab = tab_with([("file", file()), ("parent", moving().or_drop())])
  window = window_with(tabs: tabs_of(ruled(tab, :no_orphan)))
  source = `{"active":"q","tabs":[{"id":"a","file":"x","hidden":true,"parent":"q"},`
    + `{"id":"b","file":"x"}]}`
  expect salvaged(ruled(window, :not_on_hidden), source)
    == `{"active":"b","tabs":[{"id":"b","file":"x"}]}`
}

test "a trial that saves nothing costs nothing" {
  tab = child_tab(moving().essential_if_present())
  window = window_with(tabs: tabs_of(ruled(tab, :no_own_parent)))
  windows = list(ruled(window, :not_on_hidden).as_scope("tab").or_drop())
  source = `[{"active":"c","tabs":[{"id":"a","parent":"q"},{"id":"c"}]},{"active":"q","tabs":`
    + `[{"id":"c"},{"id":"c","parent":"q","hidden":true},{"id":"e"},{"id":"e"}]},`
    + `{"active":"q","tabs":[{"id":"a","parent":"q"},{"id":"c"}]}]`
  one = `{"active":"c","tabs":[{"id":"c"}]}`
  expect salvaged(windows, source)
    == "[{one}," + `{"active":"c","tabs":[{"id":"c"},{"id":"e"}]}` + ",{one}]"
}

// Returns the paths of the windows and tabs that were dropped, or none for a refusal.
fn lost_entries(plan: Plan, document: Tree) -> List<Text>? {
  outcome = plan.blueprint().schema(:with_moves).salvage(document) catch salvage.Refusal(_) {
    return none
  }

  outcome.repairs
    .filter(repair => repair.path.steps().last() is some(:item(_)))
    .map(repair => "{repair.path}")
}

test "asking a parent that can be spared to move never costs a window or a tab" {
  for seed in 0..500 {
    var rng = random.new(u64(seed))
    drawn = random_plan(edit rng)
    plan = Plan {
      ..drawn,
      parent: Reference { policy: if seed % 2 == 0 { :drop } else { :default(:null) } },
      active: Reference { policy: :essential },
      tab_rule: none,
      window_rule: if drawn.window_rule is none { none } else { :no_own_parent },
      top_rule: :no_own_parent,
      has_files: false,
    }

    document = random_workspace(edit rng, plan)
    fixed = Plan { ..plan, parent: Reference { ..plan.parent, may_move: false } }
    expect lost_entries(plan, document) == lost_entries(fixed, document)
  }
}

// Returns tabs with ids of their own, of which some are hidden, and some repeat the file "x".
fn random_tabs(edit rng: Rng, window: Int) -> List<Text> {
  var tabs = List<Text>()
  for i in 0..1 + rng.below(4) {
    name = if rng.below(2) == 0 { "x" } else { "{window}/{i}" }
    hidden = if rng.below(2) == 0 { `,"hidden":true` } else { "" }
    tabs.push("\{\"id\":\"{i}\",\"file\":\"{name}\"{hidden}}")
  }

  tabs
}

fn lost_window(tabs: [Text]) -> Text { `{"active":"q","tabs":[` + tabs.join(",") + "]}" }

test "neither repeats nor a window that can't be saved change what else is kept" (seed: u64) {
  var rng = random.new(seed)
  var damaged: Text = plain, tidied: Text = plain
  for window in 0..1 + rng.below(4) {
    // This one has the same files as the next, and its first tab is hidden and no repeat.
    if rng.below(3) == 0 {
      first = `{"id":"h","hidden":true,"file":` + "\"h{window}\"}"
      damaged += ",{lost_window([first] + random_tabs(edit rng, window))}"
    }

    tabs = random_tabs(edit rng, window)
    damaged += ",{lost_window(tabs)}"
    tidied += ",{lost_window(tabs.filter(tab => not tab.contains(`"x"`)))}"
  }

  expect salvaged(picky_windows(), "[{damaged}]") == salvaged(picky_windows(), "[{tidied}]")
}
