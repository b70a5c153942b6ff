// Compares the package with the slow model, on random schemas and documents.

import json { Tree }
import random
import salvage
import ./blueprints {
  Blueprint, Mark, Marks, Slot, allows_fallback, random_blueprint, random_document,
}
import ./mentions { mentions_left }
import ./model_rounds { model_rounds }
import ./result_checks { check_causes, check_result }
import ./workspaces { Plan, crowded_workspace, random_plan, random_workspace }

type Ending = untouched | repaired | refused

// How a case ended, how many rounds that took, and how many references were moved.
data Tally { ending: Ending, rounds: Int, moves: Int }

fn check_one(seed: u64, marks: Marks) -> Tally {
  var rng = random.new(seed)
  blueprint = random_blueprint(edit rng, 4, marks)
  original = random_document(edit rng, blueprint, rng.below(25))
  check_case(blueprint, original, marks)
}

fn check_case(blueprint: Blueprint, original: Tree, marks: Marks) -> Tally {
  schema = blueprint.schema(marks)
  var rounds = 0
  expected = model_rounds(blueprint, original, edit rounds) catch failure {
    expect schema.salvage(original) fails refusal and refusal.problem == failure
    expect (failure.path.find_in(original) is none) == (failure.reason == :missing)
    check_causes(failure, original)
    expect not schema.accepts(original)
    return Tally { ending: :refused, rounds, moves: 0 }
  }

  salvaged = schema.salvage(original)
  expect salvaged == expected
  expect schema.accepts(original) == salvaged.repairs.is_empty()
  left = mentions_left(blueprint, salvaged.document, [], [])
  expect allows_fallback(schema, salvaged.document) == left.is_empty()
  moves = check_result(blueprint, original, salvaged)
  Tally { ending: if salvaged.repairs.is_empty() { :untouched } else { :repaired }, rounds, moves }
}

test "salvage agrees with the model" (seed: u64) { _ = check_one(seed, each(Marks.all)) }

test "salvage agrees with the model on 2,000 fixed cases, which end in each of the three ways" {
  endings = List.filled_by(2_000, seed => check_one(u64(seed), :without_marks).ending)
  for ending in Ending.all { expect endings.count(each => each == ending) >= 200 }
}

test "salvage agrees with the model on 4,000 fixed cases with marks, in which losses may spread" {
  cases = List.filled_by(4_000, seed => check_one(u64(seed), :with_marks))
  for ending in Ending.all { expect cases.count(case => case.ending == ending) >= 400 }
  expect cases.count(case => case.ending == :refused and case.rounds > 1) >= 100
  expect cases.count(case => case.rounds > 3) >= 40
}

test "salvage agrees with the model on 4,000 fixed cases in which many references move" {
  cases = List.filled_by(4_000, seed => check_one(u64(seed), :with_moves))
  for ending in Ending.all { expect cases.count(case => case.ending == ending) >= 400 }
  expect cases.count(case => case.moves > 0) >= 200
  expect cases.count(case => case.moves > 0 and case.rounds > 3) >= 40
}

fn check_workspace(seed: u64) -> Tally {
  var rng = random.new(seed)
  plan = random_plan(edit rng)
  check_case(plan.blueprint(), random_workspace(edit rng, plan), :with_moves)
}

test "salvage agrees with the model on workspaces, where moves meet rules and limits" (seed: u64) {
  _ = check_workspace(seed)
}

test "salvage agrees with the model on 1,000 fixed workspaces" {
  set_time_limit(120s)
  cases = List.filled_by(1_000, seed => check_workspace(u64(seed)))
  expect cases.count(case => case.ending == :refused) >= 50
  expect cases.count(case => case.moves > 0) >= 300
}

test "salvage agrees with the model on crowded workspaces with no rule around the crowded lists" {
  set_time_limit(120s)
  for seed in 0..300 {
    var rng = random.new(u64(seed))
    (plan, document) = crowded_workspace(edit rng)
    window_rule = if plan.tabs.max <= 4 { none } else { plan.window_rule }
    _ = check_case(Plan { ..plan, window_rule, top_rule: none }.blueprint(), document, :with_moves)
  }
}

test "with rules around crowded lists, the result is valid, and its repairs and moves are right" (
  seed: u64,
) {
  var rng = random.new(seed)
  (plan, document) = crowded_workspace(edit rng)
  salvaged = plan.blueprint().schema(:with_moves).salvage(document) catch salvage.Refusal(_) {
    return
  }

  _ = check_result(plan.blueprint(), document, salvaged)
}

test "salvage agrees with the model on a crowded list or map of anything" (seed: u64) {
  var rng = random.new(seed)
  slot = Slot { blueprint: random_blueprint(edit rng, 2, :with_moves), policy: :drop }
  max = Size(1 + rng.below(3))
  names = Mark { is_id: rng.below(2) == 0, kind: "tab" }
  (crowded, long) = each(
    (Blueprint.list(slot, 1, max), Blueprint.list(slot, 20, 20)),
    (Blueprint.with_marked_names(:map(slot, 1, max), names), Blueprint.map(slot, 20, 20)),
  )

  other = random_blueprint(edit rng, 2, :with_moves)
  original = json.from_members([
    ("a", random_document(edit rng, other, 0)),
    ("b", random_document(edit rng, long, rng.below(10))),
  ])

  slots: List<(Text, Slot)> = [
    ("a", Slot { blueprint: other, policy: :drop }),
    ("b", Slot { blueprint: crowded, policy: :drop }),
  ]

  _ = check_case(:record(slots, :keep), original, :with_moves)
}
