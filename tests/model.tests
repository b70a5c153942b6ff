// Checks the package on random schemas and documents, against a slow model of SPEC.md, NOTES.md and
// the rounds in README.md.

import json { Tree }
import random { Rng }
import salvage { Location, Id, Problem, Reason, Repair, Salvaged, Step }
import ./mentions { Ban, Mention, bans_for, entries_of, first_id, id_kinds, mentions_left }
import ./workspaces { Limits, Plan, random_plan, random_workspace }
import ./blueprints {
  Blueprint, Mark, Marks, Slot, allows_fallback, random_blueprint, random_document,
}

// What the rounds have decided. `moves` are the references that the last one moved, with their ids.
data Progress { bans: List<Ban> = [], moves: List<(Mention, Id?)> = [], had_repeats: Bool = false }

// Says just what `salvage` should, down to the order of the repairs and the problem behind each.
fn model_rounds(blueprint: Blueprint, original: Tree, edit rounds: Int) -> Salvaged fails Problem {
  var progress = Progress {}
  loop {
    rounds += 1
    mentions = mentions_given(blueprint, original, progress.bans)
    blocked = progress.moves.filter(move => not is_among(move.0, mentions))
    next = if progress.had_repeats and not blocked.is_empty() {
      after_trial(blueprint, original, progress, blocked)
    } else {
      after_round(progress, mentions, false)
    }

    if next == Progress { bans: progress.bans } { break }
    progress = next
  }

  model(blueprint, original, [], progress.bans) catch failure {
    // Moves are never the reason for a refusal.
    expect model(blueprint, original, [], without_moves(progress.bans)) fails Problem { .. }
    fail failure
  }
}

// Takes the first of a round's steps that applies. In a trial, repeats go before moves.
fn after_round(progress: Progress, mentions: [Mention], is_trial: Bool) -> Progress {
  var bans = with_references_ruled_out(progress.bans, mentions)
  if is_any_lost(bans, mentions) { return Progress { bans } }
  strays = strays_among(bans, mentions)
  repeats = bans_for(mentions).filter(ban => ban.reason is :repeated_id(_, _, _))
  if strays.is_empty() or is_trial and not repeats.is_empty() {
    return Progress { bans: bans + repeats }
  }

  if not progress.moves.is_empty() and strays.any(stray => has_ban(progress.bans, stray)) {
    bans = with_losses_final(bans, mentions)
  }

  moves = strays.map(stray => (stray, first_id(mentions, stray)))
  for (stray, id) in moves { send(edit bans, stray, id) }
  Progress { bans, moves, had_repeats: not repeats.is_empty() }
}

// Tries the blocked moves again once the repeats are gone. If some still fail, that's forgotten,
// and fewer are tried.
fn after_trial(
  blueprint: Blueprint,
  original: Tree,
  progress: Progress,
  blocked: [(Mention, Id?)],
) -> Progress {
  if blocked.is_empty() { return Progress { ..progress, had_repeats: false } }
  var trial = progress
  for (stray, _) in blocked { send(edit trial.bans, stray, stray.id) }
  loop {
    before = trial.bans
    trial = after_round(trial, mentions_given(blueprint, original, before), true)
    if trial.bans == before or not trial.moves.is_empty() { break }
  }

  left = mentions_given(blueprint, original, trial.bans)
  failed = blocked.filter(move => not is_among(move.0, left))
  if failed.is_empty() { return trial }
  hopeless = failed.filter(move => trial.moves.any(other => {
    is_among(other.0, [move.0]) and other.1 == move.1
  }))

  given_up = if hopeless.is_empty() { failed } else { hopeless }
  after_trial(blueprint, original, progress, blocked.filter(move => not given_up.has(move)))
}

fn is_among(mention: Mention, mentions: [Mention]) -> Bool {
  mentions.any(other => other.path == mention.path and other.is_name == mention.is_name)
}

// A refusal leaves no mentions.
fn mentions_given(blueprint: Blueprint, original: Tree, bans: [Ban]) -> List<Mention> {
  salvaged = model(blueprint, original, [], bans) catch _ { return [] }
  mentions_in(blueprint, original, salvaged)
}

// Bans the references that dangle. Those that may move keep their values, unless they have no id
// and no other sort of reference dangles.
fn with_references_ruled_out(bans: [Ban], mentions: [Mention]) -> List<Ban> {
  var next = bans + bans_for(mentions).filter(ban => {
    ban.reason is :dangling_reference(_, _) and banned(bans, ban.path, ban.is_name) is none
  })

  lost = mentions.filter(mention => has_ban(next, mention))
  is_any_fixed = lost.any(mention => not mention.mark.may_move)
  for mention in lost.filter(mention => mention.mark.may_move) {
    is_stranded = not is_any_fixed and first_id(mentions, mention) is none
    send(edit next, mention, if is_stranded { none } else { mention.id })
  }

  next
}

// Whether any of these has been ruled out with nowhere to move to.
fn is_any_lost(bans: [Ban], mentions: [Mention]) -> Bool {
  bans.any(ban => ban.to is none and mentions.any(mention => is_on(ban, mention)))
}

// Lists the references that have dangled, and don't have the first id.
fn strays_among(bans: [Ban], mentions: [Mention]) -> List<Mention> {
  mentions.filter(mention => has_ban(bans, mention) and first_id(mentions, mention) != mention.id)
}

// Sees to it that no reference that's gone comes back.
fn with_losses_final(bans: [Ban], mentions: [Mention]) -> List<Ban> {
  bans.map(ban => {
    is_gone = not mentions.any(mention => is_on(ban, mention))
    if is_gone { Ban { ..ban, to: none } } else { ban }
  })
}

fn is_on(ban: Ban, mention: Mention) -> Bool {
  ban.path == mention.path and ban.is_name == mention.is_name
}

fn has_ban(bans: [Ban], mention: Mention) -> Bool { bans.any(ban => is_on(ban, mention)) }

fn send(edit bans: List<Ban>, reference: Mention, take to: Id?) {
  edit ban = bans.first_where(ban => is_on(ban, reference)) else panic("it has dangled")
  ban.to = to
}

fn without_moves(bans: [Ban]) -> List<Ban> { bans.map(ban => Ban { ..ban, to: none }) }

fn without_optional_moves(bans: [Ban]) -> List<Ban> {
  bans.map(ban => if ban.is_optional { Ban { ..ban, to: none } } else { ban })
}

// Lists the ids and references in a salvaged document, by their original paths. It's as if nobody
// had asked for moves to a kind that the original has no id of.
fn mentions_in(blueprint: Blueprint, original: Tree, salvaged: Salvaged) -> List<Mention> {
  losses = salvaged.repairs.filter(repair => moved_to(salvaged, repair) is none)
  var mentions = mentions_left(blueprint, original, [], losses)
  kinds = id_kinds(blueprint, original)
  for edit mention in mentions {
    if not kinds.has(mention.mark.kind) { mention.mark.may_move = false }
    repair =
      salvaged.repairs.first_where(repair => repair.path.steps() == mention.path) else continue
    if not mention.is_name and moved_to(salvaged, repair) is some(id) { mention.id = id }
  }

  mentions
}

// A reference's fallback can only be null, so if it's reset to anything else, it has moved.
fn moved_to(salvaged: Salvaged, repair: Repair) -> Id? {
  if repair.change is not :replaced(_)
      or repair.problem.reason is not :dangling_reference(_, _)
      or repair.problem.path != repair.path {
    return none
  }

  match Location(after_drops(repair.path.steps(), salvaged.repairs)).find_in(salvaged.document) {
    some(:text(string)) => :text(string)
    some(:number(number)) => :int(try number.int())
    else => none
  }
}

fn after_drops(path: [Step], repairs: [Repair]) -> List<Step> {
  drops = repairs.filter(repair => repair.change is :dropped(_)).map(repair => repair.path.steps())
  List.filled_by(path.size, depth => {
    :item(index) = path[depth] else return path[depth]
    var position = index
    for earlier in 0..index {
      if drops.has(path[..depth] + [Step.item(earlier)]) { position -= 1 }
    }

    Step.item(position)
  })
}

fn banned(bans: [Ban], path: [Step], is_name: Bool) -> Reason? {
  bans.first_where(ban => ban.path == path and ban.is_name == is_name)?.reason
}

// Unlike the package, it hands each value its whole path on the way down.
fn model(blueprint: Blueprint, value: Tree, path: [Step], bans: [Ban]) -> Salvaged fails Problem {
  match blueprint {
    :list(slot, min, max) => {
      :list(items) = value else fail problem_at(path, :expected("a list"))
      steps = List.filled_by(items.size, i => Step.item(i))
      (kept, repairs) = model_entries(slot, min, max, steps, items, path, bans)
      Salvaged { document: :list(kept.map(entry => entry.1)), repairs }
    }
    :map(slot, min, max) => {
      :object(members) = value else fail problem_at(path, :expected("an object"))
      steps = members.names.map(name => Step.member(name))
      (kept, repairs) = model_entries(slot, min, max, steps, members.values, path, bans)
      document = json.from_members(kept.map(entry => (members.names[entry.0][..], entry.1)))
      Salvaged { document, repairs }
    }
    :record(slots, unknown) => model_record(slots, unknown, value, path, bans)
    :tagged(cases) => {
      if value is not :object(_) { fail problem_at(path, :expected("an object")) }
      place = path + [Step.member("type")]
      tag = value.get("type") else fail problem_at(place, :missing)
      case = cases.first_where(case => tag.as_text() == case.0)
        else fail problem_at(place, :expected(`one of "x", "y"`))
      model(with_any_tag(case.1), value, path, bans)
    }
    :nullable(inner) => model(if value == :null { :anything } else { inner }, value, path, bans)
    :checked(inner, rule) => {
      salvaged = model(inner, value, path, bans)
      if rule.holds(salvaged.document) { return salvaged }
      partly_moved = some(model(inner, value, path, without_optional_moves(bans))) catch _ { none }
      if partly_moved is some(second) and rule.holds(second.document) { return second }
      unmoved = model(inner, value, path, without_moves(bans))
      if rule.holds(unmoved.document) { return unmoved }
      drops = unmoved.repairs.filter(repair => repair.change is :dropped(_))
      others = unmoved.repairs.filter(repair => repair.change is not :dropped(_))
      fail problem_at(path, :broken_rule(rule.description), drops + others)
    }
    :marked(inner, _) => {
      ban = bans.first_where(ban => ban.path == path and not ban.is_name)
        else return model(inner, value, path, bans)
      problem = problem_at(path, ban.reason)
      id = ban.to else fail problem
      document = Tree.read_json("{id}") else panic("an id is written as JSON")
      if not judge(inner, document).0 { fail problem }
      Salvaged { document, repairs: [repair_at(path, :replaced(value), problem)] }
    }
    :with_marked_names(inner, _) | :scope(inner, _) => model(inner, value, path, bans)
    :anything | :bool | :digit | :fraction | :letter | :word | :color => {
      (is_valid, description) = judge(blueprint, value)
      if not is_valid { fail problem_at(path, :expected(description)) }
      Salvaged { document: value, repairs: [] }
    }
  }
}

fn judge(blueprint: Blueprint, value: Tree) -> (Bool, Str) {
  source = value.json()
  match blueprint {
    :anything => (true, "any value")
    :bool => (source is "true" | "false", "true or false")
    :digit =>
      (source == "-0" or source.bytes is [digit] and digit.is_digit(), "an integer from 0 to 9")
    :fraction => (source.to_float() is some(x) and -0.5 <= x <= 1.0, "a number from -0.5 to 1")
    :letter => (
      value is :text(letter) and letter.char_list().size == 1,
      "a string with a length from 1 to 1",
    )
    :word => (
      value is :text(word) and word.char_list().size is 1 | 2,
      "a string with a length from 1 to 2",
    )
    :color => (source is `"red"` | `"green"`, `one of "red", "green"`)
    else => panic("only a simple value is judged as a whole")
  }
}

fn with_any_tag(case: Blueprint) -> Blueprint {
  match case {
    :record(slots, unknown) =>
      :record(slots + [("type", Slot { blueprint: :anything, policy: :essential })], unknown)
    :checked(inner, rule) => :checked(with_any_tag(inner), rule)
    :scope(inner, kind) => :scope(with_any_tag(inner), kind)
    else => panic("a case is a record")
  }
}

// Returns each entry that's kept along with its original position, and the repairs.
fn model_entries(
  slot: Slot,
  min: Size,
  max: Size,
  steps: [Step],
  values: [Tree],
  path: [Step],
  bans: [Ban],
) -> (List<(Size, Tree)>, List<Repair>) fails Problem {
  var kept = List<(Size, Tree)>(), repairs = List<Repair>()
  for index, value in values {
    place = path + [steps[index]]
    bar: Reason? = if kept.size == max { :over_limit(max) } else { banned(bans, place, true) }
    if bar is some(reason) {
      if slot.policy != :drop { fail problem_at(place, reason) }
      repairs.push(repair_at(place, :dropped(value), problem_at(place, reason)))
    } else if model_slot(slot, value, place, bans, edit repairs) is some(left) {
      kept.push((index, left))
    }
  }

  if kept.size < min {
    drops = repairs.filter(repair => {
      repair.change is :dropped(_) and repair.path.steps().size == path.size + 1
    })

    fail problem_at(path, :too_few(kept.size, min), drops)
  }

  (kept, repairs)
}

fn model_record(
  slots: [(Text, Slot)],
  unknown: salvage.Unknown,
  original: Tree,
  path: [Step],
  bans: [Ban],
) -> Salvaged fails Problem {
  :object(members) = original else fail problem_at(path, :expected("an object"))
  var document = copy original, repairs = List<Repair>()
  for index, name in members.names {
    place = path + [Step.member(name)]
    member = members.values[index]
    if slots.first_where(slot => slot.0 == name) is some(slot) {
      match model_slot(slot.1, member, place, bans, edit repairs) {
        some(left) => _ = document.put(name, left)
        none => _ = document.remove(name)
      }
    } else if unknown == :reject {
      fail problem_at(place, :unknown_member)
    } else if unknown == :drop {
      _ = document.remove(name)
      repairs.push(repair_at(place, :dropped(member), problem_at(place, :unknown_member)))
    }
  }

  for (name, slot) in slots {
    if members.names.has(name) { continue }
    place = path + [Step.member(name)]
    match slot.policy {
      :essential => fail problem_at(place, :missing)
      :essential_if_present | :drop => {}
      :default(fallback) => {
        _ = document.put(name, fallback)
        repairs.push(repair_at(place, :filled, problem_at(place, :missing)))
      }
    }
  }

  Salvaged { document, repairs }
}

// Returns what's left in a slot, or none if it's dropped.
fn model_slot(
  slot: Slot,
  value: Tree,
  path: [Step],
  bans: [Ban],
  edit repairs: List<Repair>,
) -> Tree? fails Problem {
  inner = model(slot.blueprint, value, path, bans) catch failure {
    match slot.policy {
      :essential | :essential_if_present => fail failure
      :drop => {
        repairs.push(repair_at(path, :dropped(value), failure))
        return none
      }
      :default(fallback) => {
        repairs.push(repair_at(path, :replaced(value), failure))
        return fallback
      }
    }
  }

  repairs += inner.repairs
  inner.document
}

fn problem_at(steps: [Step], take reason: Reason, tried: [Repair] = []) -> Problem {
  Problem { path: Location(steps), reason, causes: tried.map(repair => repair.problem) }
}

fn repair_at(steps: [Step], take change: salvage.Change, take problem: Problem) -> Repair {
  Repair { path: Location(steps), change, problem }
}

// Undoes the repairs. They're in document order, so by the time that one is undone, every item in
// front of it is back at its original position.
fn restored(salvaged: Salvaged) -> Tree {
  var document = copy salvaged.document
  for repair in salvaged.repairs { undo(edit document, repair.path.steps(), repair.change) }
  document
}

fn undo(edit value: Tree, steps: [Step], change: salvage.Change) {
  if steps.size > 1 {
    name = match steps[0] {
      :member(member) => member
      :item(index) => "{index}"
    }

    expect value.edit_at([name], child => undo(edit child, steps[1..], change)) is not none
    return
  }

  match (steps[0], change) {
    (:member(name), :filled) => expect value.remove(name) is not none
    (:member(name), :dropped(piece) | :replaced(piece)) => expect value.put(name, piece)
    (:item(index), _) => {
      :list(items) = edit value else panic("an index leads into a list")
      match change {
        :dropped(piece) => items.insert(index, piece)
        :replaced(piece) => items[index] = piece
        :filled => panic("only members are filled in")
      }
    }
  }
}

fn sorted(take document: Tree) -> Tree {
  document.sort()
  document
}

type Ending = untouched | repaired | refused

// Checks each move against the documents alone, whatever the rounds did. Returns how many there
// are.
fn check_moves(blueprint: Blueprint, original: Tree, salvaged: Salvaged) -> Int {
  mentions = mentions_left(blueprint, salvaged.document, [], [])
  moves = salvaged.repairs.filter(repair => moved_to(salvaged, repair) is not none)
  for repair in moves {
    place = after_drops(repair.path.steps(), salvaged.repairs)
    expect mentions.first_where(mention => mention.path == place and not mention.is_name)
        is some(moved)
      and moved.mark.may_move
      and first_id(mentions, moved) == moved.id
    expect repair.problem.reason is :dangling_reference(_, id)
      and repair.path.find_in(original) is some(piece)
      and "{id}" == piece.json().replace("-0", "0")
  }

  moves.size
}

// Whatever the model says, each of a short list's entries is either usable or blamed.
fn check_causes(problem: Problem, original: Tree) {
  if problem.reason is :too_few(usable, _) {
    expect problem.path.find_in(original) is some(short)
      and usable + problem.causes.size == entries_of(short).size
  }

  for cause in problem.causes { check_causes(cause, original) }
}

// Returns how the case ended, how many rounds that took, and how many references were moved.
fn check_one(seed: u64, marks: Marks) -> (Ending, Int, Int) {
  var rng = random.new(seed)
  blueprint = random_blueprint(edit rng, 4, marks)
  original = random_document(edit rng, blueprint, rng.below(25))
  check_case(blueprint, original, marks)
}

fn check_case(blueprint: Blueprint, original: Tree, marks: Marks) -> (Ending, Int, Int) {
  schema = blueprint.schema(marks)
  var rounds = 0
  expected = model_rounds(blueprint, original, edit rounds) catch failure {
    expect schema.salvage(original) fails refusal and refusal.problem == failure
    expect (failure.path.find_in(original) is none) == (failure.reason == :missing)
    check_causes(failure, original)
    expect not schema.accepts(original)
    return (:refused, rounds, 0)
  }

  salvaged = schema.salvage(original)
  expect salvaged == expected
  expect schema.accepts(original) == salvaged.repairs.is_empty()
  left = mentions_left(blueprint, salvaged.document, [], [])
  expect allows_fallback(schema, salvaged.document) == left.is_empty()
  moves = check_result(blueprint, original, salvaged)
  (if salvaged.repairs.is_empty() { :untouched } else { :repaired }, rounds, moves)
}

// Checks what has to hold whatever the rounds did, and returns how many references were moved.
fn check_result(blueprint: Blueprint, original: Tree, salvaged: Salvaged) -> Int {
  // The model finds nothing left to repair, and the repairs are enough to get the original back.
  expect model(blueprint, salvaged.document, [], []) == Salvaged { ..salvaged, repairs: [] }
  expect bans_for(mentions_left(blueprint, salvaged.document, [], [])).is_empty()
  expect sorted(restored(salvaged)) == sorted(original)
  for repair in salvaged.repairs {
    expect repair.path.find_in(original) == repair.discarded()
    expect repair.problem.path.steps().first_items(repair.path.steps().size) == repair.path.steps()
    check_causes(repair.problem, original)
  }

  check_moves(blueprint, original, salvaged)
}

test "salvage agrees with the model" (seed: u64) { _ = check_one(seed, each(Marks.all)) }

test "it agrees on 2,000 fixed cases, which end in each of the three ways" {
  endings = List.filled_by(2_000, seed => check_one(u64(seed), :without_marks).0)
  for ending in Ending.all { expect endings.count(each => each == ending) >= 200 }
}

test "it agrees on 4,000 fixed cases with marks, in some of which losses spread" {
  cases = List.filled_by(4_000, seed => check_one(u64(seed), :with_marks))
  for ending in Ending.all { expect cases.count(case => case.0 == ending) >= 400 }
  expect cases.count(case => case.0 == :refused and case.1 > 1) >= 100
  expect cases.count(case => case.1 > 3) >= 40
}

test "it agrees on 4,000 fixed cases with references that may move, as many of them do" {
  cases = List.filled_by(4_000, seed => check_one(u64(seed), :with_moves))
  for ending in Ending.all { expect cases.count(case => case.0 == ending) >= 400 }
  expect cases.count(case => case.2 > 0) >= 200
  expect cases.count(case => case.2 > 0 and case.1 > 3) >= 40
}

// Returns how a random workspace's case ended, and its rounds and moves.
fn check_workspace(seed: u64) -> (Ending, Int, Int) {
  var rng = random.new(seed)
  plan = random_plan(edit rng)
  check_case(plan.blueprint(), random_workspace(edit rng, plan), :with_moves)
}

test "it agrees on workspaces, where moves meet rules and limits" (seed: u64) {
  _ = check_workspace(seed)
}

test "it agrees on 1,000 fixed workspaces" {
  set_time_limit(120s)
  cases = List.filled_by(1_000, seed => check_workspace(u64(seed)))
  expect cases.count(case => case.0 == :refused) >= 50
  expect cases.count(case => case.2 > 0) >= 300
}

// Returns a plan with little room for tabs or windows, and a workspace that has far too many.
fn crowded_workspace(edit rng: Rng) -> (Plan, Tree) {
  drawn = random_plan(edit rng)
  few = Limits { min: Size(rng.below(2)), max: Size(1 + rng.below(4)) }
  (plan, windows, tabs) = match rng.below(3) {
    0 => (Plan { ..drawn, tabs: few }, 2, 30)
    1 => (Plan { ..drawn, windows: few }, 30, 3)
    else => (Plan { ..drawn, windows: few, tabs: few }, 16, 16)
  }

  (plan, random_workspace(edit rng, plan, windows, tabs))
}

test "it agrees on crowded workspaces, if there's no rule around the crowded lists" {
  set_time_limit(120s)
  for seed in 0..300 {
    var rng = random.new(u64(seed))
    (plan, document) = crowded_workspace(edit rng)
    window_rule = if plan.tabs.max <= 4 { none } else { plan.window_rule }
    _ = check_case(Plan { ..plan, window_rule, top_rule: none }.blueprint(), document, :with_moves)
  }
}

test "with rules around them too, the result is valid, and its repairs and moves are right" (
  seed: u64,
) {
  var rng = random.new(seed)
  (plan, document) = crowded_workspace(edit rng)
  salvaged = plan.blueprint().schema(:with_moves).salvage(document) catch salvage.Refusal(_) {
    return
  }

  _ = check_result(plan.blueprint(), document, salvaged)
}

test "it agrees on a crowded list or map of anything" (seed: u64) {
  var rng = random.new(seed)
  slot = Slot { blueprint: random_blueprint(edit rng, 2, :with_moves), policy: :drop }
  max = Size(1 + rng.below(3))
  names = Mark { is_id: rng.below(2) == 0, kind: "tab" }
  (crowded, long) = each(
    (Blueprint.list(slot, 1, max), Blueprint.list(slot, 20, 20)),
    (Blueprint.with_marked_names(:map(slot, 1, max), names), Blueprint.map(slot, 20, 20)),
  )

  other = random_blueprint(edit rng, 2, :with_moves)
  original = json.from_members([
    ("a", random_document(edit rng, other, 0)),
    ("b", random_document(edit rng, long, rng.below(10))),
  ])

  slots: List<(Text, Slot)> = [
    ("a", Slot { blueprint: other, policy: :drop }),
    ("b", Slot { blueprint: crowded, policy: :drop }),
  ]

  _ = check_case(:record(slots, :keep), original, :with_moves)
}
