// A slow model of the rounds in README.md. It takes every round over the whole document.

import json { Tree }
import salvage { Id, Problem, Salvaged }
import ./blueprints { Blueprint }
import ./mentions { Ban, Mention, bans_for, first_id, id_kinds, mentions_left, moved_to }
import ./model { banned, model, without_moves }

// What the rounds have decided. `moves` are the references that the last one moved, with their ids.
data Progress { bans: List<Ban> = [], moves: List<(Mention, Id?)> = [], had_repeats: Bool = false }

// Says just what `salvage` should, down to the order of the repairs and the problem behind each.
pub fn model_rounds(blueprint: Blueprint, original: Tree, edit rounds: Int) -> Salvaged
    fails Problem {
  var progress = Progress {}
  loop {
    rounds += 1
    mentions = mentions_given(blueprint, original, progress.bans)
    blocked = progress.moves.filter(move => not is_among(move.0, mentions))
    next = if progress.had_repeats and not blocked.is_empty() {
      after_trial(blueprint, original, progress, blocked)
    } else {
      after_round(progress, mentions, false)
    }

    if next == Progress { bans: progress.bans } { break }
    progress = next
  }

  model(blueprint, original, [], progress.bans) catch failure {
    // Moves are never the reason for a refusal.
    expect model(blueprint, original, [], without_moves(progress.bans)) fails Problem { .. }
    fail failure
  }
}

// Takes the first of a round's steps that applies. In a trial, repeats go before moves.
fn after_round(progress: Progress, mentions: [Mention], is_trial: Bool) -> Progress {
  var bans = with_references_ruled_out(progress.bans, mentions)
  if is_any_lost(bans, mentions) { return Progress { bans } }
  strays = strays_among(bans, mentions)
  repeats = bans_for(mentions).filter(ban => ban.reason is :repeated_id(_, _, _))
  if strays.is_empty() or is_trial and not repeats.is_empty() {
    return Progress { bans: bans + repeats }
  }

  if not progress.moves.is_empty() and strays.any(stray => has_ban(progress.bans, stray)) {
    bans = with_losses_final(bans, mentions)
  }

  moves = strays.map(stray => (stray, first_id(mentions, stray)))
  for (stray, id) in moves { send(edit bans, stray, id) }
  Progress { bans, moves, had_repeats: not repeats.is_empty() }
}

// Tries the blocked moves again once the repeats are gone. If some still fail, that's forgotten,
// and fewer are tried.
fn after_trial(
  blueprint: Blueprint,
  original: Tree,
  progress: Progress,
  blocked: [(Mention, Id?)],
) -> Progress {
  if blocked.is_empty() { return Progress { ..progress, had_repeats: false } }
  var trial = progress
  for (stray, _) in blocked { send(edit trial.bans, stray, stray.id) }
  loop {
    before = trial.bans
    trial = after_round(trial, mentions_given(blueprint, original, before), true)
    if trial.bans == before or not trial.moves.is_empty() { break }
  }

  left = mentions_given(blueprint, original, trial.bans)
  failed = blocked.filter(move => not is_among(move.0, left))
  if failed.is_empty() { return trial }
  hopeless = failed.filter(move => trial.moves.any(other => {
    is_among(other.0, [move.0]) and other.1 == move.1
  }))

  given_up = if hopeless.is_empty() { failed } else { hopeless }
  after_trial(blueprint, original, progress, blocked.filter(move => not given_up.has(move)))
}

fn is_among(mention: Mention, mentions: [Mention]) -> Bool {
  mentions.any(other => other.path == mention.path and other.is_name == mention.is_name)
}

// A refusal leaves no mentions.
fn mentions_given(blueprint: Blueprint, original: Tree, bans: [Ban]) -> List<Mention> {
  salvaged = model(blueprint, original, [], bans) catch _ { return [] }
  mentions_in(blueprint, original, salvaged)
}

// Bans the references that dangle. Those that may move keep their values, unless they have no id
// and no other sort of reference dangles.
fn with_references_ruled_out(bans: [Ban], mentions: [Mention]) -> List<Ban> {
  var next = bans + bans_for(mentions).filter(ban => {
    ban.reason is :dangling_reference(_, _) and banned(bans, ban.path, ban.is_name) is none
  })

  lost = mentions.filter(mention => has_ban(next, mention))
  is_any_fixed = lost.any(mention => not mention.mark.may_move)
  for mention in lost.filter(mention => mention.mark.may_move) {
    is_stranded = not is_any_fixed and first_id(mentions, mention) is none
    send(edit next, mention, if is_stranded { none } else { mention.id })
  }

  next
}

// Whether any of these has been ruled out with nowhere to move to.
fn is_any_lost(bans: [Ban], mentions: [Mention]) -> Bool {
  bans.any(ban => ban.to is none and mentions.any(mention => is_on(ban, mention)))
}

// Lists the references that have dangled, and don't have the first id.
fn strays_among(bans: [Ban], mentions: [Mention]) -> List<Mention> {
  mentions.filter(mention => has_ban(bans, mention) and first_id(mentions, mention) != mention.id)
}

// Sees to it that no reference that's gone comes back.
fn with_losses_final(bans: [Ban], mentions: [Mention]) -> List<Ban> {
  bans.map(ban => {
    is_gone = not mentions.any(mention => is_on(ban, mention))
    if is_gone { Ban { ..ban, to: none } } else { ban }
  })
}

fn is_on(ban: Ban, mention: Mention) -> Bool {
  ban.path == mention.path and ban.is_name == mention.is_name
}

fn has_ban(bans: [Ban], mention: Mention) -> Bool { bans.any(ban => is_on(ban, mention)) }

fn send(edit bans: List<Ban>, reference: Mention, take to: Id?) {
  edit ban = bans.first_where(ban => is_on(ban, reference)) else panic("it has dangled")
  ban.to = to
}

// Lists the ids and references in a salvaged document, by their original paths. It's as if nobody
// had asked for moves to a kind that the original has no id of.
fn mentions_in(blueprint: Blueprint, original: Tree, salvaged: Salvaged) -> List<Mention> {
  losses = salvaged.repairs.filter(repair => moved_to(salvaged, repair) is none)
  var mentions = mentions_left(blueprint, original, [], losses)
  kinds = id_kinds(blueprint, original)
  for edit mention in mentions {
    if not kinds.has(mention.mark.kind) { mention.mark.may_move = false }
    repair =
      salvaged.repairs.first_where(repair => repair.path.steps() == mention.path) else continue
    if not mention.is_name and moved_to(salvaged, repair) is some(id) { mention.id = id }
  }

  mentions
}
