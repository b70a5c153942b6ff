// What has to be true of any answer, judged from the documents and not from the rounds.

import json { Tree }
import salvage { Problem, Salvaged, Step }
import ./blueprints { Blueprint }
import ./mentions { after_drops, bans_for, entries_of, first_id, mentions_left, moved_to }
import ./model { model }

// Checks what has to hold whatever the rounds did, and returns how many references were moved.
pub fn check_result(blueprint: Blueprint, original: Tree, salvaged: Salvaged) -> Int {
  // The model finds nothing left to repair, and the repairs are enough to get the original back.
  expect model(blueprint, salvaged.document, [], []) == Salvaged { ..salvaged, repairs: [] }
  expect bans_for(mentions_left(blueprint, salvaged.document, [], [])).is_empty()
  expect sorted(restored(salvaged)) == sorted(original)
  for repair in salvaged.repairs {
    expect repair.path.find_in(original) == repair.discarded()
    expect repair.problem.path.steps().first_items(repair.path.steps().size) == repair.path.steps()
    check_causes(repair.problem, original)
  }

  check_moves(blueprint, original, salvaged)
}

// Checks each move against the documents alone, whatever the rounds did. Returns how many there
// are.
fn check_moves(blueprint: Blueprint, original: Tree, salvaged: Salvaged) -> Int {
  mentions = mentions_left(blueprint, salvaged.document, [], [])
  moves = salvaged.repairs.filter(repair => moved_to(salvaged, repair) is not none)
  for repair in moves {
    place = after_drops(repair.path.steps(), salvaged.repairs)
    expect mentions.first_where(mention => mention.path == place and not mention.is_name)
        is some(moved)
      and moved.mark.may_move
      and first_id(mentions, moved) == moved.id
    expect repair.problem.reason is :dangling_reference(_, id)
      and repair.path.find_in(original) is some(piece)
      and "{id}" == piece.json().replace("-0", "0")
  }

  moves.size
}

// Whatever the model says, each of a short list's entries is either usable or blamed.
pub fn check_causes(problem: Problem, original: Tree) {
  if problem.reason is :too_few(usable, _) {
    expect problem.path.find_in(original) is some(short)
      and usable + problem.causes.size == entries_of(short).size
  }

  for cause in problem.causes { check_causes(cause, original) }
}

// Undoes the repairs. They're in document order, so by the time that one is undone, every item in
// front of it is back at its original position.
fn restored(salvaged: Salvaged) -> Tree {
  var document = copy salvaged.document
  for repair in salvaged.repairs { undo(edit document, repair.path.steps(), repair.change) }
  document
}

fn undo(edit value: Tree, steps: [Step], change: salvage.Change) {
  if steps.size > 1 {
    name = match steps[0] {
      :member(member) => member
      :item(index) => "{index}"
    }

    expect value.edit_at([name], child => undo(edit child, steps[1..], change)) is not none
    return
  }

  match (steps[0], change) {
    (:member(name), :filled) => expect value.remove(name) is not none
    (:member(name), :dropped(piece) | :replaced(piece)) => expect value.put(name, piece)
    (:item(index), _) => {
      :list(items) = edit value else panic("an index leads into a list")
      match change {
        :dropped(piece) => items.insert(index, piece)
        :replaced(piece) => items[index] = piece
        :filled => panic("only members are filled in")
      }
    }
  }
}

fn sorted(take document: Tree) -> Tree {
  document.sort()
  document
}
