// Notes that are filed by their locations, so that a walk over a document can follow them down.

import ./paths { Location }

// The notes on one value, and on all that's inside it. Copies share their contents.
pub type PathTree<Note: Copy + Owned> { top: Frozen<Node<Note>>? }

type Node<Note: Copy + Owned> {
  notes: List<Note> = [],
  items: Map<Size, PathTree<Note>> = Map(),
  members: Map<Text, PathTree<Note>> = Map(),
}

pub fn PathTree.new() -> PathTree<Note> { PathTree { top: none } }

pub fn PathTree.is_empty(self) -> Bool { @top is none }

// Returns the notes on this value itself.
pub fn PathTree.notes(self) -> [Note] {
  if @top is some(node) { node.notes } else { [] }
}

pub fn PathTree.item(self, index: Size) -> PathTree<Note> {
  if @top is some(node) and node.items.get(index) is some(tree) { tree } else { PathTree() }
}

pub fn PathTree.member(self, name: Str) -> PathTree<Note> {
  if @top is some(node) and node.members.get(name) is some(tree) { tree } else { PathTree() }
}

// Returns the indexes of the items that have notes of their own, in the order they were filed.
pub fn PathTree.noted_items(self) -> List<Size> {
  node = @top else return []
  node.items.filter_map((index, tree) => if tree.notes().is_empty() { none } else { some(index) })
}

// Files more notes, which have to be in document order.
pub fn PathTree.add(edit self, notes: [(Location, Note)]) { @add_below(0, notes, true) }

// Does what `add` does, but each note replaces any that its location already has.
pub fn PathTree.put(edit self, notes: [(Location, Note)]) { @add_below(0, notes, false) }

// The notes under one step are found by bisection, so a long name isn't read for each of them.
// allow(may-not-terminate): each call is one step further along a location, so it stops at the end.
fn PathTree.add_below(edit self, depth: Size, notes: [(Location, Note)], keeps_old: Bool) {
  if notes.is_empty() { return }
  var node = if @top.take() is some(top) { top.into_owned() } else { Node<Note> {} }
  var rest = notes
  while rest.first() is some((path, note)) {
    step = path.step_after(depth) else {
      if not keeps_old { node.notes.clear() }
      node.notes.push(note)
      rest = rest[1..]
      continue
    }

    count = 1 + rest[1..].partition_point(other => other.0.step_after(depth) == step)
    below = Size.of(depth + 1) else panic("each of a location's steps is in memory")
    edit branch = match step {
      :item(index) => node.items.get_or_insert(index, PathTree())
      :member(name) => node.members.get_or_insert(name, PathTree())
    }

    branch.add_below(below, rest[..count], keeps_old)
    rest = rest[count..]
  }

  @top = Frozen.of(node)
}
