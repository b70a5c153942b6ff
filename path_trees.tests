import ./paths { Step }

// So few steps that paths often share some. The last two only differ in their kind.
const steps: List<Step> = [:member("a"), :item(1), :item(0), :member("0")]

type Choice = Int where 0 <= it < 4

fn notes_at(tree: PathTree<Int>, route: [Choice]) -> List<Int> {
  choice = route.first() else return tree.notes()
  match steps[choice] {
    :item(index) => notes_at(tree.item(index), route[1..])
    :member(name) => notes_at(tree.member(name), route[1..])
  }
}

test "each note is found at its own location, and nowhere else" (
  batches: List<List<(List<Choice>, Int)>>,
) {
  var tree = PathTree<Int>()
  for batch in batches {
    tree.add(batch
      .sorted_by(entry => entry.0[..])
      .map(entry => { (Location(entry.0.map(choice => steps[choice])), entry.1) }))
  }

  entries = batches.flat_map(batch => batch)
  for (route, _) in entries {
    for end in 0..=route.size {
      expect notes_at(tree, route[..end])
        == entries.filter(entry => entry.0 == route[..end]).map(entry => entry.1)
    }
  }
}

test "putting a note replaces those at its own location, and no others" {
  outer = Location([steps[0]])
  inner = Location([steps[0], steps[1]])
  var tree = PathTree<Int>()
  tree.add([(Location([]), 1), (outer, 2), (outer, 3), (inner, 4)])
  tree.put([(outer, 5), (Location([steps[2]]), 6)])
  expect notes_at(tree, []) == [1] and notes_at(tree, [0, 1]) == [4]
  expect notes_at(tree, [0]) == [5] and notes_at(tree, [2]) == [6]
}
