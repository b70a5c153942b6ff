// Locations inside a JSON document.

import json { Tree }

pub type Step = member(Text) | item(Size)

// The steps from the top of a document down to one value. With no steps, it's the whole document.
// A location shares its parent's steps, so it's cheap to extend or copy, however long it is.
pub type Location { last: Frozen<Link>? }

type Link { parent: Location, step: Step }

pub Location is Equal
Link is Equal

pub fn Location.new(steps: [Step]) -> Location {
  claim steps_of(result) == steps

  var location = Location { last: none }
  for step in steps { location = location.child(step) }

  location
}

internal fn Location.child(self, take step: Step) -> Location {
  claim steps_of(result) == steps_of(self) + [old step]

  Location { last: Frozen.of(Link { parent: self, step }) }
}

// Returns how many steps there are.
internal fn Location.depth(self) -> Size {
  last = @last else return 0
  var link: read Link = last.value
  var depth: Size = 1
  while link.parent.last is some(above) {
    link = above.value
    depth = Size.of(depth + 1) else panic("each of a location's steps is in memory")
  }

  depth
}

// Returns the step that follows the first `count`, unless the location ends there.
internal fn Location.step_after(self, count: Size) -> read Step? {
  // `ahead` stays `count` links above `link`, until it reaches the top.
  var link: read Link = (try @last).value
  var ahead: read Link = link
  for _ in 0..count { ahead = (try ahead.parent.last).value }
  while ahead.parent.last is some(above) {
    ahead = above.value
    link = (try link.parent.last).value
  }

  link.step
}

// Returns a copy of the steps, from the top down.
pub fn Location.steps(self) -> List<Step> {
  claim result == steps_of(self)

  link = @last else return []
  var steps = link.parent.steps()
  steps.push(link.step)
  steps
}

// Returns the value that's at this location in `document`, if there is one.
pub fn Location.find_in(self, document: Tree) -> Tree? {
  claim result == leads_to(document, steps_of(self))

  value_at(document, @steps())
}

fn value_at(value: Tree, steps: [Step]) -> Tree? {
  claim result == leads_to(value, steps)

  step = steps.first() else return value
  match step {
    :member(name) => value_at(try value.get(name), steps[1..])
    :item(index) => {
      :list(items) = value else return none
      value_at(try items.get(index), steps[1..])
    }
  }
}

// A location is written as a JSON Pointer (RFC 6901), such as /tabs/2/title.
pub Location is Shown {
  fn text(self) -> Text {
    var pointer = ""
    for step in @steps() {
      match step {
        :member(name) => pointer.add("/{name.replace("~", "~0").replace("/", "~1")}")
        :item(index) => pointer.add("/{index}")
      }
    }

    pointer
  }
}

// A location's steps, for claims.
pub spec fn steps_of(location: Location) -> [Step] {
  link = location.last else return []
  steps_of(link.parent) + [link.step]
}

// What a path means, for claims.
pub spec fn leads_to(value: Tree, steps: [Step]) -> Tree? {
  match (value, steps.first()) {
    (_, none) => some(value)
    (:list(items), some(:item(index))) if index < items.size => leads_to(items[index], steps[1..])
    (_, some(:member(name))) => leads_to(try value.member_named(name), steps[1..])
    else => none
  }
}
