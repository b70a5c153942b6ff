// Locations inside a JSON document.

import json { Tree }

pub type Step = member(Text) | item(Size)

// The steps from the top of a document down to one value. With no steps, it's the whole document.
pub data Location { steps: List<Step> = [] }

// Returns the value that's at this location in `document`, if there is one.
pub fn Location.find_in(self, document: Tree) -> Tree? { value_at(document, @steps) }

fn value_at(value: Tree, steps: [Step]) -> Tree? {
  claim result == leads_to(value, steps)

  step = steps.first() else return value
  match step {
    :member(name) => value_at(try value.get(name), steps[1..])
    :item(index) => {
      :list(items) = value else return none
      value_at(try items.get(index), steps[1..])
    }
  }
}

// Returns the same location as it's seen from one level further out.
internal fn Location.inside(take self, step: Step) -> Location {
  @steps.insert(0, step)
  self
}

// A location is written as a JSON Pointer (RFC 6901), such as /tabs/2/title.
pub Location is Shown {
  fn text(self) -> Text {
    var pointer = ""
    for step in @steps {
      match step {
        :member(name) => pointer.add("/{name.replace("~", "~0").replace("/", "~1")}")
        :item(index) => pointer.add("/{index}")
      }
    }

    pointer
  }
}

// What a path means, for claims.
pub spec fn leads_to(value: Tree, steps: [Step]) -> Tree? {
  match (value, steps.first()) {
    (_, none) => some(value)
    (:list(items), some(:item(index))) if index < items.size => leads_to(items[index], steps[1..])
    (_, some(:member(name))) => leads_to(try value.member_named(name), steps[1..])
    else => none
  }
}
