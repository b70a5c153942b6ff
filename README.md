# salvage

This Stet package keeps the usable parts of an invalid JSON document, so that one bad entry doesn't
cost someone their whole saved file. Your schema says which parts are essential, which have
fallbacks and which can be dropped. Each failure rises to the nearest place that can take it, and
you get back a valid document and the pieces that were taken out, or a refusal.

It's proved that whatever you get back satisfies your schema, that a valid document comes back
untouched, and that every piece that's taken out is handed back with its original path. Which ids
and references are lost or moved is only tested, and so is each explanation.
[What's proved](#whats-proved) has the details.

## Getting started

In an empty folder, create a program and add this package to it. Replace `PATH_TO_SALVAGE` with the
path of the folder that this README is in.

```sh
stet new . tool empty
stet add PATH_TO_SALVAGE you/salvage
```

Replace the contents of src/main.stet with this:

```stet
import json
import you/salvage { int, list, one_of, record, text }

fn main() {
  tab = record([("file", text(min: 1).essential()), ("line", int(min: 1).or_default(1))])
  workspace = record([
    ("theme", one_of(["light", "dark"]).or_default("light")),
    ("tabs", list(tab.or_drop(), min: 1).essential()),
  ])

  saved = `{"theme":"dark","tabs":[{"file":7,"line":3},{"file":"notes.md","line":-4}]}`
  document = json.parse_with(saved, json.Options { max_depth: 10_000 }).tree()
  salvaged = workspace.salvage(document)  // This may fail with a Refusal.

  Console.print(salvaged.document.json())
  for repair in salvaged.repairs {
    Console.print("{repair}")
    if repair.discarded() is some(piece) { Console.print("  it was {piece.json()}") }
  }
}
```

Then run `stet run`, which prints this:

```text
{"theme":"dark","tabs":[{"file":"notes.md","line":1}]}
dropped /tabs/0, because /tabs/0/file must be a string with a length of at least 1
  it was {"file":7,"line":3}
reset /tabs/1/line, because it must be an integer of at least 1
  it was -4
```

Keep the discarded pieces, or the old file, before you save over it. To go on with your own type,
call `salvaged.document.root().decode<Workspace>()`. demo/main.stet is a longer example, which you
can run in this package's folder with `stet run demo/main.stet`.

## Results

`schema.salvage(tree)` returns `Salvaged { document, repairs }`. If a failure has nothing around it
that can be dropped or defaulted, the call fails with `Refusal { problem }`. `schema.accepts(tree)`
only says whether a document is valid. Repairs, problems and refusals all print as sentences.

- A `Repair` has a `path`, a `change` (`:dropped(piece)`, `:replaced(piece)` or `:filled`) and the
  `problem` behind it. A piece is the whole original value, even if repairs were tried inside it.
- A `Problem` has a `path`, a `reason` and `causes`. If a list or a map is too short, those are the
  problems of the entries that were dropped from it, in document order, and there may be none. A
  broken rule can't say which repair broke it, so it has the problems of all the repairs inside its
  value, with the drops first. A message names the first cause, which for a rule is only the
  likeliest.
- A path is a `Location` in the *original* document. It has `steps()` and `find_in(document)`, and
  prints as a JSON Pointer. `Location(steps)` makes one to compare with.

## Schemas

| Schema | What's valid |
|-|-|
| `anything()`, `bool()` | Any value, and true or false |
| `int(min, max)`, `number(min, max)` | A number in that range. Every limit is inclusive and optional |
| `text(min, max)`, `one_of(choices)` | A string of that many characters, or one of these strings |
| `list(part, min, max)` | A list with that many items |
| `map(part, min, max)` | An object with that many members, of any names |
| `record(members, unknown)` | An object with these members. For any others, `unknown` is `:keep` (the default), `:drop` or `:reject` |
| `tagged(tag, records)` | One of several records, chosen by the string in the member `tag` |
| `schema.or_null()` | The same, or null |
| `schema.such_that(description, holds)` | The same, if your function returns true for what's left after the repairs inside |

Each item or member is a *part*: a schema, and what to do when it isn't met.

| Part | If it's invalid | If it's a missing member |
|-|-|-|
| `schema.essential()` | The failure rises | The failure rises |
| `schema.essential_if_present()` | The failure rises | That's valid |
| `schema.or_drop()` | It's left out | That's valid |
| `schema.or_default(value)`, `schema.or_default_json(source)` | The fallback replaces it | The fallback is added |

- **Sizes are checked after the drops.** A list or a map that's left under its `min` fails in turn.
  Over its `max`, it keeps the first usable entries if they may be dropped, and otherwise fails.
- **Drops move later items up.** If one part refers to another by its index, it may then point at a
  different item. Use [ids and references](#ids-and-references) instead.
- **A rule on a tagged case only sees the tag if its record keeps unknown members.** Otherwise it's
  given a copy of the record without the tag.
- **For a document that nests,** build the schema in a loop, to the depth that you allow. Schemas
  share their contents, so that's cheap. Anything deeper fails at that level, like other damage.

  ```stet
  var folder = record([("name", text().essential())], unknown: :drop)
  for _ in 0..40 {
    folder = record([("name", text().essential()), ("folders", list(folder.or_drop()).or_drop())])
  }
  ```
- **A mistake in a schema shows as it's built.** An invalid fallback, a repeated name or a tagged
  case that isn't a record fails with `BadSchema`. A `min` above its `max`, or no choices, panics.
- **Parsing is up to you,** and what goes wrong there isn't contained or reported. Raise `max_depth`
  as the example does, or one entry that's over 100 levels deep fails the whole file.
  [Limits](#limits) has more on parsing.

## Ids and references

If some parts of a document name others, mark them, and what you get back has no repeated id and no
reference to something that isn't there.

```stet
tab = record([
  ("id", text().as_id("tab").essential()),
  ("parent", text().as_reference("tab").essential_if_present()),
])

window = record([
  ("active", text().as_reference("tab").or_null().or_default_json("null")),
  ("tabs", list(tab.or_drop(), min: 1).essential()),
]).as_scope("tab")
```

| Mark | What it means |
|-|-|
| `schema.as_id(kind)`, `schema.as_reference(kind)` | This `text`, `one_of` or `int` is an id of that kind, or refers to one. It may have rules, or allow null, which is neither |
| `schema.names_as_ids(kind)`, `schema.names_as_references(kind)` | The same, for each of a `map`'s member names |
| `schema.as_scope(kind)` | Ids and references of that kind only meet those with the same nearest scope value around them. The rest share the whole document |

A document is only valid if no id repeats and every reference has its id, within their kind and
scope. Several places may use one kind, and `"1"` doesn't match `1`. A reference may point forward,
to its own entry, or in a circle. Marking anything else, marking twice, or a fallback that holds an
id or a reference, even in a scope of its own, fails with `BadSchema`.

A repeated id or a dangling reference fails where it stands, like any invalid value. A member with
such a name is dropped if it may be. Otherwise its map fails, since a fallback wouldn't change the
name. Losing an id can cost the references to it, so losses spread, and sizes and your rules are
then checked again.

The problem's reason is `:dangling_reference(kind, id)` or `:repeated_id(kind, id, first)`, at the
path of the marked value or member. `id` is `:text(string)` or `:int(n)`, and `first` is the path of
the first id that it repeats.

### Moving a lost reference

```stet
window = record([
  ("active", text().as_reference("tab").or_first_id().essential()),
  ("tabs", list(tab.or_drop()).essential()),
]).as_scope("tab")
```

If a reference with `or_first_id()` dangles, it's given the value of the first id of its kind and
scope in the document that you get back. That comes before its part's drop or fallback. The repair
is a `:replaced`, whose piece and whose `:dangling_reference` both have the original value. A
reference that's null, missing or invalid in another way doesn't move, and a document with a
dangling reference still isn't valid. Asking this of anything but a string or integer reference
fails with `BadSchema`.

If there's no id of its kind and scope, the reference fails as usual, and its part decides what
becomes of it. The same happens if the first id isn't valid for it, by its type, its limits or its
rules, since no later id is tried, or if the move would [break a rule](#moves-that-break-a-rule)
around it.

Only ask for a move where any id will do. A move can make a tab its own parent, and it can fill a
list of references with copies of the first id, which would be unsafe in a list of tabs to close.

## The order of losses

You only need this section if you have ids and references, and it matters which of several entries
is the one that's lost.

### Rounds

The answer is found in rounds:

1. Salvage the original document, treating whatever has been ruled out as invalid. At first nothing
   has. A refusal is final.
2. In what's left, rule out every reference that has no id there. Only if there's none, rule out
   every id that repeats an earlier one, in document order.
3. If that ruled out anything, go back to 1. Otherwise this round is the answer.

A dangling reference that asked to move keeps its value until no other sort of reference dangles.
Then those with no id are ruled out, then the rest move, and only then are repeats ruled out. If
that changes which id is first, they follow it.

If the document has no id of a kind at all, asking for moves to that kind makes no difference, and
those references don't wait. An id in another scope or in a damaged entry is still an id here.

### Moves that break a rule

A rule can't say which move broke it. So first the moving references inside its value whose own part
is droppable or has a fallback are ruled out, the others move, and the rule is checked again. Only
if that fails too does nothing inside move. Each group goes together: one bad move costs all the
droppable ones, and one bad move by an essential reference stops them all.

### Trials

A first id that a reference can't take may itself be about to go, for a repeat. So if references are
lost by moving while ids still repeat, there's a trial, in which they wait until the repeats and all
that follows are gone, and then move. If that saves them all, it stands. If not, it's forgotten, so
a window that can't be saved costs no other window its tabs. Then the ones that failed on the same
id as before are given up, or else all that failed, and the rest get another trial. Those are given
up together, even if losing one would have saved another.

### Crowded lists

A list or a map is crowded if it has more than eight entries over its `max`. Each entry that's lost
lets another in. Once that keeps happening, the rounds rule out the same things in the same order,
but only mend the entries that change. So a rule on the list, or further out, isn't checked in every
round. It may be broken for a while unnoticed, and only stops a move once those rounds are over.
It's always checked on what you get back.

## Limits

These follow from the order above:

- **What's ruled out stays so,** even if a later round removes the earlier id, or makes room for the
  missing one. So a repeat can lose its only good copy, if the entry that it repeats is dropped too.
  A reference that had no id to move to stays lost, even if one gets room later.
- **A reference that dangled moves even if its own id turns up later.** If that id is then the
  first, the reference is reported as reset, though its value is the same.
- **A `max` can cost the references to what's over it.** Their problem says that the id wasn't
  there, and doesn't mention the limit.
- **Your rules may be given values whose ids and references aren't settled yet.** So a rule can't
  assume that an id is unique, or that a reference leads anywhere. A rule that counts a repeat can
  get the document refused, though dropping the repeat would have met it.
- **A refusal under a broken rule may name a reference that could have moved,** and not the damage
  that broke the rule.

These apply to any schema:

- **Messages print member names raw,** even newlines and escape codes. Escape a message before you
  put it in a log or on a terminal, if you don't trust the file.
- **`int()` is signed and has 64 bits.** A larger number, such as an unsigned 64-bit id, is invalid,
  and its message only says that it must be an integer.
- **Broken syntax or a repeated name fails the whole file** as it's parsed. `allow_duplicates`
  accepts that name, but silently keeps only its last value. Half a surrogate pair is read as
  U+FFFD, which `json.has_lone_surrogate` warns you of.
- **The example's `max_depth` is too high for JavaScript or Wasm.** There, an entry that's 9,990
  levels deep panics as it's parsed, before `salvage` is called. One of 3,000 levels can be parsed.

## Costs

At worst, the time grows with the document's size times its depth, since a piece is copied at each
level that drops it. With marks, each round costs about that again, times the logarithm of the size.
Documents like these are quick:

| Document | Time |
|-|-|
| A valid list of 500,000 small records | 80 ms |
| That list, if every record is dropped | 350 ms |
| 200,000 tabs with the same id | 0.5 s |
| 200,000 tabs, each with a reference that moves | 0.9 s |
| 200,000 tabs whose losses spread three steps | 1.2 s |
| 200,000 tabs with the same id, or stale references, with room for 10 | 1 to 2 s |

Some are much slower:

- **The worst case is a round for each id or reference,** so the time can grow with the square of
  the size. A chain of tabs, each lost with the one before, takes 0.6 s for 1,000, and about two
  minutes for 10,000. Each round covers the whole document, so a chain of 300 in a list of 200,000
  takes about half a minute.
- **A rule that a tab isn't its own parent can take a round for each tab,** if `parent` is essential
  and moves. Each tab in turn has the first id, and is lost. 2,000 take several seconds.
- **A trial takes its rounds again,** so 200,000 moves that fail take about three times as long if
  an id also repeats. In a crowded list, each round in which that happens needs a trial of the whole
  document, so the time can grow with the square of the size. 2,000 tabs with the same id and room
  for 10, each with a `parent` that can't move, take 2 s.
- **Failures at every level are slow in a very deep document.** One that breaks a `min` at every
  level takes 30 ms for 1,000 levels, and 3 s for 10,000.
- **A value that breaks its rule is mended twice** if a reference inside was to move, which at worst
  multiplies a round's time by the depth again. With a rule broken at every level, that's 2 ms for
  40 levels, and 18 s for 1,000. If it has both essential and other references that move, it's
  mended three times, which at worst multiplies the time by the depth once more.

Paths share their steps, so long names and deep nesting don't multiply the memory. Nor does a long
first id, if the references can't take it. But each one that does take it gets its own copy, even if
a rule further out then stops the move. So 10,000 references that move to an id of 100,000
characters make a result of 1 GB, and need about 3 GB on the way. A `max` on their `text` prevents
that.

## What's proved

These hold for any schema and document. With ids and references, what counts as a failure is only
[partly proved](#where-the-proofs-stop). The main claims are on `Schema.salvage` in salvage.stet.
promises.stet and links.stet define their terms, and answers.stet defines a round's one right
answer.

- Whatever is returned satisfies the schema, including its sizes and your rules. It has no repeated
  id or dangling reference, within their kind and scope.
- A valid document comes back untouched, with no repairs. An invalid one is never passed as valid,
  and `accepts` is true just for the valid ones.
- A document is refused just when it has a failure that can't be contained. A damaged value under
  `such_that` is kept if what's left of it passes the rule.
- A part is only dropped or reset if the schema allows that, and only for one of three reasons: it
  has a failure that can't be contained inside it, the usable entries in front of it reach the
  `max`, or it's a reference that moves. Everything else is kept.
- A reference only moves if its schema asks for that, and it then matches an id of its own kind and
  scope. Anything else that's put in is the part's own fallback.
- Items and members keep their order, and filled members go at the end of their record.
- Nothing is lost, added or changed without a repair, and each repair was carried out, though a move
  may end on the value that it began with. Repairs are in document order, with a record's filled
  members after its others.
- Each discarded piece is exactly what its path leads to in the original document. None is reported
  twice, or inside another.
- Each function in the tables above builds the schema or the part that you asked for, apart from
  `tagged`, `such_that`, `or_default`, `or_default_json` and the four that mark ids and references.
  What `or_first_id` builds is only tested too.
- The walks that mend a whole document and match its ids end if your rules do, and no index or sum
  in them can fail.

### Where the proofs stop

- **They don't say which ids and references are ruled out or moved.** They show that none is, unless
  the first round leaves a repeated id or a dangling reference. If it does, any id or reference may
  count as a failure in the lines above. So it's only tested that the good ones are kept, that a
  lost reference moves at all, that it had dangled, and that it gets the first id. The same goes for
  which references count as essential under a rule, for trials, and for a crowded list's rounds.
- They start from a schema as it's stored. Any stored schema is proved to have fallbacks that are
  valid apart from marks, no repeated names, and cases that insist on their tags. That those are the
  cases, rules, marks and fallbacks that you gave is only tested, and so is hiding a case's tag from
  its rules.
- They're about calls that return. A rule of yours may panic, and a call may run out of memory.
  With marks, that the rounds come to an end is only tested.
- They treat a rule as any function that always gives the same answer for the same value. To have
  your own build prove one of these claims, repeat it on the function of yours that calls `salvage`.
- They rely on std's `json` for what a number's value is, and for finding and building members.
  Parsing and writing JSON are outside them.
- They cover each repair's path and change, but say nothing about a `Problem`.

## What's checked as it runs

- A schema's mistakes, as it's built: those that fail with `BadSchema`, and those that panic.
- The records that are kept of moved references and of a crowded list's entries. A slip there would
  panic, or rule out the wrong thing, but couldn't give you an invalid document.
- The stack. The walk recurses only as deep as the schema goes, but a schema may be of any depth.

## What's only tested

Random schemas of every kind, with random documents, are compared with a slow model, and so are
random workspaces in which moves meet rules, repeats and limits. It has to give the same document,
repairs and problems, or the same refusal. Each result's repairs are also undone to get the original
back. If there's a rule around a crowded list, the result is checked, but not compared. Along with
the examples in tests/, that's what covers:

- what `tagged`, `such_that`, `or_default`, `or_default_json`, the marks and `or_first_id` build,
  and which mistakes in a schema are refused;
- which ids and references each round rules out, and that the rounds end;
- which references move, and to which id, and which are saved by a trial;
- that asking for moves to a kind with no id makes no difference;
- that a round which is refused would also be refused if nothing moved. Even so, asking one
  reference to move can stop another from moving, and so cause a refusal;
- which problem is named, with its path, reason and causes;
- that a rule is only given values that satisfy the schema that it's added to, apart from its marks;
- the wording of messages, and how a path prints.

tests/costs.tests limits the memory and the length of a message, for each kind of damage under long
names and deep nesting. It also limits the memory for a long first id that references can't take,
and the time for each way of losing entries from a crowded list. test/large.stet runs documents of
500,000 entries and of 10,000 levels, 200,000 tabs with ids, references, moves, trials and a `max`,
and a chain of 1,000.

To check all this, run `stet prove --thorough` and then `stet test --thorough --scripts` in this
package's folder.
