# Reviews

The first review's bugs 1 and 2 have since been fixed, and so have all three of the second's. The
other findings stand.

## 2027-01-07, at 3a543e6

### What was tried
Everything went through a separate program that imports the package.

- 320,000 random schemas and documents with ids, scopes, map names and moves, half of them with
  limits and arbitrary rules too. A separate checker judged the links, the repairs' paths and that
  each move ends on the first id. Each result was salvaged again. Nothing was wrong, and none hung.
- By hand: moves that meet rules, limits and repeats, odd names, integers at the 64-bit edge, the
  README's first example, and the demo on its own output and on a file cut short.
- 200,000 moves in a list or a map (1.3 s), 200,000 windows with moves and repeats (3.2 s), and a
  scope, two rules and a move at each of 9,990 levels (37 s, but no crash).

### Bugs, worst first
Each needs `or_first_id()` together with a rule or a limit. Below, a *tab* is a droppable record
whose `id` is an essential string id of kind "tab". A *window* is a record with an essential list
`tabs`, and an essential reference `active` that moves to the first id.

**1. One move that can't be made costs other windows, or the whole document.** A tab's `parent` is a
droppable reference that moves. The document is a list of droppable windows, each a scope, and the
list has the rule "no tab is its own parent".
```json
[{"active":"a","tabs":[{"id":"a","parent":"gone"}]},{"active":"q","tabs":[{"id":"b"},{"id":"c"}]}]
```
- Right: drop `/0/tabs/0/parent`, and reset `/1/active` to `"b"`. That passes the rule, and it's the
  answer if `parent` doesn't ask to move. `/1` is also kept if that `parent` is absent. SPEC.md and
  rule 3 in NOTES.md let a failure cost only its nearest recoverable ancestor, which is `parent`.
- Seen: that `parent` is dropped, and so is all of `/1`, "because /1/active refers to the "tab" "q"".
- With the rule on a single window, one damaged tab gets the document refused at `/active`:
  `{"active":"a","tabs":[{"id":7},{"id":"b","parent":"a"},{"id":"c","parent":"a"}]}`. If `parent`
  doesn't ask to move, that gives `{"active":"b","tabs":[{"id":"b"},{"id":"c"}]}`.
- README.md and NOTES.md do say that nothing inside the value moves. But that's an open question,
  and this loss is the one that the ticket set out to prevent.

**2. A window is lost over a first id that isn't in the result.** A tab's `file` is an essential id
of kind "file". Windows are droppable scopes for "tab", each with the rule "`active` doesn't name a
hidden tab".
```json
[{"active":"a","tabs":[{"id":"a","file":"x"}]},
 {"active":"q","tabs":[{"id":"b","file":"x","hidden":true},{"id":"c","file":"y"}]}]
```
- Right: drop `/1/tabs/0` as a repeat, and reset `/1/active` to `"c"`, as happens without `hidden`.
  The ticket, README.md and rule 6 all mean the first id "in the document that I get back".
- Seen: all of `/1` is dropped, for its dangling `active`.
- A limit does the same. Leave out the rule, make `active` a droppable `text(max: 1)`, and rename
  "b" to "long". `/1` comes back as `{"tabs":[{"id":"c","file":"y"}]}`. So `active` is dropped,
  though the first id is valid for it, and none of README.md's three reasons not to move applies.

**3. One damaged tab among 10,000 takes over four minutes.** The document is a record with just
`tabs`. A tab's `file` is an essential string, and its `parent` moves and is essential if present.
Each tab has the rule "not be its own parent". The tabs are `{"id":"root","file":7}`, then N like
`{"id":"t0","file":"x","parent":"root"}` with different ids, and then `{"id":"z","file":"x"}`.
- Right: an answer in a few seconds, which is what the ticket allows for 200,000 tabs. If `parent`
  doesn't ask to move, 10,000 take 46 ms.
- Seen: 1.8 s for 1,000, 38 s for 4,000 and 264 s for 10,000 (467 KB). README.md warns of a round
  for each reference, but shows a long chain, and here no tab is more than a step from the damage.
- All N tabs are still dropped, as they are without the move. The owner may not expect that either.

**4. A refusal blames a reference that could move, and hides the real problem.** A window has the
rule "have two tabs", and a tab's `parent` is a plain reference, essential if present.
`{"active":"q","tabs":[{"id":"a"},{"id":"b","parent":"gone"}]}`
- Right: "it must have two tabs (/tabs/1/parent refers to …)", as with `"active":"a"`. NOTES.md says
  that the problem named is the first that couldn't be contained, and no move breaks this rule.
- Seen: "/active refers to the "tab" "q", which wasn't there". Mending `active` doesn't help.

**5. A long first id makes a 146 KB document take 1.9 GB.** `fonts` is a map whose names are ids,
and its one name has 100,000 characters. `uses` is a list of droppable `text(max: 64)` references
that move, and holds `"q"` 10,000 times.
- Right: memory in proportion to the document, since every reference is dropped, and README.md says
  that long names don't multiply the memory. If they don't ask to move, it takes 17 MB.
- Seen: a peak of 1,922 MB.

### For the owner to decide
These follow from what README.md, NOTES.md or the tickets say, but could hurt a user.

- **A reference with no id yet is lost for good.** With at most two droppable panes, whose `term` is
  an id of another kind, `{"active":"q","panes":[{"term":"t"},{"term":"t"},{"id":"a"}]}` is refused.
  Dropping the repeat would have made room for "a".
- **A repeat can lose its only good copy.** If `id` and `file` are both ids,
  `[{"id":"a","file":"x"},{"id":"b","file":"x"},{"id":"b","file":"y"}]` keeps only "a". The third
  tab is dropped for repeating the second, which is dropped too.
- **A move can make a tab its own parent.** `{"id":"a","parent":"gone"}` becomes
  `{"id":"a","parent":"a"}` if it's first, so a caller that climbs parents never stops. The obvious
  rule against that leads to bug 1 or bug 3.
- **A repair may change nothing.** With room for one tab, and a `parent` as in bug 4,
  `{"active":"b","tabs":[{"id":"a","parent":"gone"},{"id":"b"}]}` resets `/active` from `"b"` to
  `"b"`, and says that "b" wasn't there.
- **Without a limit on the references, bug 5's result is itself 1 GB,** and the call takes 2.9 GB.
- **`int()` has limits that no page gives.** It drops 9223372036854775808 "because it must be an
  integer", which would cost a user with unsigned 64-bit ids half of them.

## 2027-01-07, second review, at 8cc4e29

### What was tried
The first review looked at moves under rules, and didn't judge how much was lost under a `max`. This
one looked there, at schemas that don't move, and at what a caller does around `salvage`. Everything
went through separate programs that import the package. The five bugs above are still open.

- 150,000 random cases with ids, scopes, map names, tags, rules, `min` and `max`, but no moves,
  against a separate model of the ticket's three steps. The documents, repairs, pieces and problems'
  paths all matched, and so did the refusals.
- 100,000 with moves, but no rule, `max` or mixed types. The documents and the repairs' paths
  matched a model, so nothing extra was lost.
- 150,000 with no id to move to, each with and without `or_first_id()`. The documents matched, and
  430 differed in their reports, as by naming another problem. Bug 2 was built by hand.
- With nothing wrong: `or_default` with extreme numbers, records, variants and none; numbers beyond
  an F64; pieces 9,990 levels deep, in tasks too; 16 tasks that share a schema; `find_in` on 20,000
  repairs; `decode` on a result; and repeating two claims in a caller's own build.

### Bugs, worst first
Below, a *tab* is a droppable record whose `id` is an essential string id of kind "tab".

**1. A `max` on a list of ids or references turns a fraction of a second into minutes.** It takes no
move, rule or chain. The document is a record with an essential list `tabs`, and a tab's `file` is
an essential string.

| Input | Without the `max` | With it |
|-|-|-|
| 200,000 of `{"id":"a","file":"x"}`, and `max: 100` on `tabs` | 0.3 s | 356 s |
| 20,000 of those (440 KB), and `max: 10` | 58 ms | 38 s |
| That tab once, and `recent`, a list of droppable references with `max: 10`, which holds `"t0"` to `"t49999"` (439 KB) | 80 ms | 121 s |

- Right: the same answers in a few seconds, which is what the ticket "Ids and references" allows for
  "200,000 tabs with the same id". README.md gives 0.5 s for those. A list that a faulty writer kept
  adding to is just what a `max` is for.
- Seen: the times above, which grow with the square of the list's size. README.md warns of a round
  for each id, but shows only a chain, and doesn't say that a `max` brings it on.

**2. Asking for a move loses a good tab, though there's no id to move to.** `tabs` has `max: 2`. A
tab's `parent` is a plain reference to "tab", and its `font` is a reference to "font" that moves.
Both are essential if present. There's no rule, and the document has no fonts.
```json
{"tabs":[{"id":"a","font":"gone"},{"id":"b","parent":"gone"},{"id":"c","parent":"d"},{"id":"d"}]}
```
- Right: `{"tabs":[{"id":"c","parent":"d"},{"id":"d"}]}`, which is the answer if `font` doesn't ask
  to move. The ticket says "If there's no id to move to, it's ruled out as today".
- Seen: `{"tabs":[{"id":"d"}]}`. Tab "c" is dropped too, for referring to "d", "which wasn't there".
  With `min: 2` as well, the document is refused, but it's salvaged if `font` doesn't ask to move.
- This follows from the order of rounds in README.md, but that order isn't the ticket's.

**3. A message blames a harmless repair, and leaves out the damage.** This needs no marks. Take the
schema in README.md's first example, without `theme`, and with `min: 2` on `tabs`.
`{"tabs":[{"file":"a"},{"file":7}]}`
- Right: "/tabs has 1 usable entry, but needs 2 (/tabs/1/file must be a string …)", as when the
  first tab has a `line`. That drop is what left the list short, and README.md says that the causes
  explain such drops.
- Seen: "… but needs 2 (/tabs/0/line is missing, and 1 more)". That tab was usable, since `line` has
  a fallback, and adding a `line` doesn't help. So an old file that lacks a newer member can hide
  its real damage. A repair's message does the same, as when the list's window is dropped.
- `{"tabs":[{"file":"a","line":0}]}` blames only `line`, though nothing was dropped.
- A rule does it too. With a `theme` that has a fallback, and the rule "have a tab" on the record,
  `{"theme":7,"tabs":[{"file":7}]}` gives "it must have a tab (/theme must be a string, and 1 more)".

### For the owner to decide
These follow from what README.md, NOTES.md or the tickets say, but could hurt a user.

- **One repeated entry can cost the whole document, if a rule counts it.** With the rule "have at
  most one pinned tab", `{"tabs":[{"id":"a","pinned":true},{"id":"a","pinned":true},{"id":"b"}]}` is
  refused. Dropping the repeat would have passed the rule, but the first round's refusal is final.
- **One tab too many can cost all the others.** With `max: 3`, and three tabs whose `parent` is a
  fourth that comes after them, only the fourth is kept. The three are said to refer to a tab that
  "wasn't there", and nothing mentions the limit.
- **A short chain in a large document is slow,** as README.md warns without a figure. 300 entries,
  each lost with the one before, take 31 s in a list of 200,000.
- **Moves in a list make copies of the first id.** With the ids "a" and "b", a list `["x","y"]` of
  droppable references that move becomes `["a","a"]`. That's unsafe for a list of tabs to close.
- **A message prints a member's name raw.** A name with a newline or an escape code comes out in
  `"{repair}"` as it is, so a file can add lines to the report, or clear the terminal that shows it.
- **The advice to parse with `max_depth: 10_000` isn't safe as JavaScript or Wasm.** There, one
  entry that's 9,990 levels deep panics in std's `tree()`, before `salvage` is called. 3,000 work.
