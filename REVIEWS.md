# Reviews

## 2027-01-07, at 3a543e6

### What was tried
Everything went through a separate program that imports the package.

- 320,000 random schemas and documents with ids, scopes, map names and moves, half of them with
  limits and arbitrary rules too. A separate checker judged the links, the repairs' paths and that
  each move ends on the first id. Each result was salvaged again. Nothing was wrong, and none hung.
- By hand: moves that meet rules, limits and repeats, odd names, integers at the 64-bit edge, the
  README's first example, and the demo on its own output and on a file cut short.
- 200,000 moves in a list or a map (1.3 s), 200,000 windows with moves and repeats (3.2 s), and a
  scope, two rules and a move at each of 9,990 levels (37 s, but no crash).

### Bugs, worst first
Each needs `or_first_id()` together with a rule or a limit. Below, a *tab* is a droppable record
whose `id` is an essential string id of kind "tab". A *window* is a record with an essential list
`tabs`, and an essential reference `active` that moves to the first id.

**1. One move that can't be made costs other windows, or the whole document.** A tab's `parent` is a
droppable reference that moves. The document is a list of droppable windows, each a scope, and the
list has the rule "no tab is its own parent".
```json
[{"active":"a","tabs":[{"id":"a","parent":"gone"}]},{"active":"q","tabs":[{"id":"b"},{"id":"c"}]}]
```
- Right: drop `/0/tabs/0/parent`, and reset `/1/active` to `"b"`. That passes the rule, and it's the
  answer if `parent` doesn't ask to move. `/1` is also kept if that `parent` is absent. SPEC.md and
  rule 3 in NOTES.md let a failure cost only its nearest recoverable ancestor, which is `parent`.
- Seen: that `parent` is dropped, and so is all of `/1`, "because /1/active refers to the "tab" "q"".
- With the rule on a single window, one damaged tab gets the document refused at `/active`:
  `{"active":"a","tabs":[{"id":7},{"id":"b","parent":"a"},{"id":"c","parent":"a"}]}`. If `parent`
  doesn't ask to move, that gives `{"active":"b","tabs":[{"id":"b"},{"id":"c"}]}`.
- README.md and NOTES.md do say that nothing inside the value moves. But that's an open question,
  and this loss is the one that the ticket set out to prevent.

**2. A window is lost over a first id that isn't in the result.** A tab's `file` is an essential id
of kind "file". Windows are droppable scopes for "tab", each with the rule "`active` doesn't name a
hidden tab".
```json
[{"active":"a","tabs":[{"id":"a","file":"x"}]},
 {"active":"q","tabs":[{"id":"b","file":"x","hidden":true},{"id":"c","file":"y"}]}]
```
- Right: drop `/1/tabs/0` as a repeat, and reset `/1/active` to `"c"`, as happens without `hidden`.
  The ticket, README.md and rule 6 all mean the first id "in the document that I get back".
- Seen: all of `/1` is dropped, for its dangling `active`.
- A limit does the same. Leave out the rule, make `active` a droppable `text(max: 1)`, and rename
  "b" to "long". `/1` comes back as `{"tabs":[{"id":"c","file":"y"}]}`. So `active` is dropped,
  though the first id is valid for it, and none of README.md's three reasons not to move applies.

**3. One damaged tab among 10,000 takes over four minutes.** The document is a record with just
`tabs`. A tab's `file` is an essential string, and its `parent` moves and is essential if present.
Each tab has the rule "not be its own parent". The tabs are `{"id":"root","file":7}`, then N like
`{"id":"t0","file":"x","parent":"root"}` with different ids, and then `{"id":"z","file":"x"}`.
- Right: an answer in a few seconds, which is what the ticket allows for 200,000 tabs. If `parent`
  doesn't ask to move, 10,000 take 46 ms.
- Seen: 1.8 s for 1,000, 38 s for 4,000 and 264 s for 10,000 (467 KB). README.md warns of a round
  for each reference, but shows a long chain, and here no tab is more than a step from the damage.
- All N tabs are still dropped, as they are without the move. The owner may not expect that either.

**4. A refusal blames a reference that could move, and hides the real problem.** A window has the
rule "have two tabs", and a tab's `parent` is a plain reference, essential if present.
`{"active":"q","tabs":[{"id":"a"},{"id":"b","parent":"gone"}]}`
- Right: "it must have two tabs (/tabs/1/parent refers to …)", as with `"active":"a"`. NOTES.md says
  that the problem named is the first that couldn't be contained, and no move breaks this rule.
- Seen: "/active refers to the "tab" "q", which wasn't there". Mending `active` doesn't help.

**5. A long first id makes a 146 KB document take 1.9 GB.** `fonts` is a map whose names are ids,
and its one name has 100,000 characters. `uses` is a list of droppable `text(max: 64)` references
that move, and holds `"q"` 10,000 times.
- Right: memory in proportion to the document, since every reference is dropped, and README.md says
  that long names don't multiply the memory. If they don't ask to move, it takes 17 MB.
- Seen: a peak of 1,922 MB.

### For the owner to decide
These follow from what README.md, NOTES.md or the tickets say, but could hurt a user.

- **A reference with no id yet is lost for good.** With at most two droppable panes, whose `term` is
  an id of another kind, `{"active":"q","panes":[{"term":"t"},{"term":"t"},{"id":"a"}]}` is refused.
  Dropping the repeat would have made room for "a".
- **A repeat can lose its only good copy.** If `id` and `file` are both ids,
  `[{"id":"a","file":"x"},{"id":"b","file":"x"},{"id":"b","file":"y"}]` keeps only "a". The third
  tab is dropped for repeating the second, which is dropped too.
- **A move can make a tab its own parent.** `{"id":"a","parent":"gone"}` becomes
  `{"id":"a","parent":"a"}` if it's first, so a caller that climbs parents never stops. The obvious
  rule against that leads to bug 1 or bug 3.
- **A repair may change nothing.** With room for one tab, and a `parent` as in bug 4,
  `{"active":"b","tabs":[{"id":"a","parent":"gone"},{"id":"b"}]}` resets `/active` from `"b"` to
  `"b"`, and says that "b" wasn't there.
- **Without a limit on the references, bug 5's result is itself 1 GB,** and the call takes 2.9 GB.
- **`int()` has limits that no page gives.** It drops 9223372036854775808 "because it must be an
  integer", which would cost a user with unsigned 64-bit ids half of them.
