# Notes

## Open questions
None.

## Rules that always hold
1. Whatever I get back satisfies my schema, and has no repeated id or dangling reference.
2. If my document was valid, I get it back untouched, with no repairs.
3. A failure costs me no more than the nearest part around it that can be dropped or defaulted, plus
   whatever then fails without that part. I'm only refused if there's no such part. A repeated id or
   a dangling reference is a failure like any other.
4. However far a loss spreads, every piece that's taken out is handed back once, exactly as it was,
   with the path that it had in my original document.
5. Nothing that I called essential is dropped or made up, unless the part around it goes too, or
   it's a reference that I asked to have moved.
6. A reference is only moved if I asked for that and it dangled. It then has the first id of its own
   kind and scope in the document that I get back.

## Other rules
- A value is never converted or clamped. `"1"` and `1.0` aren't integers, null isn't "absent", and
  `number` compares the nearest F64, so a number too large for one is invalid.
- The top of a document is always essential. A caller that has a default for it catches the refusal.
- A damaged or unknown tag fails its whole record. No case is guessed.
- A refusal or a repair names one problem: the first that couldn't be contained further down. A tag
  is judged first, then the members that are there, then missing ones, then a `min`, and then a
  rule. A map's member is judged by whether there's room for it, then by its name, and then by its
  value, which also comes after its name in document order.
- Integer ids match by value, so `-0` is `0`. Strings match only if they have the same code points.
- A mark, or asking for a move, means the same before or after `or_null`, a rule or a scope. So a
  marked string that's also a scope is alone in that scope. Asking for a move twice is harmless.
- If a failed move changes which id is first, so that references have to move again at once, those
  that have been lost by then stay lost, even if their rule would now allow them.
- Messages stay short. One names the first ten choices or tags, and counts the rest. It follows a
  problem's first cause two levels down, and then skips to where that failure began, though `causes`
  still has them all.
