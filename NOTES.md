# Notes

## Open questions
SPEC.md is silent on these. Each says what the package does today.

- **Is a file that doesn't parse a "damaged document"?** No. The package takes a `json.Tree`, and
  parsing is the caller's job. In broken syntax there are no reliable paths to hand back.
- **Should one repeated name cost the whole file?** Today it does, unless the caller parses with
  `allow_duplicates`, and then the earlier value isn't handed back. Nor does half a surrogate pair
  come back untouched. A Tree can hold neither, so the alternative is a `salvage` that takes text.
- **What if a list has too many items?** If its items may be dropped, the first usable ones stay
  and the rest are handed back, since that loses less than failing the list. Otherwise it fails.
- **Is a document valid if it lacks a member that has a fallback?** No. The fallback is filled in,
  and that's reported as a repair, so a returned document always has that member.
- **Does a rule on a tagged case see the tag?** Only if its record keeps unknown members, since
  otherwise the value wouldn't satisfy that record. A rule on the whole `tagged` always sees it.

## Rules that always hold
1. Whatever I get back satisfies my schema.
2. If my document was valid, I get it back untouched, with no repairs.
3. A failure costs me no more than the nearest part around it that can be dropped or defaulted. I'm
   only refused if there's no such part.
4. Every piece that's taken out is handed back exactly as it was, with the path that it had in my
   original document.
5. Nothing that I called essential is dropped or made up, unless the part around it goes too.

## Other rules
- A value is never converted or clamped: `"1"` and `1.0` aren't integers, and null isn't "absent".
- `number` compares the nearest F64, so a number too large for one is invalid.
- The top of a document is always essential. A caller that has a default for it catches the refusal.
- A damaged or unknown tag fails its whole record. No case is guessed.
- Repairs are listed in document order. A filled member goes at the end of its record, and its
  repair comes after those for the record's other members.
- A refusal or a repair names one problem: the first that couldn't be contained further down.
  A tag is judged before the rest of its record. Missing members come after those that are there,
  and then a `min`, and then a rule.
- A description names the first ten choices or tags, and counts the rest.
- A message follows a problem's first cause two levels down, and then skips to where that failure
  began. `causes` still has them all.
