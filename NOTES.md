# Notes

## Open questions about the spec
- **Is a tie a problem too?** The spec names a darker area that gets *less* time than a lighter one. When the order is at fault, the best lengths often give the two the *same* time, which spoils the print as well. So ties are named too, in different words.
- **Can an area be opened twice?** Here each area is drawn once and varnished at most once. Lines drawn through the varnish later are new lines with a time of their own, so they're another area.

## Rules that must always hold
1. An area's time is exactly the sum of the dips during which it lay open.
2. A proposed dip length is never negative.
3. When a darker area gets less time than a lighter one, both are named.
4. If I follow the checklist, each area is bitten for the time that the screen showed.
5. If some dip lengths would give every area its target, the proposed ones do.
6. A length that I fixed myself is never changed for me.
7. My plan isn't lost: it's saved as I work, and a file that can't be read is never overwritten.
