# Notes

## Open questions about the spec
- **Should a conflict block questions about features that it doesn't touch?** For now it does.
  Answering from the rest would set the conflicting observations aside, which only the user may do.

## Rules that must always hold
1. When I'm told that one feature is older than another, the observations cited are mine, I haven't
   withdrawn them, and they prove it.
2. I'm told "undetermined" exactly when my observations don't put the two features in order.
3. If my observations can't all be true, I'm told so, and I'm given no ages.
4. The set that I'm asked to recheck really contradicts itself, and no smaller set does.
5. Every observation counts until I withdraw it. Withdrawing one removes only that one, and any
   conflict that remains is then reported.
6. A label means one observation.
