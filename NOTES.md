# Notes

## Open questions
- **What does a pending file propose?** It's taken to be the next exceptions file, which would
  replace the current one whole. A change to the authorizations can be tried with a filter and an
  assertion.
- **May an exception overrule a matching authorization?** Exceptions are taken to work as in SLURM
  (RFC 8416): a filter takes published authorizations out of force, and an assertion adds a local
  one. So a filter can cost a route its valid verdict, but no exception sets a verdict directly.
- **Does an authorization for AS0 match a route from AS0?** SPEC.md makes no exception for it. Here
  it covers its block and matches nothing, as RFC 6483 and RFC 6811 say.

## Rules that must always hold
1. One matching authorization makes my route valid, however many others disagree.
2. My route is invalid only if some authorization covers it and none matches. If none covers it,
   it's unknown.
3. Trimming the evidence to fit never changes the verdict or removes the deciding record.
4. An exception counts until the moment that it expires, and never after.
5. A preview gives the verdict that I'd get if the pending file were installed, and changes nobody's
   real verdict.
6. A damaged file is never used, in whole or in part.
