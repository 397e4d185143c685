# Notes

## Open questions
None.

## Rules that must always hold
1. One matching authorization in force makes my route valid, however many others disagree or have
   expired.
2. My route is invalid only if some authorization in force covers it and none matches. If none
   covers it, it's unknown.
3. Trimming the evidence to fit never changes the verdict or removes the deciding record.
4. An authorization or an exception counts until the moment that it expires, and never after.
5. A preview gives the verdict that I'd get if the pending file were installed, and changes nobody's
   real verdict.
6. A damaged file is never used, in whole or in part. A good one is used exactly as it's written.
7. A verdict is about the route that I asked about, and comes with my ID.
8. Only this machine and the allowed networks get replies, and never more than one for a request.
9. No flood of `status` requests keeps my checks waiting, even with a million authorizations.
10. The pages of an impact that I follow to the end show every route whose verdict would change
    exactly once, and no other route. They never mix two different lists.
11. Each change has the verdicts that a preview of that route would give at the same moment.
12. No `impact`, nor any flood of them, keeps my checks waiting or changes a real verdict.
13. The routes file never affects a check or a preview.
14. A comment that I'm shown comes from the very entry that's named, and never from another that
    shares its id.
15. Editing only a comment changes no verdict, and spoils no impact's token.
16. Neither the size of the pending file, nor filters of origins that have no authorization for my
    route, keep my checks waiting.
17. Within a minute of a good file being put in place, my answers come from it, unless its disk has
    stalled.
18. A filter that removed my invalid route's best match is named whenever there's room with comments
    cut.

## Other rules
- A pending file is the next exceptions file, and would replace the current one whole. A change to
  the authorizations can be tried with a filter and an assertion.
- Exceptions work as in SLURM (RFC 8416). So a filter can cost a route its valid verdict, but no
  exception sets a verdict directly.
- An authorization for AS0 covers its block and matches nothing, not even a route from AS0.
- A prefix needs its length, and no bits set past it. It's refused, and never rounded.
- IPv4 and IPv6 never cover each other, and an IPv4-mapped block counts as IPv6.
- An AS number is written 64500, AS64500 or as64500. The dotted form, such as 1.10, is refused.
- `maxLength` is required, and runs from the prefix's own length to 32 or 128.
- An export may write a whole number as 1700000000.0, but not as 1.7e9.
- An export's age has no limit of its own. Only its entries expire.
- Filtering all of an origin's authorizations takes two filters, for 0.0.0.0/0 and ::/0.
- Exceptions may share an id, such as a ticket's. It has the same form as a request's.
- An exception's `comment` may be null, but no other member may, not even a filter's `asn`.
- A comment plays no part in the order of the evidence, or in which filter is named.
- Comments that are cut are all held to the same number of bytes, as many as fit, so a short one
  stays whole. No character is cut in two.
- If a preview's first `others` can't both fit even with comments cut, neither is shown. The
  deciding records' comments are then cut only if they don't fit by themselves.
- A later one of the `others` is shown with its whole comment or not at all. If it doesn't fit, it's
  omitted along with those after it.
- An expired exception may stay in its file. It's never shown as evidence, but `status` counts it.
- An expiry is shown in UTC, to the microsecond. An exception may have expired before the year 0.
- Expiry goes by the system clock, so setting that back can bring back what has expired.
- Evidence is ordered by finding, then published before asserted, then most specific first, then as
  in its file. The first record that isn't filtered decides.
- If several filters remove an authorization, the one that expires last is named. Of those that tie,
  it's the most specific, and then the first in its file.
- A preview's two answers get room for equally many other records.
- A missing or damaged pending file fails the preview or the impact. An earlier version is never used
  instead.
- A pending file is refused as `bad_pending_file` if it takes over 5 seconds to read, or if it isn't a
  regular file or a link to one. So `--pending <(…)` doesn't work.
- Previews take turns to read the pending file. One that waits over a second is refused as `busy`,
  and so is one that finds 4,096 others in line.
- Impacts take turns in a line of their own, with the same limits, and each reads the pending file
  when its turn comes. So `busy` can come before the pending file has been looked at.
- Parsing a new pending file is part of a turn, but not of the 5 seconds for reading it.
- A preview or an impact is also `busy` if 12,288 of them are unanswered, or if a panic or a limit
  stops its work.
- A token depends only on the list of changes and a place in it. So it outlasts a restart or a
  change to the count of `routes`, and is good again if its list comes back. An altered one is
  refused.
- Removing or emptying the exceptions file keeps its exceptions in force. To drop them, write `{}`.
- A file that's removed or emptied is `failed`, and so is one that keeps changing in place for five
  seconds.
- A file that nobody touches keeps its time of loading, and logs nothing unless it's `failed`.
- A file that's a pipe, as with `<(…)`, loads only at the start. SIGHUP makes it `failed` for good.
- A stall is logged even before the server is listening. Time spent parsing is never a stall.
- The exit code is 0 after SIGTERM, even while the first files are loading. It's 2 for a bad option
  or file, and 1 if the socket fails.
