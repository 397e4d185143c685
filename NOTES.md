# Notes

## Rules that must always hold
1. One matching authorization in force makes my route valid, however many others disagree or have
   expired. It's invalid only if some authorization in force covers it and none matches. If none
   covers it, it's unknown.
2. An authorization or an exception counts until the moment that it expires, and never after.
3. A verdict is about the route that I asked about, and comes with my ID.
4. No preview or impact changes a real verdict, and the routes file affects neither a check nor a
   preview.
5. Editing only a comment changes no verdict, and spoils no impact's token.
6. Trimming the evidence to fit never changes the verdict or removes the deciding record. A filter
   that removed my invalid route's best match is named whenever there's room with comments cut.
7. A comment that I'm shown comes from the very entry that's named, and never from another that
   shares its id.
8. A preview gives the verdict that I'd get if the pending file were installed. Each change in an
   impact has the verdicts that a preview of that route would give at the same moment.
9. The pages of an impact that I follow to the end show every route whose verdict would change
   exactly once, and no other route. They never mix two different lists.
10. A damaged file is never used, in whole or in part. A good one is used exactly as it's written.
11. Within a minute of a good file being put in place, my answers come from it, unless its disk has
    stalled.
12. Only loopback addresses and the networks given by `--allow` get replies, and never more than one
    for a request.
13. My checks aren't kept waiting by an `impact`, by a flood of `impact` or `status` requests, by
    the size of the pending file, or by filters of origins that have no authorization for my route.
    That holds even with a million authorizations.

## Other rules
### Routes and authorizations
- An authorization for AS0 covers its block, and doesn't match even a route from AS0.
- A prefix needs its length, and no bits set past it. It's refused, and never rounded.
- IPv4 and IPv6 never cover each other, and an IPv4-mapped block counts as IPv6.
- An AS number is written 64500, AS64500 or as64500. The dotted form, such as 1.10, is refused.
- `maxLength` is required, and runs from the prefix's own length to 32 or 128.
- An export may write `maxLength` or `expires` as 1700000000.0, but not as 1.7e9. An `asn` of
  64500.0 is refused, as the dotted form.
- Expiry goes by the system clock, so setting that back can bring back what has expired. An export's
  age has no limit of its own.

### Exceptions
- A filter can cost a route its valid verdict, but no exception sets a verdict directly.
- Filtering all of an origin's authorizations takes two filters, for 0.0.0.0/0 and ::/0.
- Exceptions may share an id, such as a ticket's. It has the same form as a request's.
- An exception's `comment` may be null, but no other member may, not even a filter's `asn`.
- An expired exception may stay in its file, even one that expired before the year 0.

### Evidence
- Evidence is ordered by finding, then published before asserted, then most specific first, then as
  in its file. The first record that isn't filtered decides.
- If several filters remove an authorization, the one that expires last is named. Of those that tie,
  it's the most specific, and then the first in its file.
- An expiry is shown in UTC, to the microsecond.
- Comments that are cut are all held to the same number of bytes, as many as fit, so a short one
  stays whole. No character is cut in two.
- A preview's two answers get room for equally many other records. If their first `others` can't
  both fit even with comments cut, neither is shown. The deciding records' comments are then cut
  only if they don't fit by themselves.
- A later one of the `others` is shown with its whole comment or not at all. If it doesn't fit, it's
  omitted along with those after it.

### Previews and impacts
- A change to the authorizations can be tried with a pending filter and assertion.
- A missing or damaged pending file fails the preview or the impact. An earlier version is never
  used instead.
- A pending file is refused as `bad_pending_file` if it takes over 5 seconds to read, not counting
  its parsing, or if it isn't a regular file or a link to one. So `--pending <(…)` doesn't work.
- Previews take turns to read and parse the pending file. Impacts take turns in a line of their own,
  and each joins the previews' line when its turn comes. So `busy` can come before the pending file
  has been looked at.
- A request is `busy` if it waits over a second in either line, or finds 4,096 others in it. So is a
  preview or an impact if 12,288 of them are unanswered, or if a panic or a limit stops its work.
- A token depends only on the list of changes and a place in it. So it outlasts a restart or a
  change to the count of `routes`, and is good again if its list comes back. An altered one is
  refused.

### Installed files
- A file that's removed or emptied is `failed`, and so is one that keeps changing in place for five
  seconds. So removing the exceptions file keeps its exceptions in force. To drop them, write `{}`.
- A file that nobody touches keeps its time of loading, and logs nothing unless it's `failed` or its
  disk stalls.
- A file that's a pipe, as with `<(…)`, loads only at the start. SIGHUP makes it `failed` for good.
- A stall is logged even before the server is listening. Time spent parsing is never a stall.
- The exit code is 0 after SIGTERM, even while the first files are loading. It's 2 for a bad option
  or file, and 1 if the socket fails.
